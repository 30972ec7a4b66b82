// Saves a tune as a sound file.
import browser
import ../music/piece { Piece }
import ./synth { Sound, sample_rate }
import ./wav

pub fn save_sound(piece: Piece, sound: Sound) {
  bytes = wav.encode(synth.render(piece.notes, sound, stressed: piece.downbeats()), sample_rate)
  Files.download(File([Uint8Array(bytes)], "doorbell.wav", type: "audio/wav"))
}
