// Plays one tune at a time, and keeps track of the note that's sounding so that views can light it.
import ../audio/speaker { Speaker }
import ../music/notes { Note, Pitch, Tune, longest_note }
import ../music/piece { Piece }
import ../music/setup { Ink }
import ./owner

// What's being played. A `ring` is the bell's tune for a visitor, and a `replay` is for the owner.
pub type Part = ring | replay(Tune) | jingle(Ink) | visit(Size)

pub data Sounding { part: Part, position: Size, pitch: Pitch }

pub var sounding: Sounding? = none

pub fn position_in(part: Part) -> Size? {
  if @sounding is some(now) and now.part == part { now.position } else { none }
}

// Plays a tune of the bell's, in the time that it was written for.
pub fn perform(part: Part, piece: Piece) { play(part, piece.notes, stressed: piece.downbeats()) }

// `first` is the position of the tune's first note, if it's an excerpt.
pub action play(part: Part, tune: Tune, first: Size = 0, stressed: List<Size> = []) {
  restart if running

  sound = owner.sound
  Speaker.hush()
  Speaker.play(tune, sound, stressed)

  // Each wait is measured from the start, so that late timers don't add up.
  began = Clock.monotonic()
  for at, note in tune {
    @sounding = Sounding { part, position: first + at, pitch: note.pitch }
    await sleep(max(sound.time_of(tune[..at + 1]) - (Clock.monotonic() - began), 0s))
  }

  @sounding = none
}

// Strikes one chime and lets it ring, as when a key is pressed. Earlier taps go on ringing.
pub fn tap(pitch: Pitch) {
  stop()
  Speaker.play([Note { pitch, eighths: longest_note }], owner.sound, [])
}

pub fn stop() {
  if @sounding is none { return }
  play.stop()
  Speaker.hush()
  @sounding = none
}

// A tune that began under other pins or jingles might break the new ones, so it's cut short.
task stop_when_the_setup_changes {
  restart on owner.setup

  stop()
}
