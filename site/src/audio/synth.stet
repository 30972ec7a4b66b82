// Makes the bell's sound, sample by sample. A struck chime is a few sine waves that die away.
import json { Json }
import math { tau }
import ../music/notes { Eighths, Note, Pitch, longest_note, total_eighths }

pub const sample_rate = 32_000

pub const slowest = 60
pub const fastest = 200

// In beats a minute.
pub type Tempo = Int where slowest <= it <= fastest

pub table Voice | title: Str {
  chimes        | "Chimes"
  music_box     | "Music box"
  marimba       | "Marimba"
}

pub data Sound { voice: Voice = :chimes, tempo: Tempo = 150 }
pub Sound is Json

pub fn Sound.time_of(self, tune: [Note]) -> Duration {
  Duration.from_ms(total_eighths(tune) * 30_000 / @tempo)
}

// `ratio` multiplies the note's frequency, and the wave fades to 1/e of its `level` in `seconds`.
data Partial { ratio: F64, level: F64, seconds: F64 }

fn partial(ratio: F64, level: F64, seconds: F64) -> Partial { Partial { ratio, level, seconds } }

fn Voice.partials(self) -> List<Partial> {
  match self {
    // The second wave is a hair sharp, so that it beats against the first as a real tube's does.
    :chimes => [
      partial(1.0, 0.8, 0.5), partial(1.004, 0.2, 0.5), partial(2.0, 0.22, 0.3),
      partial(2.76, 0.16, 0.16), partial(5.4, 0.08, 0.05),
    ]
    :music_box => [partial(2.0, 0.8, 0.35), partial(4.0, 0.1, 0.2), partial(12.5, 0.1, 0.03)]
    :marimba => [partial(0.5, 1.3, 0.2), partial(2.0, 0.45, 0.06), partial(4.9, 0.15, 0.015)]
  }
}

const semitones_above_a4 = [-2, 0, 2, 3, 5, 7, 8, 10, 12, 14, 15, 17]

fn frequency(pitch: Pitch) -> F64 { 440.0 * 2.0.pow(F64(semitones_above_a4[pitch]) / 12.0) }

const strike_size = 2 * sample_rate
const loudness = 0.25

// `stressed` has positions in the tune.
pub fn render(tune: [Note], sound: Sound, stressed: [Size] = []) -> List<F32> {
  var mix = List.filled(samples_in(sound.time_of(tune)) + strike_size, 0.0)
  var strikes = Map<Pitch, List<F64>>()
  for at, note in tune {
    if not strikes.has(note.pitch) { strikes[note.pitch] = strike(note.pitch, sound.voice) }
    onset = samples_in(sound.time_of(tune[..at]))
    for offset, sample in strikes[note.pitch] { mix[onset + offset] += sample }
    if stressed.has(at) { stress(edit mix[onset..], strikes[note.pitch]) }
    if at == tune.size - 1 { damp(edit mix[onset..], note.eighths, sound.voice) }
  }

  // Quick or stressed notes can pile up, and then the whole tune is turned down so as not to clip.
  var peak = 1.0
  for sample in mix { peak = max(peak, sample.abs()) }
  gain = min(loudness, 0.95 / peak)
  mix.map(sample => F32(sample * gain))
}

const extra_force = 2.5
const extra_force_seconds = 0.1

// Strikes a note harder. The extra force soon dies away, or it would drown the notes that follow.
fn stress(edit from_onset: [F64], plain: [F64]) {
  fade = (-1.0 / (extra_force_seconds * F64(sample_rate))).exp()
  var force = extra_force
  for offset, sample in plain {
    from_onset[offset] += force * sample
    force *= fade
  }
}

// No note follows the last one to mark its end, so its duration is heard in how long the chimes
// ring on. After two beats they ring freely, and after one they die away twice as fast.
fn damp(edit ending: [F64], eighths: Eighths, voice: Voice) {
  free_samples = voice.partials()[0].seconds * F64(sample_rate)
  fade = ((1.0 - F64(longest_note) / F64(eighths)) / free_samples).exp()
  var level = 1.0
  for edit sample in ending {
    sample *= level
    level *= fade
  }
}

fn samples_in(time: Duration) -> Int { time.ms() * sample_rate / 1000 }

fn strike(pitch: Pitch, voice: Voice) -> List<F64> {
  var samples = List.filled(strike_size, 0.0)
  for wave in voice.partials() { add_wave(edit samples, frequency(pitch), wave) }

  // A sound that starts or stops at once is heard as a click.
  for at in 0..strike_size {
    samples[at] *= min(min(F64(at) / 64.0, F64(strike_size - at) / 16_000.0), 1.0)
  }

  samples
}

// Each sample of a fading sine follows from the two before it, which is much quicker than `sin`.
fn add_wave(edit samples: [F64], hertz: F64, wave: Partial) {
  turn = tau * hertz * wave.ratio / F64(sample_rate)
  fade = (-1.0 / (wave.seconds * F64(sample_rate))).exp()
  pull = 2.0 * fade * turn.cos()
  var now = 0.0, next = wave.level * fade * turn.sin()
  for at in 0..samples.size {
    samples[at] += now
    (now, next) = (next, pull * next - fade * fade * now)
  }
}
