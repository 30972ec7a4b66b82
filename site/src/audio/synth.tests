import ../music/notes { spelled }

// The white keys from G4 to D6, from a table of piano frequencies.
const piano = [392.0, 440.0, 493.9, 523.3, 587.3, 659.3, 698.5, 784.0, 880.0, 987.8, 1046.5, 1174.7]

fn strength(samples: [F32], hertz: F64) -> F64 {
  var across = 0.0, up = 0.0
  for at, sample in samples {
    angle = tau * hertz * F64(at) / 32_000.0
    across += F64(sample) * angle.cos()
    up += F64(sample) * angle.sin()
  }

  across * across + up * up
}

// The key that's loudest in the tenth of a second after `ms`.
fn loudest(samples: [F32], ms: Int, octave: F64 = 1.0) -> Int? {
  strengths = piano.map(hertz => strength(samples[ms * 32..ms * 32 + 3200], hertz * octave))
  strengths.find_where(mine => strengths.all(other => other <= mine))
}

test "every chime of every voice is in tune" {
  (voice, octave) = each((Voice.chimes, 1.0), (Voice.music_box, 2.0), (Voice.marimba, 0.5))
  for pitch in 0..12 {
    expect loudest(render([Note { pitch, eighths: 1 }], Sound { voice }), 0, octave) == pitch
  }
}

test "each note is struck when the ones before it are over" {
  samples = render(spelled("C2 G4 E1"), Sound { tempo: 120 })
  expect [0, 400, 500, 1400, 1500].map(ms => loudest(samples, ms)) == [3, 3, 7, 7, 5]
}

test "the sound starts and ends in silence, and doesn't clip when notes pile up" {
  hammered = List.filled(16, Note { pitch: each(0..12), eighths: 1 })
  samples = render(hammered, Sound { tempo: fastest })
  expect samples.first() == 0.0 and samples.last() == 0.0
  expect samples.all(sample => sample.abs() < 1.0) and samples.any(sample => sample > 0.2)
}

// Silence at the end makes no difference, and nor does anything under about 1% of a chime's peak.
fn sound_alike(one: [Note], other: [Note], sound: Sound) -> Bool {
  (ones, others) = (render(one, sound), render(other, sound))
  for at in 0..max(ones.size, others.size) {
    if ((ones.get(at) else 0.0) - (others.get(at) else 0.0)).abs() > 0.003 { return false }
  }

  true
}

// Two tunes count as different even if only their last durations are, so that has to be heard.
test "Westminster with a shorter last note doesn't sound just like Westminster" {
  tune = spelled("E2 C2 D2 G,4 G,2 D2 E2 C2")
  expect not sound_alike(tune, spelled("E2 C2 D2 G,4 G,2 D2 E2 C4"), Sound {})
  expect sound_alike(tune, tune, Sound {})
}

type FewNotes = List<Note> where it.size <= 3

// The claims about quotations and repeats tell tunes apart by their notes. They hold of what a
// visitor hears only if every part of every note is in the sound.
test "a change to any note's pitch or duration changes the sound" (
  opening: FewNotes,
  last: Note,
  sound: Sound,
) {
  tune = opening + [last]
  for at, note in tune {
    for other in [
      Note { ..note, pitch: (note.pitch + 1) % 12 },
      Note { ..note, eighths: note.eighths % 4 + 1 },
    ] {
      expect not sound_alike(tune, tune[..at] + [other] + tune[at + 1..], sound)
    }
  }
}

test "a last note rings for about as much longer as it lasts" {
  sound = Sound { voice: each(Voice.chimes, Voice.music_box, Voice.marimba) }
  rings = spelled("C1 C2 C3 C4").map(note => {
    render([note], sound).find_last_where(sample => sample > 0.03) else panic("it's heard")
  })

  expect rings.map(size => (4.0 * F64(size) / F64(rings[3])).round()) == [1.0, 2.0, 3.0, 4.0]
}

// Of the next twentieth of a second, including whatever still rings from the notes before.
fn power_after(samples: [F32], time: Duration) -> F64 {
  samples[samples_in(time)..samples_in(time + 50ms)].sum(sample => F64(sample * sample))
}

test "in every voice, each stressed note is at least 3 dB louder than any other" {
  sound = Sound { voice: Voice.all[each(0..3)], tempo: each(slowest, 150, fastest) }
  tune = spelled("E2 C4 D2 E1 D1 C1 D1 E2 G4 C1")
  stressed: List<Size> = [1, 5, 9]
  samples = render(tune, sound, stressed: stressed)
  powers = List.filled_by(tune.size, at => power_after(samples, sound.time_of(tune[..at])))
  for at, power in powers {
    expect stressed.has(at) or stressed.all(strong => powers[strong] > 2.0 * power)
  }
}

test "a stress stands out from a chime that's already ringing, and doesn't clip" {
  hammered = List.filled(16, Note { pitch: each(0..12), eighths: 1 })
  sound = Sound { voice: Voice.all[each(0..3)], tempo: fastest }
  samples = render(hammered, sound, stressed: [0, 4, 8, 12])
  powers = List.filled_by(16, at => power_after(samples, sound.time_of(hammered[..at])))
  expect [4, 8, 12].all(at => powers[at] > 1.25 * max(powers[at - 1], powers[at + 1]))
  expect samples.all(sample => sample.abs() < 1.0) and samples.any(sample => sample > 0.2)
}
