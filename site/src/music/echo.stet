// A melody's echo is the longest run at its end that's a quotation. That and the last note are all
// that the bell has to remember: two tunes that share them can go on in just the same ways.
import ./notes { Note, Pitch, Tune }
import ./rules { is_quotation, quotes_at_most, sounds_at }

pub spec fn is_echo(jingles: [Tune], melody: [Pitch], echo: [Pitch]) -> Bool {
  echo.size <= melody.size
    and melody[melody.size - echo.size..] == echo
    and every start in 0..melody.size {
      is_quotation(jingles, melody[start..]) == (melody.size - start <= echo.size)
    }
}

pub spec fn echo_of(jingles: [Tune], melody: [Pitch]) -> [Pitch] {
  claim result.is_empty() or is_quotation(jingles, result)

  if melody.is_empty() or is_quotation(jingles, melody) { return melody }
  echo_of(jingles, melody[1..])
}

pub fn echo_after(jingles: [Tune], echo: [Pitch], pitch: Pitch) -> List<Pitch> {
  claim result == echo_of(jingles, echo + [pitch])

  melody = echo + [pitch]
  for start in 0..melody.size {
    invariant echo_of(jingles, melody[start..]) == echo_of(jingles, melody)

    if find_quotation(jingles, melody[start..]) is not none { return melody[start..] }
  }

  []
}

// The first jingle that has the run, and where it starts there.
pub fn find_quotation(jingles: [Tune], run: [Pitch]) -> (Size, Size)? {
  claim (result is not none) == is_quotation(jingles, run)
  claim if result is some((jingle, start)) {
    jingle < jingles.size and sounds_at(run, jingles[jingle], start)
  }

  for jingle, written in jingles {
    if find_pitches(written, run) is some(start) { return (jingle, start) }
  }

  none
}

fn find_pitches(jingle: [Note], run: [Pitch]) -> Size? {
  claim match result {
    some(start) => sounds_at(run, jingle, start)
    none => every start in 0..=jingle.size { not sounds_at(run, jingle, start) }
  }

  for start in 0..=jingle.size - run.size {
    var matched = 0
    while matched < run.size and jingle[start + matched].pitch == run[matched] { matched += 1 }
    if matched == run.size { return start }
  }

  none
}

pub proof fn finds_the_echo(jingles: [Tune], melody: [Pitch]) {
  claim is_echo(jingles, melody, echo_of(jingles, melody))

  if is_quotation(jingles, melody) {
    prove every start in 0..melody.size { is_quotation(jingles, melody[start..]) } by {
      part_is_a_quotation(jingles, melody, start, melody.size)
    }
  } else if melody.size > 0 {
    finds_the_echo(jingles, melody[1..])
  }
}

proof fn part_is_a_quotation(jingles: [Tune], run: [Pitch], from: Int, to: Int) {
  require 0 <= from <= to <= run.size
  claim if is_quotation(jingles, run) { is_quotation(jingles, run[from..to]) }

  prove every jingle in 0..jingles.size {
    every start in 0..=jingles[jingle].size {
      if sounds_at(run, jingles[jingle], start) {
        sounds_at(run[from..to], jingles[jingle], start + from)
      }
    }
  }
}

// The next echo can be worked out from the last one, without the rest of the melody.
pub proof fn echo_is_enough(
  jingles: [Tune],
  melody: [Pitch],
  echo: [Pitch],
  pitch: Pitch,
  next: [Pitch],
) {
  require is_echo(jingles, melody, echo) and is_echo(jingles, echo + [pitch], next)
  claim is_echo(jingles, melody + [pitch], next)

  longer = melody + [pitch]
  cut = melody.size - echo.size

  // A quotation can't start before the old echo did, or that echo would have been longer.
  prove every start in 0..cut { not is_quotation(jingles, longer[start..]) }

  prove every start in cut..longer.size {
    is_quotation(jingles, longer[start..]) == (longer.size - start <= next.size)
  } by {
    prove longer[start..] == (echo + [pitch])[start - cut..]
  }
}

// One more pitch keeps a melody within the limit just when its new echo is within it.
pub proof fn echoes_decide(
  jingles: [Tune],
  limit: Size,
  melody: [Pitch],
  pitch: Pitch,
  next: [Pitch],
) {
  require quotes_at_most(jingles, limit, melody) and is_echo(jingles, melody + [pitch], next)
  claim quotes_at_most(jingles, limit, melody + [pitch]) == (next.size <= limit)
}

test "an echo grows while it follows a jingle's pitches, and shrinks where it leaves them" {
  jingles = [notes.spelled("C2 D1 E3 F2"), notes.spelled("E2 G1")]
  (c, d, e, f, g, a) = (3, 4, 5, 6, 7, 8)
  expect echo_after(jingles, [c, d, e], f) == [c, d, e, f]
  expect echo_after(jingles, [c, d, e], g) == [e, g]
  expect echo_after(jingles, [c, d, e], a).is_empty()
}
