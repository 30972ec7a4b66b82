// A tune's echo is the longest run at its end that's copied from a lesson. It is all that the bell
// has to remember: two tunes with the same echo can go on in just the same ways.
import ./notes { Note, Tune }
import ./quotes { find_source }
import ./rules { QuoteLimit, has_taught_pairs, is_copied, occurs_at, quotes_at_most }

pub spec fn is_echo(lessons: [Tune], tune: [Note], echo: [Note]) -> Bool {
  echo.size <= tune.size and tune[tune.size - echo.size..] == echo and every start in 0..tune.size {
    is_copied(lessons, tune[start..]) == (tune.size - start <= echo.size)
  }
}

// Whether a tune, which may be unfinished, keeps the rules that aren't about pins.
pub spec fn is_in_style(lessons: [Tune], limit: Int, tune: [Note]) -> Bool {
  has_taught_pairs(lessons, tune)
    and quotes_at_most(lessons, limit, rules.melody_of(tune))
    and (tune.is_empty() or is_copied(lessons, tune[tune.size - 1..]))
}

// Whether a note may be played, given the size of the echo before it and after it. If the new echo
// is too short then the pair was never taught, and if it's too long then it quotes too much.
pub fn is_allowed(limit: QuoteLimit, before: Int, after: Int) -> Bool {
  (if before == 0 { 1 } else { 2 }) <= after <= limit
}

pub spec fn echo_of(lessons: [Tune], tune: [Note]) -> [Note] {
  claim result.is_empty() or is_copied(lessons, result)

  if tune.is_empty() or is_copied(lessons, tune) { tune } else { echo_of(lessons, tune[1..]) }
}

pub fn echo_after(lessons: [Tune], echo: [Note], note: Note) -> Tune {
  claim result == echo_of(lessons, echo + [note])

  tune = echo + [note]
  for start in 0..tune.size {
    invariant echo_of(lessons, tune[start..]) == echo_of(lessons, tune)

    if find_source(lessons, tune[start..]) is not none { return tune[start..] }
  }

  []
}

pub proof fn finds_the_echo(lessons: [Tune], tune: [Note]) {
  claim is_echo(lessons, tune, echo_of(lessons, tune))

  if is_copied(lessons, tune) {
    prove every start in 0..tune.size { is_copied(lessons, tune[start..]) } by {
      part_is_copied(lessons, tune, start, tune.size)
    }
  } else if tune.size > 0 {
    finds_the_echo(lessons, tune[1..])
  }
}

pub proof fn part_is_copied(lessons: [Tune], run: [Note], from: Int, to: Int) {
  require 0 <= from <= to <= run.size
  claim if is_copied(lessons, run) { is_copied(lessons, run[from..to]) }

  prove every lesson in 0..lessons.size {
    every start in 0..=lessons[lesson].size {
      if occurs_at(run, lessons[lesson], start) {
        occurs_at(run[from..to], lessons[lesson], start + from)
      }
    }
  }
}

// The next echo can be worked out from the last one, without the rest of the tune.
pub proof fn echo_is_enough(lessons: [Tune], tune: [Note], echo: [Note], note: Note, next: [Note]) {
  require is_echo(lessons, tune, echo) and is_echo(lessons, echo + [note], next)
  claim is_echo(lessons, tune + [note], next)

  longer = tune + [note]
  cut = tune.size - echo.size

  // A copied run can't start before the old echo did, or that echo would have been longer.
  prove every start in 0..cut { not is_copied(lessons, longer[start..]) }

  prove every start in cut..longer.size {
    is_copied(lessons, longer[start..]) == (longer.size - start <= next.size)
  } by {
    prove longer[start..] == (echo + [note])[start - cut..]
  }
}

// `is_allowed` says just whether a note keeps a tune in style.
pub proof fn echoes_decide(
  lessons: [Tune],
  limit: QuoteLimit,
  tune: [Note],
  echo: [Note],
  note: Note,
  next: [Note],
) {
  require is_in_style(lessons, limit, tune)
  require is_echo(lessons, tune, echo) and is_echo(lessons, tune + [note], next)
  claim is_in_style(lessons, limit, tune + [note]) == is_allowed(limit, echo.size, next.size)
}

test "an echo grows while it follows a lesson, and shrinks where it leaves one" {
  lessons = [notes.spelled("C2 D2 E2 F2"), notes.spelled("E2 G1")]
  echo = notes.spelled("C2 D2 E2")
  [f, g, a] = notes.spelled("F2 G1 A2") else panic("three notes")
  expect echo_after(lessons, echo, f) == notes.spelled("C2 D2 E2 F2")
  expect echo_after(lessons, echo, g) == notes.spelled("E2 G1")
  expect echo_after(lessons, echo, a).is_empty()
}
