// Where the bell can cross between two jingles, if the pins and limits let it.
import ./notes { Note, Tune }
import ./rules { is_copied, occurs_at }
import ./setup { Jingle, Setup }

// A tune can come to this note by a pair of one jingle, and leave it by a pair of the other.
spec fn can_cross(jingle: Jingle, at: Size, other: Jingle) -> Bool {
  require at < jingle.notes.size

  note = jingle.notes[at]
  goes_over = at > 0 and any next: Note { is_copied([other.notes], [note, next]) }
  comes_over = at < jingle.notes.size - 1
    and any before: Note { is_copied([other.notes], [before, note]) }
  jingle.is_taught and other.is_taught and other.ink != jingle.ink and (goes_over or comes_over)
}

// The first jingle that the bell can cross to or from, at this note of this one.
pub fn crossing_at(setup: Setup, jingle: Jingle, at: Size) -> Jingle? {
  require at < jingle.notes.size
  claim match result {
    some(other) => setup.jingles.has(other) and can_cross(jingle, at, other)
    none => every other in setup.jingles { not can_cross(jingle, at, other) }
  }

  if not jingle.is_taught { return none }
  (note, is_first, is_last) = (jingle.notes[at], at == 0, at == jingle.notes.size - 1)
  setup.teachers().first_where(other => {
    other.ink != jingle.ink
      and ((not is_first and goes_on_from(other.notes, note))
        or (not is_last and comes_to(other.notes, note)))
  })
}

fn goes_on_from(tune: Tune, note: Note) -> Bool {
  claim result == any next: Note { is_copied([tune], [note, next]) }

  first = tune.find(note) else return false
  prove if first < tune.size - 1 { occurs_at([note, tune[first + 1]], tune, first) }
  first < tune.size - 1
}

fn comes_to(tune: Tune, note: Note) -> Bool {
  claim result == any before: Note { is_copied([tune], [before, note]) }

  last = tune.find_last_where(it => it == note) else return false
  prove if last > 0 { occurs_at([tune[last - 1], note], tune, last - 1) }
  last > 0
}
