// Where the bell can cross between two jingles, if the pins and limits let it.
import ./notes { Note }
import ./rules { is_copied }
import ./setup { Jingle, Setup }

// A tune can come to this note by a pair of one jingle, and leave it by a pair of the other.
spec fn can_cross(jingle: Jingle, at: Size, other: Jingle) -> Bool {
  require at < jingle.notes.size

  note = jingle.notes[at]
  goes_over = at > 0 and any next: Note { is_copied([other.notes], [note, next]) }
  comes_over = at < jingle.notes.size - 1
    and any before: Note { is_copied([other.notes], [before, note]) }
  jingle.is_taught and other.is_taught and other.ink != jingle.ink and (goes_over or comes_over)
}

// The first jingle that the bell can cross to or from, at this note of this one.
pub fn crossing_at(setup: Setup, jingle: Jingle, at: Size) -> Jingle? {
  require at < jingle.notes.size
  claim match result {
    some(other) => setup.jingles.has(other) and can_cross(jingle, at, other)
    none => every other in setup.jingles { not can_cross(jingle, at, other) }
  }

  others = setup.teachers().filter(other => other.ink != jingle.ink)
  others.first_where(other => other.notes.has(jingle.notes[at]))
}
