// A tune that's being written, and the tunes that it mustn't turn out to be.
import ./counting { count_starting, opens_with }
import ./notes { Note, Tune }
import ./rules { most_notes }

// There may be thousands of tunes to avoid, but only those that begin as the draft does can matter
// to it. `alike` has their places in the list, since copying them would take too long.
pub type Draft { pub readonly notes: Tune, pub readonly avoided: [Tune], alike: List<Int> }
  claim @alike == places_of(@avoided, @notes)

spec fn places_of(tunes: [Tune], opening: [Note]) -> [Int] {
  claim result.size == count_starting(tunes, opening)
  claim every at in result { 0 <= at < tunes.size }

  last = tunes.last() else return []
  others = places_of(tunes[..tunes.size - 1], opening)
  if opens_with(last, opening) { others + [tunes.size - 1] } else { others }
}

proof fn next_note_decides(tunes: [Tune], size: Size, so_far: [Note], next: Note) {
  require size <= tunes.size
  claim places_of(tunes[..size], so_far + [next])
    == places_of(tunes[..size], so_far).filter(at => tunes[at].get(so_far.size) == next)

  if size > 0 { next_note_decides(tunes, size - 1, so_far, next) }
}

pub fn Draft.new(avoided: [Tune]) -> Draft {
  claim result.notes.is_empty() and result.avoided == avoided

  Draft { notes: [], avoided, alike: List.filled_by(avoided.size, at => at) }
}

pub fn Draft.add(edit self, next: Note) {
  proved require @notes.size < most_notes
  claim @notes == old @notes + [next] and @avoided == old @avoided
  claim never panics

  @alike = @alike_after(next)
  @notes.push(next)
}

// Whether any of the `ending_count` tunes that go on with this note isn't avoided.
pub fn Draft.is_open_to(self, next: Note, ending_count: Int) -> Bool {
  proved require @notes.size < most_notes
  claim result == (count_starting(@avoided, @notes + [next]) < ending_count)
  claim never panics

  if ending_count == 0 { return false }

  // Usually there are more endings than alike tunes, so some would be left even if all of those
  // went on with this note. That saves looking through them for each move.
  if @alike.size < ending_count { return true }
  @alike_after(next).size < ending_count
}

// The places of those that go on with this note.
fn Draft.alike_after(self, next: Note) -> List<Int> {
  claim result == places_of(@avoided, @notes + [next])
  claim never panics

  proof next_note_decides(@avoided, @avoided.size, @notes, next)
  @alike.filter(at => @avoided[at].get(@notes.size) == next)
}
