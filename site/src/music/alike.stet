// There may be thousands of tunes to avoid, but only those that begin as a draft does can matter to
// it. They're held by their places in the list, since copying them would take too long.
import ./counting { count_starting, opens_with }
import ./notes { Note, Tune }

pub type Alike { places: List<Int> }

pub spec fn Alike.are_for(self, tunes: [Tune], so_far: [Note]) -> Bool {
  @places == places_of(tunes, so_far)
}

spec fn places_of(tunes: [Tune], opening: [Note]) -> [Int] {
  claim result.size == count_starting(tunes, opening)
  claim every at in result { 0 <= at < tunes.size }

  last = tunes.last() else return []
  others = places_of(tunes[..tunes.size - 1], opening)
  if opens_with(last, opening) { others + [tunes.size - 1] } else { others }
}

proof fn next_note_decides(tunes: [Tune], size: Size, so_far: [Note], next: Note) {
  require size <= tunes.size
  claim places_of(tunes[..size], so_far + [next])
    == places_of(tunes[..size], so_far).filter(at => tunes[at].get(so_far.size) == next)

  if size > 0 { next_note_decides(tunes, size - 1, so_far, next) }
}

pub fn Alike.new(tunes: [Tune]) -> Alike {
  claim result.are_for(tunes, [])

  Alike { places: List.filled_by(tunes.size, at => at) }
}

// Those that go on with this note.
pub fn Alike.after(self, tunes: [Tune], so_far: [Note], next: Note) -> Alike {
  proved require @are_for(tunes, so_far)
  claim result.are_for(tunes, so_far + [next])
  claim result.size() == count_starting(tunes, so_far + [next])
  claim never panics

  proof next_note_decides(tunes, tunes.size, so_far, next)
  Alike { places: @places.filter(at => tunes[at].get(so_far.size) == next) }
}

pub fn Alike.size(self) -> Size { @places.size }
