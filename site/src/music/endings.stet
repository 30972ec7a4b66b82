// Counts the ways to finish a tune from every point, by working back from its last note. With this
// table the composer never walks into a dead end, and knows for certain when no tune qualifies.
import ./ceiling
import ./counting { ways_through, ways_to_finish }
import ./notes { Pitch, all_pitches }
import ./progress { Progress, beginning, fits }
import ./rules { Wishes, some_tune_qualifies }
import ./style { Move, Style }

data Counts { before_peak: Int, after_peak: Int }

// Row n has a count for each state of the style, with n notes left to write.
pub type Endings { rows: List<List<Counts>> }

fn look_up(row: [Counts], progress: Progress) -> Int {
  counts = row[progress.state]
  if progress.has_peaked { counts.after_peak } else { counts.before_peak }
}

spec fn is_row(row: [Counts], style: Style, wishes: Wishes, written: Size) -> Bool {
  row.size == style.moves.size and every state in 0..row.size {
    row[state].before_peak
        == ways_to_finish(style, wishes, Progress { written, state, has_peaked: false })
      and row[state].after_peak
        == ways_to_finish(style, wishes, Progress { written, state, has_peaked: true })
  }
}

pub spec fn Endings.are_for(self, style: Style, wishes: Wishes) -> Bool {
  @rows.size == wishes.note_count + 1
    and every left in 0..@rows.size { is_row(@rows[left], style, wishes, wishes.note_count - left) }
}

pub fn Endings.new(style: Style, wishes: Wishes) -> Endings {
  claim result.are_for(style, wishes)

  finished = List.filled(style.moves.size, Counts { before_peak: 0, after_peak: 1 })
  var rows: List<List<Counts>> = [finished]
  for left in 1..=wishes.note_count {
    rows.push(row_before(rows[left - 1], style, wishes, wishes.note_count - left))
  }

  Endings { rows }
}

fn row_before(next: [Counts], style: Style, wishes: Wishes, written: Size) -> List<Counts> {
  proved require written < wishes.note_count and is_row(next, style, wishes, written + 1)
  claim is_row(result, style, wishes, written)

  fitting = all_pitches.map(pitch => fits(wishes, written, pitch))
  List.filled_by(next.size, state => add_up(next, style, wishes, written, state, fitting))
}

// Every key of every pin needs its own table, so this loop is where the page spends its time. It
// makes both counts in one pass, and looks up which pitches fit.
fn add_up(
  next: [Counts],
  style: Style,
  wishes: Wishes,
  written: Size,
  state: Size,
  fitting: [Bool],
) -> Counts {
  proved require written < wishes.note_count and is_row(next, style, wishes, written + 1)
  proved require state < style.moves.size
  proved require every pitch: Pitch { fitting.get(pitch) == fits(wishes, written, pitch) }

  spec before = Progress { written, state, has_peaked: false }
  spec after = Progress { written, state, has_peaked: true }
  claim result.before_peak == ways_to_finish(style, wishes, before)
  claim result.after_peak == ways_to_finish(style, wishes, after)
  claim never panics

  proof counting.ways_add_up(style, wishes, before)
  proof counting.ways_add_up(style, wishes, after)
  proof ceiling.count_fits_in_an_int(style, wishes, before)
  proof ceiling.count_fits_in_an_int(style, wishes, after)
  var before_peak = 0, after_peak = 0
  moves = style.moves[state]
  for tried, move in moves {
    invariant before_peak == moves[..tried].sum(it => ways_through(style, wishes, before, it))
    invariant after_peak == moves[..tried].sum(it => ways_through(style, wishes, after, it))

    if not fitting[move.note.pitch] { continue }
    onward = next[move.to]
    is_peak = wishes.pins.high_point == move.note.pitch
    before_peak += if is_peak { onward.after_peak } else { onward.before_peak }
    after_peak += onward.after_peak
  }

  Counts { before_peak, after_peak }
}

// How many ways there are to finish a tune from here.
pub fn Endings.from(self, progress: Progress) -> Int {
  look_up(@rows[@rows.size - 1 - progress.written], progress)
}

// How many of those begin with this move.
pub fn Endings.through(self, wishes: Wishes, progress: Progress, move: Move) -> Int {
  if fits(wishes, progress.written, move.note.pitch) {
    @from(progress.after(wishes, move))
  } else {
    0
  }
}

// The number of tunes that qualify, as `counting.count_is_exact` shows.
pub fn count_tunes(style: Style, wishes: Wishes) -> Int {
  require style.limit == wishes.quote_limit
  claim result == ways_to_finish(style, wishes, beginning(wishes))
  claim (result > 0) == some_tune_qualifies(style.known, wishes)
  claim never panics
  claim terminates

  proof counting.count_is_exact(style, wishes, [])
  Endings(style, wishes).from(beginning(wishes))
}
