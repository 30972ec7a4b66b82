// Counts the ways to finish a tune from every point, by working back from its last note. With this
// table the composer never walks into a dead end, and knows for certain when no tune qualifies.
import ./ceiling
import ./counting { ways_through, ways_to_finish }
import ./progress { Progress, beginning, fits }
import ./rules { Wishes, some_tune_qualifies }
import ./style { Move, Style }

data Counts { before_peak: Int, after_peak: Int }

// Row n has a count for each state of the style, with n notes left to write.
pub type Endings { rows: List<List<Counts>> }

fn look_up(row: [Counts], progress: Progress) -> Int {
  counts = row[progress.state]
  if progress.has_peaked { counts.after_peak } else { counts.before_peak }
}

spec fn is_row(row: [Counts], style: Style, wishes: Wishes, written: Size) -> Bool {
  row.size == style.moves.size and every state in 0..row.size {
    row[state].before_peak
        == ways_to_finish(style, wishes, Progress { written, state, has_peaked: false })
      and row[state].after_peak
        == ways_to_finish(style, wishes, Progress { written, state, has_peaked: true })
  }
}

pub spec fn Endings.are_for(self, style: Style, wishes: Wishes) -> Bool {
  @rows.size == wishes.note_count + 1
    and every left in 0..@rows.size { is_row(@rows[left], style, wishes, wishes.note_count - left) }
}

pub fn Endings.new(style: Style, wishes: Wishes) -> Endings {
  claim result.are_for(style, wishes)

  finished = List.filled(style.moves.size, Counts { before_peak: 0, after_peak: 1 })
  var rows: List<List<Counts>> = [finished]
  for left in 1..=wishes.note_count {
    rows.push(row_before(rows[left - 1], style, wishes, wishes.note_count - left))
  }

  Endings { rows }
}

fn row_before(next: [Counts], style: Style, wishes: Wishes, written: Size) -> List<Counts> {
  proved require written < wishes.note_count and is_row(next, style, wishes, written + 1)
  claim is_row(result, style, wishes, written)

  List.filled_by(next.size, state => Counts {
    before_peak: add_up(next, style, wishes, Progress { written, state, has_peaked: false }),
    after_peak: add_up(next, style, wishes, Progress { written, state, has_peaked: true }),
  })
}

fn add_up(next: [Counts], style: Style, wishes: Wishes, from: Progress) -> Int {
  proved require from.written < wishes.note_count and is_row(next, style, wishes, from.written + 1)
  proved require from.state < style.moves.size
  claim result == ways_to_finish(style, wishes, from)
  claim never panics

  proof counting.ways_add_up(style, wishes, from)
  proof ceiling.count_fits_in_an_int(style, wishes, from)
  var total = 0
  moves = style.moves[from.state]
  for tried, move in moves {
    invariant total == moves[..tried].sum(earlier => ways_through(style, wishes, from, earlier))

    if fits(wishes, from.written, move.note.pitch) {
      total += look_up(next, from.after(wishes, move))
    }
  }

  total
}

// How many ways there are to finish a tune from here.
pub fn Endings.from(self, progress: Progress) -> Int {
  look_up(@rows[@rows.size - 1 - progress.written], progress)
}

// How many of those begin with this move.
pub fn Endings.through(self, wishes: Wishes, progress: Progress, move: Move) -> Int {
  if fits(wishes, progress.written, move.note.pitch) {
    @from(progress.after(wishes, move))
  } else {
    0
  }
}

// The number of tunes that qualify, as `counting.count_is_exact` shows.
pub fn count_tunes(style: Style, wishes: Wishes) -> Int {
  require style.limit == wishes.quote_limit
  claim result == ways_to_finish(style, wishes, beginning(wishes))
  claim (result > 0) == some_tune_qualifies(style.lessons, wishes)
  claim never panics
  claim terminates

  proof counting.count_is_exact(style, wishes, [])
  Endings(style, wishes).from(beginning(wishes))
}
