// Counts the ways to finish a tune from every point, by working back from its last note. With this
// table the composer never walks into a dead end, and knows for certain when no tune qualifies.
import ./ceiling
import ./counting { ways_through, ways_to_finish }
import ./notes { Eighths, Pitch, all_durations, all_pitches, longest_note }
import ./progress { Progress, beginning, fits }
import ./rules { Wishes, some_tune_qualifies }
import ./style { Move, Style }

data Counts { before_peak: Int, after_peak: Int }

// A row has the counts for each state of the style, and a layer has a row for each time on the
// clock. If the bars are counted, most times are too early or too late to finish, and their rows
// are left empty.
type Row = List<Counts>
type Layer = List<Row>

// Layer n is for when n notes are left to write.
pub type Endings { layers: List<Layer> }

fn look_up(layer: [Row], progress: Progress) -> Int {
  row = layer[progress.clock]
  if row.is_empty() { return 0 }
  counts = row[progress.state]
  if progress.has_peaked { counts.after_peak } else { counts.before_peak }
}

// After this many notes, the clock reads less than the result.
fn clock_count(wishes: Wishes, written: Size) -> Size {
  min(written * longest_note + 1, wishes.meter.cycle())
}

spec fn is_row(row: [Counts], style: Style, wishes: Wishes, written: Size, clock: Size) -> Bool {
  if row.is_empty() {
    return every state in 0..style.moves.size {
      every has_peaked: Bool {
        ways_to_finish(style, wishes, Progress { written, clock, state, has_peaked }) == 0
      }
    }
  }

  row.size == style.moves.size and every state in 0..row.size {
    row[state].before_peak
        == ways_to_finish(style, wishes, Progress { written, clock, state, has_peaked: false })
      and row[state].after_peak
        == ways_to_finish(style, wishes, Progress { written, clock, state, has_peaked: true })
  }
}

spec fn is_layer(layer: [Row], style: Style, wishes: Wishes, written: Size) -> Bool {
  layer.size == clock_count(wishes, written)
    and every clock in 0..layer.size { is_row(layer[clock], style, wishes, written, clock) }
}

pub spec fn Endings.are_for(self, style: Style, wishes: Wishes) -> Bool {
  @layers.size == wishes.note_count + 1 and every left in 0..@layers.size {
    is_layer(@layers[left], style, wishes, wishes.note_count - left)
  }
}

pub fn Endings.new(style: Style, wishes: Wishes) -> Endings {
  claim result.are_for(style, wishes)

  finished = List.filled(style.moves.size, Counts { before_peak: 0, after_peak: 1 })
  var layers: List<Layer> = [List.filled(clock_count(wishes, wishes.note_count), finished)]
  for left in 1..=wishes.note_count {
    layers.push(layer_before(layers[left - 1], style, wishes, wishes.note_count - left))
  }

  Endings { layers }
}

fn layer_before(next: [Row], style: Style, wishes: Wishes, written: Size) -> Layer {
  proved require written < wishes.note_count and is_layer(next, style, wishes, written + 1)
  claim is_layer(result, style, wishes, written)

  List.filled_by(
    clock_count(wishes, written),
    clock => row_before(next, style, wishes, written, clock),
  )
}

fn row_before(next: [Row], style: Style, wishes: Wishes, written: Size, clock: Size) -> Row {
  proved require written < wishes.note_count and is_layer(next, style, wishes, written + 1)
  proved require clock < clock_count(wishes, written)
  claim is_row(result, style, wishes, written, clock)

  ends = all_durations.map(eighths => clock_after(next, wishes, written, clock, eighths))
  if ends.all(end => end is none) { return [] }
  fitting = all_pitches.map(pitch => fits(wishes, written, pitch))
  List.filled_by(
    style.moves.size,
    state => add_up(next, style, wishes, written, clock, state, fitting, ends),
  )
}

// What the clock reads at the end of the next note, or none if that note wouldn't keep time or
// would lead to an empty row.
fn clock_after(next: [Row], wishes: Wishes, written: Size, clock: Size, eighths: Eighths) -> Size? {
  is_last = written == wishes.note_count - 1
  if not wishes.meter.allows(clock, eighths, is_last) { return none }
  end = (clock + eighths) % wishes.meter.cycle()
  if next[end].is_empty() { none } else { end }
}

// This loop is where a count spends its time. It makes both counts in one pass, and looks up which
// pitches fit and when each duration ends.
fn add_up(
  next: [Row],
  style: Style,
  wishes: Wishes,
  written: Size,
  clock: Size,
  state: Size,
  fitting: [Bool],
  ends: [Size?],
) -> Counts {
  proved require written < wishes.note_count and is_layer(next, style, wishes, written + 1)
  proved require clock < clock_count(wishes, written) and state < style.moves.size
  proved require every pitch: Pitch { fitting.get(pitch) == fits(wishes, written, pitch) }
  proved require every eighths: Eighths {
    ends.get(eighths - 1) == some(clock_after(next, wishes, written, clock, eighths))
  }

  spec before = Progress { written, clock, state, has_peaked: false }
  spec after = Progress { written, clock, state, has_peaked: true }
  claim result.before_peak == ways_to_finish(style, wishes, before)
  claim result.after_peak == ways_to_finish(style, wishes, after)
  claim never panics

  proof counting.ways_add_up(style, wishes, before)
  proof counting.ways_add_up(style, wishes, after)
  proof ceiling.count_fits_in_an_int(style, wishes, before)
  proof ceiling.count_fits_in_an_int(style, wishes, after)
  var before_peak = 0, after_peak = 0
  moves = style.moves[state]
  for tried, move in moves {
    invariant before_peak == moves[..tried].sum(it => ways_through(style, wishes, before, it))
    invariant after_peak == moves[..tried].sum(it => ways_through(style, wishes, after, it))

    if not fitting[move.note.pitch] { continue }
    end = ends[move.note.eighths - 1] else continue
    onward = next[end][move.to]
    is_peak = wishes.pins.high_point == move.note.pitch
    before_peak += if is_peak { onward.after_peak } else { onward.before_peak }
    after_peak += onward.after_peak
  }

  Counts { before_peak, after_peak }
}

// How many ways there are to finish a tune from here.
pub fn Endings.from(self, style: Style, wishes: Wishes, progress: Progress) -> Int {
  proved require @are_for(style, wishes) and progress.state < style.moves.size
  proved require progress.written <= wishes.note_count
  proved require progress.clock < clock_count(wishes, progress.written)
  claim result == ways_to_finish(style, wishes, progress)
  claim never panics

  look_up(@layers[@layers.size - 1 - progress.written], progress)
}

// How many of those begin with this move.
pub fn Endings.through(self, style: Style, wishes: Wishes, progress: Progress, move: Move) -> Int {
  proved require @are_for(style, wishes) and move.to < style.moves.size
  proved require progress.written < wishes.note_count
    and progress.clock <= progress.written * longest_note
  claim result == ways_through(style, wishes, progress, move)
  claim never panics

  if progress.admits(wishes, move.note) {
    @from(style, wishes, progress.after(wishes, move))
  } else {
    0
  }
}

// The number of tunes that qualify, as `counting.count_is_exact` shows.
pub fn count_tunes(style: Style, wishes: Wishes) -> Int {
  require style.limit == wishes.quote_limit
  claim result == ways_to_finish(style, wishes, beginning(wishes))
  claim (result > 0) == some_tune_qualifies(style.known, wishes)
  claim never panics
  claim terminates

  proof counting.count_is_exact(style, wishes, [])
  Endings(style, wishes).from(style, wishes, beginning(wishes))
}
