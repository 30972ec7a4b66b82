// The time that a tune keeps, and where that lets a note begin.
import ./notes { Eighths, Note, beat, longest_note, total_eighths }
import ./rules { eighths_in, is_bar_line, is_in_time, most_notes }

pub table Time | title: Str | beats: Int? {
  free         | "Free"     | none
  two          | "Two"      | 2
  three        | "Three"    | 3
  four         | "Four"     | 4
}

pub const fewest_bars = 2
pub const most_bars = 8

pub type BarCount = Int where fewest_bars <= it <= most_bars

// With no `bars`, any number will do. In Free time the other two fields are kept, but do nothing.
pub data Meter { time: Time = :free, has_upbeat: Bool = false, bars: BarCount? = none }

// A bar, with the eighths of it that are gone and that are left. An upbeat is the end of bar 0.
data Place { bar: Int, gone: Int, left: Int }

// Where a tune has got to after so many eighths. Free time has no bars.
fn Meter.place(self, elapsed: Size) -> Place? {
  bar_size = (try @time.beats) * beat
  since_bar_zero = bar_size + elapsed - if @has_upbeat { beat } else { 0 }
  gone = since_bar_zero % bar_size
  Place { bar: since_bar_zero / bar_size, gone, left: bar_size - gone }
}

// Whether a note of this length may begin after so many eighths.
pub fn Meter.allows(self, elapsed: Size, eighths: Eighths, is_last: Bool) -> Bool {
  spec begins = if @has_upbeat { elapsed - beat } else { elapsed }
  claim result == is_in_time(self, begins, eighths, is_last)

  Place { bar, gone, left } = @place(elapsed) else return true
  prove if @time.beats is some(beats) { (begins + left) % (beats * beat) == 0 }
  prove if eighths > left { not is_in_time(self, begins, eighths, is_last) }
  if eighths > left or (eighths >= beat and gone % beat != 0) { return false }
  if not is_last { return true }

  is_strong_beat = gone == 0 or (@time is :four and gone == 2 * beat)
  is_strong_beat and (@bars is none or @bars == bar)
}

// The positions of the notes that begin on a bar's first beat.
pub fn Meter.downbeats(self, tune: [Note]) -> List<Size> {
  require tune.size <= most_notes
  claim every at: Size {
    result.has(at) == (at < tune.size and is_bar_line(self, eighths_in(tune[..at])))
  }

  var found = List<Size>()
  for at in 0..tune.size {
    invariant every other: Size {
      found.has(other) == (other < at and is_bar_line(self, eighths_in(tune[..other])))
    }

    if @place(total_eighths(tune[..at]))?.gone == 0 { found.push(at) }
  }

  found
}

// The composer's clock counts eighths, and goes back to 0 after this many, when the same notes are
// allowed again. If the bars are counted they never are, so the cycle outlasts any tune.
pub fn Meter.cycle(self) -> Size {
  claim 1 <= result <= most_notes * longest_note + 1

  beats = @time.beats else return 1
  if @bars is none { beats * beat } else { most_notes * longest_note + 1 }
}

// The clock decides as much as the time that has really elapsed, and goes on doing so.
pub proof fn clock_is_enough(meter: Meter, elapsed: Size, eighths: Eighths, is_last: Bool) {
  require elapsed <= most_notes * longest_note

  spec clock = elapsed % meter.cycle()
  claim meter.allows(clock, eighths, is_last) == meter.allows(elapsed, eighths, is_last)
  claim (clock + eighths) % meter.cycle() == (elapsed + eighths) % meter.cycle()
}
