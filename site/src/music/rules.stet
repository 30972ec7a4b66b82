// What the owner can ask of the bell, and what it means for a tune to obey. The definitions here
// never run. They are what the composer is proved against.
import ./meter { BarCount, Meter }
import ./notes { Note, Pitch, Tune, beat, longest_note }

pub const longest_opening = 4
pub const fewest_notes = 8
pub const most_notes = 16

// Every pair of neighbors is itself a quotation, so no limit below two could be met. The loosest
// limit is below the shortest tune, so that no tune is one long quotation.
pub const tightest_limit = 2
pub const loosest_limit = 7

pub type QuoteLimit = Int where tightest_limit <= it <= loosest_limit
pub type NoteCount = Int where fewest_notes <= it <= most_notes

// A pin fixes a pitch, and leaves its duration to the bell.
pub data Pins { opening: List<Pitch> = [], high_point: Pitch? = none, last: Pitch? = none }
  where opening.size <= longest_opening

pub data Wishes {
  note_count: NoteCount,
  quote_limit: QuoteLimit,
  pins: Pins = Pins {},
  meter: Meter = Meter {},
}

// The tunes that the bell knows. Its lessons teach it pairs, and are the jingles that are switched
// on. The quotation limit covers all its jingles, on or off.
pub data Repertoire { lessons: List<Tune>, jingles: List<Tune> }

pub spec fn occurs_at(run: [Note], lesson: [Note], start: Int) -> Bool {
  0 <= start <= lesson.size - run.size and lesson[start..start + run.size] == run
}

// A run is copied if a lesson has just those notes, in a row.
pub spec fn is_copied(lessons: [Tune], run: [Note]) -> Bool {
  any lesson in 0..lessons.size {
    any start in 0..=lessons[lesson].size { occurs_at(run, lessons[lesson], start) }
  }
}

pub proof fn part_is_copied(lessons: [Tune], run: [Note], from: Int, to: Int) {
  require 0 <= from <= to <= run.size
  claim if is_copied(lessons, run) { is_copied(lessons, run[from..to]) }

  prove every lesson in 0..lessons.size {
    every start in 0..=lessons[lesson].size {
      if occurs_at(run, lessons[lesson], start) {
        occurs_at(run[from..to], lessons[lesson], start + from)
      }
    }
  }
}

pub spec fn has_taught_pairs(lessons: [Tune], tune: [Note]) -> Bool {
  every end in 2..=tune.size { is_copied(lessons, tune[end - 2..end]) }
}

pub spec fn melody_of(tune: [Note]) -> [Pitch] { tune.map(note => note.pitch) }

pub spec fn sounds_at(run: [Pitch], jingle: [Note], start: Int) -> Bool {
  0 <= start <= jingle.size - run.size
    and every at in 0..run.size { jingle[start + at].pitch == run[at] }
}

// A run is a quotation if a jingle has the same pitches in a row, whatever their durations.
pub spec fn is_quotation(jingles: [Tune], run: [Pitch]) -> Bool {
  any jingle in 0..jingles.size {
    any start in 0..=jingles[jingle].size { sounds_at(run, jingles[jingle], start) }
  }
}

pub spec fn quotes_at_most(jingles: [Tune], limit: Int, melody: [Pitch]) -> Bool {
  every end in 0..=melody.size {
    every start in 0..end {
      if is_quotation(jingles, melody[start..end]) { end - start <= limit }
    }
  }
}

pub spec fn honors(pins: Pins, tune: [Note]) -> Bool {
  opens = every at, pitch in pins.opening { at < tune.size and tune[at].pitch == pitch }
  closes = if pins.last is some(last) { tune.size > 0 and tune[tune.size - 1].pitch == last }
  peaks = if pins.high_point is some(top) {
    (any note in tune { note.pitch == top }) and (every note in tune { note.pitch <= top })
  }

  opens and peaks and closes
}

pub spec fn eighths_in(tune: [Note]) -> Int {
  claim tune.size <= result <= tune.size * longest_note

  tune.sum(note => Int(note.eighths))
}

// When a note begins, in eighths from the first beat of bar 1. An upbeat is the beat before that.
pub spec fn onset(meter: Meter, tune: [Note], at: Int) -> Int {
  require 0 <= at < tune.size

  eighths_in(tune[..at]) - if meter.has_upbeat { beat } else { 0 }
}

pub spec fn keeps_time(meter: Meter, tune: [Note]) -> Bool {
  every at in 0..tune.size {
    is_in_time(meter, onset(meter, tune, at), tune[at].eighths, at == tune.size - 1)
  }
}

pub spec fn is_in_time(meter: Meter, begins: Int, eighths: Int, is_last: Bool) -> Bool {
  opaque

  bar = match meter.time {
    :free => return true
    :two => 2 * beat
    :three => 3 * beat
    :four => 4 * beat
  }

  crosses_no_line = every held in 1..longest_note {
    if held < eighths { (begins + held) % bar != 0 }
  }

  is_on_a_beat = if eighths >= beat { begins % beat == 0 }
  is_strong = begins % bar == 0 or (meter.time is :four and begins % bar == 2 * beat)
  is_in_last_bar = if meter.bars is some(bars) { (bars - 1) * bar <= begins < bars * bar }
  crosses_no_line and is_on_a_beat and if is_last { is_strong and is_in_last_bar }
}

pub spec fn qualifies(known: Repertoire, wishes: Wishes, tune: [Note]) -> Bool {
  tune.size == wishes.note_count
    and has_taught_pairs(known.lessons, tune)
    and quotes_at_most(known.jingles, wishes.quote_limit, melody_of(tune))
    and honors(wishes.pins, tune)
    and keeps_time(wishes.meter, tune)
}

pub spec fn some_tune_qualifies(known: Repertoire, wishes: Wishes) -> Bool {
  any tune: Tune { qualifies(known, wishes, tune) }
}

pub spec fn has_every_tune(known: Repertoire, wishes: Wishes, tunes: [Tune]) -> Bool {
  every tune: Tune {
    if qualifies(known, wishes, tune) {
      any listed in tunes { listed == tune }
    }
  }
}

// Nobody should hear an old tune while there's a new one to be had.
pub spec fn is_new_if_possible(
  known: Repertoire,
  wishes: Wishes,
  heard: [Tune],
  tune: Tune,
) -> Bool {
  (every earlier in heard { earlier != tune }) or has_every_tune(known, wishes, heard)
}

// The harm that the owner wants to escape is hearing the same old jingle again, in any rhythm.
pub proof fn is_never_a_jingle(known: Repertoire, wishes: Wishes, jingle: Size, tune: Tune) {
  require jingle < known.jingles.size and melody_of(tune) == melody_of(known.jingles[jingle])
  claim not qualifies(known, wishes, tune)
}

// Whether a bar begins this many eighths after the tune does.
pub spec fn is_bar_line(meter: Meter, elapsed: Int) -> Bool {
  meter.time.beats is some(beats)
    and elapsed % (beats * beat) == if meter.has_upbeat { beat } else { 0 }
}

// Somebody who taps along should hear a note struck as each bar begins, for as long as the tune
// lasts.
pub proof fn no_bar_begins_unheard(meter: Meter, tune: [Note], elapsed: Size) {
  require keeps_time(meter, tune) and elapsed < eighths_in(tune) and is_bar_line(meter, elapsed)
  claim any at in 0..tune.size { eighths_in(tune[..at]) == elapsed }

  at = note_sounding(tune, elapsed)
  prove is_in_time(meter, onset(meter, tune, at), tune[at].eighths, at == tune.size - 1)
  prove eighths_in(tune[..at]) == elapsed by { cases meter.time }
}

spec fn note_sounding(tune: [Note], elapsed: Size) -> Int {
  require elapsed < eighths_in(tune)
  claim 0 <= result < tune.size
  claim 0 <= elapsed - eighths_in(tune[..result]) < tune[result].eighths

  others = tune[..tune.size - 1]
  if elapsed < eighths_in(others) { note_sounding(others, elapsed) } else { others.size }
}

// Somebody who asks for four bars should get neither three nor a bit of a fifth.
pub proof fn lasts_the_chosen_bars(meter: Meter, tune: [Note], beats: Int, bars: BarCount) {
  require keeps_time(meter, tune)
    and tune.size > 0
    and meter.time.beats == beats
    and meter.bars == bars

  spec after_upbeat = eighths_in(tune) - if meter.has_upbeat { beat } else { 0 }
  claim (bars - 1) * beats * beat < after_upbeat <= bars * beats * beat

  last = tune.size - 1
  prove is_in_time(meter, onset(meter, tune, last), tune[last].eighths, true)
}
