// Writing a tune is a walk through a style's graph, one move for each note. The lemmas here show
// that a move never breaks a rule, and that each note of a tune that qualifies has a move.
import ./echo { echo_is_enough, echo_of, echoes_decide, is_echo }
import ./meter { Meter, clock_is_enough }
import ./notes { Note, Pitch }
import ./rules {
  Wishes, eighths_in, has_taught_pairs, honors, is_copied, is_in_time, keeps_time, melody_of, onset,
  quotes_at_most,
}
import ./style { Move, Style }

// All that matters about the notes that have been written so far. `clock` is how many eighths they
// last, counted round the meter's cycle.
pub data Progress { written: Size, clock: Size, state: Size, has_peaked: Bool }

pub fn beginning(wishes: Wishes) -> Progress {
  Progress { written: 0, clock: 0, state: 0, has_peaked: wishes.pins.high_point is none }
}

pub fn Progress.after(self, wishes: Wishes, move: Move) -> Progress {
  require @written < wishes.note_count
  claim never panics

  has_peaked = @has_peaked or wishes.pins.high_point == move.note.pitch
  clock = (@clock + move.note.eighths) % wishes.meter.cycle()
  Progress { written: @written + 1, clock, state: move.to, has_peaked }
}

// Whether the pins and the meter both let this note come next.
pub fn Progress.admits(self, wishes: Wishes, note: Note) -> Bool {
  fits(wishes, @written, note.pitch)
    and wishes.meter.allows(@clock, note.eighths, is_last: @written == wishes.note_count - 1)
}

// Whether the pins let this pitch stand at this position.
pub fn fits(wishes: Wishes, position: Size, pitch: Pitch) -> Bool {
  pins = wishes.pins
  if pins.opening.get(position) is some(pinned) and pitch != pinned { return false }
  if pins.high_point is some(top) and pitch > top { return false }
  if pins.last is some(last) and position == wishes.note_count - 1 { return pitch == last }
  true
}

// Whether a tune has broken no rule so far, and has come to this point.
pub spec fn has_reached(style: Style, wishes: Wishes, tune: [Note], progress: Progress) -> Bool {
  style.limit == wishes.quote_limit
    and tune.size == progress.written
    and progress.written <= wishes.note_count
    and is_in_state(style, tune, progress.state)
    and has_taught_pairs(style.known.lessons, tune)
    and quotes_at_most(style.known.jingles, style.limit, melody_of(tune))
    and all_fit(wishes, tune)
    and has_kept_time(wishes, tune)
    and progress.clock <= progress.written * notes.longest_note
    and progress.clock == eighths_in(tune) % wishes.meter.cycle()
    and progress.has_peaked == has_peak(wishes, tune)
}

spec fn is_in_state(style: Style, tune: [Note], state: Size) -> Bool {
  state < style.states.size
    and style.states[state].last == tune.last()
    and is_echo(style.known.jingles, melody_of(tune), style.states[state].echo)
}

spec fn all_fit(wishes: Wishes, tune: [Note]) -> Bool {
  every at in 0..tune.size { fits(wishes, at, tune[at].pitch) }
}

spec fn has_kept_time(wishes: Wishes, tune: [Note]) -> Bool {
  every at in 0..tune.size {
    is_in_time(
      wishes.meter,
      onset(wishes.meter, tune, at),
      tune[at].eighths,
      at == wishes.note_count - 1,
    )
  }
}

spec fn has_peak(wishes: Wishes, tune: [Note]) -> Bool {
  if wishes.pins.high_point is some(top) {
    any note in tune { note.pitch == top }
  }
}

pub proof fn move_breaks_no_rule(
  style: Style,
  wishes: Wishes,
  tune: [Note],
  progress: Progress,
  move: Move,
) {
  require has_reached(style, wishes, tune, progress) and tune.size < wishes.note_count
  require style.moves[progress.state].has(move) and progress.admits(wishes, move.note)
  claim has_reached(style, wishes, tune + [move.note], progress.after(wishes, move))

  (melody, pitch) = (melody_of(tune), move.note.pitch)
  (before, after) = (style.states[progress.state].echo, style.states[move.to].echo)
  echo.finds_the_echo(style.known.jingles, before + [pitch])
  echo_is_enough(style.known.jingles, melody, before, pitch, after)

  // Any new quotation ends on the new note, so it's no longer than the echo that the move leads to.
  echoes_decide(style.known.jingles, style.limit, melody, pitch, after)
  prove melody_of(tune + [move.note]) == melody + [pitch]
  move_keeps_time(wishes, tune, progress, move)
}

proof fn move_keeps_time(wishes: Wishes, tune: [Note], progress: Progress, move: Move) {
  require tune.size == progress.written < wishes.note_count and has_kept_time(wishes, tune)
  require progress.clock == eighths_in(tune) % wishes.meter.cycle()
  require progress.admits(wishes, move.note)
  claim has_kept_time(wishes, tune + [move.note])
  claim progress.after(wishes, move).clock == eighths_in(tune + [move.note]) % wishes.meter.cycle()
  claim progress.after(wishes, move).clock <= (progress.written + 1) * notes.longest_note

  clock_is_enough(
    wishes.meter,
    eighths_in(tune),
    move.note.eighths,
    tune.size == wishes.note_count - 1,
  )
}

pub proof fn next_note_is_in_time(meter: Meter, tune: [Note], at: Size) {
  require at < tune.size <= rules.most_notes and keeps_time(meter, tune)
  claim meter.allows(eighths_in(tune[..at]) % meter.cycle(), tune[at].eighths, at == tune.size - 1)

  clock_is_enough(meter, eighths_in(tune[..at]), tune[at].eighths, at == tune.size - 1)
}

pub proof fn fitting_honors_the_pins(wishes: Wishes, tune: [Note]) {
  require tune.size == wishes.note_count
  claim honors(wishes.pins, tune) == (all_fit(wishes, tune) and has_peak(wishes, tune))
}

pub proof fn next_note_has_a_move(style: Style, tune: [Note], at: Size, state: Size) {
  require at < tune.size and 2 <= tune.size <= rules.most_notes
  require has_taught_pairs(style.known.lessons, tune)
  require quotes_at_most(style.known.jingles, style.limit, melody_of(tune))
  require is_in_state(style, tune[..at], state)
  claim any move in style.moves[state] { move.note == tune[at] }

  (so_far, pitch, before) = (melody_of(tune[..at]), tune[at].pitch, style.states[state].echo)
  after = echo_of(style.known.jingles, before + [pitch])
  echo.finds_the_echo(style.known.jingles, before + [pitch])

  // The next echo is a quotation in the tune, so it's within the limit.
  echo_is_enough(style.known.jingles, so_far, before, pitch, after)
  prove after == melody_of(tune)[at + 1 - after.size..at + 1]

  if at == 0 {
    // The first note is in a lesson, because it's half of a pair that is.
    rules.part_is_copied(style.known.lessons, tune[0..2], 0, 1)
  } else {
    prove tune[at - 1..at + 1] == [tune[at - 1], tune[at]]
  }
}
