// Writing a tune is a walk through a style's graph, one move for each note. The lemmas here show
// that a move never breaks a rule, and that each note of a tune that qualifies has a move.
import ./echo { echo_is_enough, echo_of, echoes_decide, is_echo, is_in_style }
import ./notes { Note, Pitch }
import ./rules { Wishes, honors }
import ./style { Move, Style }

// All that matters about the notes that have been written so far.
pub data Progress { written: Size, state: Size, has_peaked: Bool }

pub fn beginning(wishes: Wishes) -> Progress {
  Progress { written: 0, state: 0, has_peaked: wishes.pins.high_point is none }
}

pub fn Progress.after(self, wishes: Wishes, move: Move) -> Progress {
  require @written < wishes.note_count
  claim never panics

  has_peaked = @has_peaked or wishes.pins.high_point == move.note.pitch
  Progress { written: @written + 1, state: move.to, has_peaked }
}

// Whether the pins let this pitch stand at this position.
pub fn fits(wishes: Wishes, position: Size, pitch: Pitch) -> Bool {
  pins = wishes.pins
  if pins.opening.get(position) is some(pinned) and pitch != pinned { return false }
  if pins.high_point is some(top) and pitch > top { return false }
  if pins.last is some(last) and position == wishes.note_count - 1 { return pitch == last }
  true
}

// Whether a tune has broken no rule so far, and has come to this point.
pub spec fn has_reached(style: Style, wishes: Wishes, tune: [Note], progress: Progress) -> Bool {
  style.limit == wishes.quote_limit
    and tune.size == progress.written
    and progress.written <= wishes.note_count
    and progress.state < style.echoes.size
    and is_echo(style.lessons, tune, style.echoes[progress.state])
    and is_in_style(style.lessons, style.limit, tune)
    and all_fit(wishes, tune)
    and progress.has_peaked == has_peak(wishes, tune)
}

spec fn all_fit(wishes: Wishes, tune: [Note]) -> Bool {
  every at in 0..tune.size { fits(wishes, at, tune[at].pitch) }
}

spec fn has_peak(wishes: Wishes, tune: [Note]) -> Bool {
  if wishes.pins.high_point is some(top) {
    any note in tune { note.pitch == top }
  }
}

pub proof fn move_breaks_no_rule(
  style: Style,
  wishes: Wishes,
  tune: [Note],
  progress: Progress,
  move: Move,
) {
  require has_reached(style, wishes, tune, progress) and tune.size < wishes.note_count
  require style.moves[progress.state].has(move) and fits(wishes, tune.size, move.note.pitch)
  claim has_reached(style, wishes, tune + [move.note], progress.after(wishes, move))

  (before, after) = (style.echoes[progress.state], style.echoes[move.to])
  echo.finds_the_echo(style.lessons, before + [move.note])
  echo_is_enough(style.lessons, tune, before, move.note, after)
  echoes_decide(style.lessons, style.limit, tune, before, move.note, after)
}

pub proof fn fitting_honors_the_pins(wishes: Wishes, tune: [Note]) {
  require tune.size == wishes.note_count
  claim honors(wishes.pins, tune) == (all_fit(wishes, tune) and has_peak(wishes, tune))
}

pub proof fn next_note_has_a_move(style: Style, tune: [Note], at: Size, state: Size) {
  require at < tune.size and 2 <= tune.size <= rules.most_notes
  require rules.has_taught_pairs(style.lessons, tune)
  require rules.quotes_at_most(style.lessons, style.limit, rules.melody_of(tune))
  require is_in_style(style.lessons, style.limit, tune[..at])
  require state < style.echoes.size and is_echo(style.lessons, tune[..at], style.echoes[state])
  claim any move in style.moves[state] { move.note == tune[at] }

  (lessons, so_far, note, before) = (style.lessons, tune[..at], tune[at], style.echoes[state])
  after = echo_of(lessons, before + [note])
  echo.finds_the_echo(lessons, before + [note])
  echo_is_enough(lessons, so_far, before, note, after)
  echoes_decide(lessons, style.limit, so_far, before, note, after)

  // The note is in a lesson, because it's half of a pair that is.
  pair = max(at - 1, 0)
  echo.part_is_copied(lessons, tune[pair..pair + 2], at - pair, at - pair + 1)
  prove is_in_style(lessons, style.limit, tune[..at + 1])
}
