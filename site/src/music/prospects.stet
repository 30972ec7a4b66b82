// Finds out whether any tune qualifies, without counting them. It follows every unfinished tune at
// once, a note at a time, and is about as quick in any time as in Free time.
import ./lags { LagSets, Lags, most_lag_per_note, no_lags }
import ./notes { Eighths, all_durations, all_pitches }
import ./progress { beginning, fits }
import ./rules { Wishes, some_tune_qualifies }
import ./style { Style }

// A state, either before the high point or after it, is a spot. A frontier has the lags with which
// the tunes so far have reached each spot.
fn spot_of(state: Size, has_peaked: Bool) -> Int { 2 * state + Int(has_peaked) }

pub fn has_a_tune(style: Style, wishes: Wishes) -> Bool {
  require style.limit == wishes.quote_limit
  claim result == some_tune_qualifies(style.known, wishes)
  claim never panics
  claim terminates

  var frontier = LagSets(2 * style.moves.size), on_time = no_lags
  on_time.add(0)
  frontier.add(spot_of(0, beginning(wishes).has_peaked), on_time)
  for written in 0..wishes.note_count { frontier = advance(frontier, style, wishes, written) }
  for state in 0..style.moves.size {
    if not frontier.get(spot_of(state, has_peaked: true)).is_empty() { return true }
  }

  false
}

// Every key of every pin asks for a tune, so this loop is where the page spends its time.
fn advance(frontier: LagSets, style: Style, wishes: Wishes, written: Size) -> LagSets {
  fitting = all_pitches.map(pitch => fits(wishes, written, pitch))
  in_time = all_durations.map(eighths => lags_in_time(wishes, written, eighths))
  var next = LagSets(frontier.size())
  for spot in 0..frontier.size() {
    reached = frontier.get(spot)
    if reached.is_empty() { continue }
    for move in style.moves[spot / 2] {
      if not fitting[move.note.pitch] { continue }
      step = move.note.eighths - 1
      has_peaked = spot % 2 == 1 or wishes.pins.high_point == move.note.pitch
      next.add(spot_of(move.to, has_peaked), reached.grown(in_time[step], step))
    }
  }

  next
}

// The lags with which a note of this length may come next.
fn lags_in_time(wishes: Wishes, written: Size, eighths: Eighths) -> Lags {
  is_last = written == wishes.note_count - 1
  var found = no_lags
  for lag in 0..=written * most_lag_per_note {
    if wishes.meter.allows(written + lag, eighths, is_last) { found.add(lag) }
  }

  found
}
