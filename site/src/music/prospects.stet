// Finds out whether any tune qualifies, without counting them. It follows every unfinished tune at
// once, a note at a time, and is about as quick in any time as in Free time.
import ./counting { ways_through, ways_to_finish }
import ./lags { Lag, LagSets, Lags, most_lag_per_note, no_lags }
import ./meter { clock_is_enough }
import ./notes { Eighths, all_durations, all_pitches }
import ./progress { Progress, beginning, fits }
import ./rules { Wishes, some_tune_qualifies }
import ./style { Move, Style }

// A state, either before the high point or after it, is a spot. A frontier has the lags with which
// the tunes so far have reached each spot.
fn spot_of(state: Size, has_peaked: Bool) -> Int { 2 * state + Int(has_peaked) }

spec fn progress_at(wishes: Wishes, written: Size, spot: Size, lag: Lag) -> Progress {
  clock = (written + lag) % wishes.meter.cycle()
  Progress { written, clock, state: spot / 2, has_peaked: spot % 2 == 1 }
}

// Whether a tune that has reached this spot with one of these lags can be finished.
spec fn leads_on(style: Style, wishes: Wishes, written: Size, spot: Size, reached: Lags) -> Bool {
  any lag: Lag {
    lag <= written * most_lag_per_note
      and reached.has(lag)
      and ways_to_finish(style, wishes, progress_at(wishes, written, spot, lag)) > 0
  }
}

spec fn leads_on_by(
  style: Style,
  wishes: Wishes,
  written: Size,
  spot: Size,
  reached: Lags,
  move: Move,
) -> Bool {
  any lag: Lag {
    lag <= written * most_lag_per_note
      and reached.has(lag)
      and ways_through(style, wishes, progress_at(wishes, written, spot, lag), move) > 0
  }
}

spec fn can_finish(style: Style, wishes: Wishes, written: Size, frontier: LagSets) -> Bool {
  any spot in 0..frontier.size() { leads_on(style, wishes, written, spot, frontier.get(spot)) }
}

spec fn has_possible_lags(frontier: LagSets, written: Size) -> Bool {
  every spot in 0..frontier.size() {
    every lag: Lag {
      if frontier.get(spot).has(lag) { lag <= written * most_lag_per_note }
    }
  }
}

pub fn has_a_tune(style: Style, wishes: Wishes) -> Bool {
  require style.limit == wishes.quote_limit
  claim result == some_tune_qualifies(style.known, wishes)
  claim never panics
  claim terminates

  var frontier = LagSets(2 * style.moves.size), first_lags = no_lags
  first_lags.add(0)
  frontier.add(spot_of(0, beginning(wishes).has_peaked), first_lags)
  proof counting.count_is_exact(style, wishes, [])
  for written in 0..wishes.note_count {
    invariant can_finish(style, wishes, written, frontier)
      == some_tune_qualifies(style.known, wishes)

    frontier = advance(frontier, style, wishes, written)
  }

  has_finished(frontier, style, wishes)
}

fn has_finished(frontier: LagSets, style: Style, wishes: Wishes) -> Bool {
  proved require frontier.size() == 2 * style.moves.size
  proved require has_possible_lags(frontier, wishes.note_count)
  claim result == can_finish(style, wishes, wishes.note_count, frontier)

  for state in 0..style.moves.size {
    if not frontier.get(spot_of(state, has_peaked: true)).is_empty() { return true }
  }

  false
}

// Every key of every pin asks for a tune, so this loop is where the page spends its time.
fn advance(frontier: LagSets, style: Style, wishes: Wishes, written: Size) -> LagSets {
  proved require written < wishes.note_count and frontier.size() == 2 * style.moves.size
  claim result.size() == frontier.size() and has_possible_lags(result, written + 1)
  claim can_finish(style, wishes, written + 1, result)
    == can_finish(style, wishes, written, frontier)
  claim never panics

  fitting = all_pitches.map(pitch => fits(wishes, written, pitch))
  in_time = all_durations.map(eighths => lags_in_time(wishes, written, eighths))
  var next = LagSets(frontier.size())
  for spot in 0..frontier.size() {
    invariant can_finish(style, wishes, written + 1, next) == any earlier in 0..spot {
      leads_on(style, wishes, written, earlier, frontier.get(earlier))
    }

    reached = frontier.get(spot)
    if reached.is_empty() { continue }
    spec could_finish = can_finish(style, wishes, written + 1, next)
    proof some_move_leads_on(style, wishes, written, spot, reached)
    moves = style.moves[spot / 2]
    for tried, move in moves {
      invariant next.size() == frontier.size() and has_possible_lags(next, written + 1)
      invariant can_finish(style, wishes, written + 1, next)
        == (could_finish or any earlier in moves[..tried] {
          leads_on_by(style, wishes, written, spot, reached, earlier)
        })

      if not fitting[move.note.pitch] { continue }
      step = move.note.eighths - 1
      has_peaked = spot % 2 == 1 or wishes.pins.high_point == move.note.pitch
      onward = reached.grown(in_time[step], step)
      proof lags_follow_the_move(style, wishes, written, spot, reached, move, onward)
      spec before = next
      next.add(spot_of(move.to, has_peaked), onward)
      proof adding_lags(
        style,
        wishes,
        written + 1,
        before,
        next,
        spot_of(move.to, has_peaked),
        onward,
      )
    }
  }

  next
}

// The lags with which a note of this length may come next.
fn lags_in_time(wishes: Wishes, written: Size, eighths: Eighths) -> Lags {
  proved require written < wishes.note_count
  claim every lag: Lag { result.has(lag) == may_begin(wishes, written, lag, eighths) }

  is_last = written == wishes.note_count - 1
  var found = no_lags
  for lag in 0..=written * most_lag_per_note {
    if wishes.meter.allows(written + lag, eighths, is_last) { found.add(lag) }
  }

  found
}

spec fn may_begin(wishes: Wishes, written: Size, lag: Int, eighths: Eighths) -> Bool {
  written < wishes.note_count
    and 0 <= lag <= written * most_lag_per_note
    and wishes.meter.allows(written + lag, eighths, written == wishes.note_count - 1)
}

proof fn some_move_leads_on(
  style: Style,
  wishes: Wishes,
  written: Size,
  spot: Size,
  reached: Lags,
) {
  require written < wishes.note_count and spot < 2 * style.moves.size
  claim leads_on(style, wishes, written, spot, reached) == any move in style.moves[spot / 2] {
    leads_on_by(style, wishes, written, spot, reached, move)
  }
}

// Growing the lags by a note's length is the same as winding each one's clock on.
proof fn lags_follow_the_move(
  style: Style,
  wishes: Wishes,
  written: Size,
  spot: Size,
  reached: Lags,
  move: Move,
  onward: Lags,
) {
  require written < wishes.note_count
    and move.to < style.moves.size
    and fits(wishes, written, move.note.pitch)

  spec step = move.note.eighths - 1

  require every lag: Lag {
    onward.has(lag)
      == (reached.has(lag - step) and may_begin(wishes, written, lag - step, move.note.eighths))
  }

  spec to = spot_of(move.to, spot % 2 == 1 or wishes.pins.high_point == move.note.pitch)
  claim leads_on(style, wishes, written + 1, to, onward)
    == leads_on_by(style, wishes, written, spot, reached, move)

  prove every lag in 0..=written * most_lag_per_note {
    (reached.has(lag)
        and ways_through(style, wishes, progress_at(wishes, written, spot, lag), move) > 0)
      == (onward.has(lag + step)
        and ways_to_finish(style, wishes, progress_at(wishes, written + 1, to, lag + step)) > 0)
  } by {
    clock_is_enough(
      wishes.meter,
      written + lag,
      move.note.eighths,
      written == wishes.note_count - 1,
    )
  }
}

proof fn adding_lags(
  style: Style,
  wishes: Wishes,
  written: Size,
  before: LagSets,
  after: LagSets,
  spot: Size,
  added: Lags,
) {
  require spot < before.size() == after.size()
  require every other in 0..after.size() { other == spot or after.get(other) == before.get(other) }
  require every lag: Lag {
    after.get(spot).has(lag) == (before.get(spot).has(lag) or added.has(lag))
  }

  claim can_finish(style, wishes, written, after)
    == (can_finish(style, wishes, written, before) or leads_on(style, wishes, written, spot, added))
}
