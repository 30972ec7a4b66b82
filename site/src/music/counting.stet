// What the numbers in the table of endings mean. Nothing here runs.
import ./notes { Note, Tune }
import ./progress { Progress, beginning, has_reached }
import ./rules { Repertoire, Wishes, has_every_tune, qualifies }
import ./style { Move, Style }

pub spec fn ways_to_finish(style: Style, wishes: Wishes, from: Progress) -> Int {
  decreases (max(wishes.note_count - from.written, 0), 1, 0)
  claim result >= 0

  if from.written >= wishes.note_count { return Int(from.has_peaked) }
  if from.state >= style.moves.size { return 0 }
  ways_among(style, wishes, from, style.moves[from.state])
}

// This is a sum, which is written out because a recursion can't go through a closure.
spec fn ways_among(style: Style, wishes: Wishes, from: Progress, moves: [Move]) -> Int {
  require from.written < wishes.note_count
  decreases (max(wishes.note_count - from.written, 0), 0, moves.size)
  claim result >= 0

  move = moves.last() else return 0
  others = ways_among(style, wishes, from, moves[..moves.size - 1])
  if not from.admits(wishes, move.note) { return others }
  others + ways_to_finish(style, wishes, from.after(wishes, move))
}

pub spec fn ways_through(style: Style, wishes: Wishes, from: Progress, move: Move) -> Int {
  if from.written < wishes.note_count and from.admits(wishes, move.note) {
    ways_to_finish(style, wishes, from.after(wishes, move))
  } else {
    0
  }
}

pub proof fn ways_add_up(style: Style, wishes: Wishes, from: Progress) {
  require from.written < wishes.note_count and from.state < style.moves.size
  claim ways_to_finish(style, wishes, from)
    == style.moves[from.state].sum(move => ways_through(style, wishes, from, move))
}

pub spec fn opens_with(tune: [Note], opening: [Note]) -> Bool {
  opening.size <= tune.size and tune[..opening.size] == opening
}

pub spec fn count_starting(tunes: [Tune], opening: [Note]) -> Int {
  tunes.count(tune => opens_with(tune, opening))
}

// A tune goes on by at most one of the moves, so sorting tunes by their moves counts none twice.
pub proof fn moves_divide_tunes(tunes: [Tune], opening: [Note], moves: [Move]) {
  require moves.all_distinct(move => move.note)

  spec sorted = moves.sum(move => count_starting(tunes, opening + [move.note]))
  claim sorted <= count_starting(tunes, opening)
  claim if every tune in tunes {
    if opens_with(tune, opening) {
      any move in moves { opens_with(tune, opening + [move.note]) }
    }
  } {
    sorted == count_starting(tunes, opening)
  }

  if tunes.last() is some(last) {
    others = tunes[..tunes.size - 1]
    moves_divide_tunes(others, opening, moves)
    one_more_tune(others, last, opening, moves)
  }
}

proof fn one_more_tune(tunes: [Tune], tune: Tune, opening: [Note], moves: [Move]) {
  require moves.all_distinct(move => move.note)
  claim moves.sum(move => count_starting(tunes + [tune], opening + [move.note]))
    == moves.sum(move => count_starting(tunes, opening + [move.note]))
      + Int(any move in moves { opens_with(tune, opening + [move.note]) })

  if moves.size > 0 { one_more_tune(tunes, tune, opening, moves[..moves.size - 1]) }
}

pub spec fn are_different_and_qualify(known: Repertoire, wishes: Wishes, tunes: [Tune]) -> Bool {
  tunes.all_distinct(tune => tune) and every tune in tunes { qualifies(known, wishes, tune) }
}

// Each tune that qualifies is one of the ways to finish, from any point along it.
pub proof fn no_tune_is_missed(
  style: Style,
  wishes: Wishes,
  tunes: [Tune],
  so_far: [Note],
  at: Progress,
) {
  require are_different_and_qualify(style.known, wishes, tunes)
  require has_reached(style, wishes, so_far, at)
  decreases wishes.note_count - at.written
  claim count_starting(tunes, so_far) <= ways_to_finish(style, wishes, at)

  if at.written == wishes.note_count {
    whole_tune_is_there_once(tunes, so_far)
    return
  }

  // Each tune goes on by some move, and no move has more tunes than ways.
  moves = style.moves[at.state]
  prove every tune in tunes {
    if opens_with(tune, so_far) {
      at.admits(wishes, tune[at.written])
        and any move in moves { opens_with(tune, so_far + [move.note]) }
    }
  } by {
    progress.next_note_has_a_move(style, tune, at.written, at.state)
    progress.next_note_is_in_time(wishes.meter, tune, at.written)
  }

  moves_divide_tunes(tunes, so_far, moves)

  prove every move in moves {
    count_starting(tunes, so_far + [move.note]) <= ways_through(style, wishes, at, move)
  } by {
    if at.admits(wishes, move.note) {
      progress.move_breaks_no_rule(style, wishes, so_far, at, move)
      no_tune_is_missed(style, wishes, tunes, so_far + [move.note], at.after(wishes, move))
    }
  }
}

proof fn whole_tune_is_there_once(tunes: [Tune], whole: [Note]) {
  require tunes.all_distinct(tune => tune) and every tune in tunes { tune.size == whole.size }
  claim count_starting(tunes, whole) == Int(any tune in tunes { tune == whole })

  if tunes.size > 0 { whole_tune_is_there_once(tunes[..tunes.size - 1], whole) }
}

// If there are more ways to finish than tunes to avoid, then that's still so after some move.
pub proof fn some_move_is_open(
  style: Style,
  wishes: Wishes,
  avoided: [Tune],
  so_far: [Note],
  at: Progress,
) {
  require at.written < wishes.note_count and at.state < style.moves.size
  require count_starting(avoided, so_far) < ways_to_finish(style, wishes, at)
  claim any move in style.moves[at.state] {
    count_starting(avoided, so_far + [move.note]) < ways_through(style, wishes, at, move)
  }

  moves_divide_tunes(avoided, so_far, style.moves[at.state])
}

// A list of the tunes that qualify is complete just when it's as long as the count.
pub proof fn count_is_exact(style: Style, wishes: Wishes, tunes: [Tune]) {
  require style.limit == wishes.quote_limit
    and are_different_and_qualify(style.known, wishes, tunes)

  spec count = ways_to_finish(style, wishes, beginning(wishes))
  claim tunes.size <= count
  claim (tunes.size == count) == has_every_tune(style.known, wishes, tunes)

  no_tune_is_missed(style, wishes, tunes, [], beginning(wishes))
  if tunes.size < count {
    short_list_lacks_a_tune(style, wishes, tunes, [], beginning(wishes))
  } else {
    // One more tune would make a list that's longer than the count.
    prove every tune: Tune {
      not are_different_and_qualify(style.known, wishes, tunes + [tune])
    } by {
      if are_different_and_qualify(style.known, wishes, tunes + [tune]) {
        no_tune_is_missed(style, wishes, tunes + [tune], [], beginning(wishes))
      }
    }
  }
}

proof fn short_list_lacks_a_tune(
  style: Style,
  wishes: Wishes,
  tunes: [Tune],
  so_far: Tune,
  at: Progress,
) {
  require has_reached(style, wishes, so_far, at)
  require count_starting(tunes, so_far) < ways_to_finish(style, wishes, at)
  decreases wishes.note_count - at.written
  claim not has_every_tune(style.known, wishes, tunes)

  if at.written == wishes.note_count { return }

  some_move_is_open(style, wishes, tunes, so_far, at)
  open = style.moves[at.state].first_where(move => {
    count_starting(tunes, so_far + [move.note]) < ways_through(style, wishes, at, move)
  })

  if open is some(move) {
    progress.move_breaks_no_rule(style, wishes, so_far, at, move)
    short_list_lacks_a_tune(style, wishes, tunes, so_far + [move.note], at.after(wishes, move))
  }
}
