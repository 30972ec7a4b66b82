// Writes a new tune.
import random { Rng }
import ./counting { are_different_and_qualify, count_starting, no_tune_is_missed, ways_to_finish }
import ./draft { Draft }
import ./endings { Endings }
import ./notes { Note, Tune, beat, longest_note }
import ./progress { Progress, beginning, has_reached, move_breaks_no_rule }
import ./rules { Wishes, is_new_if_possible, qualifies }
import ./style { Move, Style }

// The bell writes this many tunes, which all qualify, and keeps the least awkward.
const draft_count = 8

// A note that opens no lesson can still open a tune, with a weight of 1.
const weight_per_hearing = 5

// `heard` has the tunes that were rung before, oldest first. The result is none of those while
// another qualifies, and otherwise is the one that was heard longest ago.
pub fn compose(style: Style, wishes: Wishes, heard: [Tune], seed: Int) -> Tune? {
  require style.limit == wishes.quote_limit
  claim if result is some(tune) { qualifies(style.known, wishes, tune) }
  claim if result is none {
    every tune: Tune { not qualifies(style.known, wishes, tune) }
  }

  claim if result is some(tune) { is_new_if_possible(style.known, wishes, heard, tune) }
  claim never panics
  claim terminates

  ways = Endings(style, wishes)
  tune_count = ways.from(style, wishes, beginning(wishes))
  if tune_count == 0 {
    prove every tune: Tune { not qualifies(style.known, wishes, tune) } by {
      if qualifies(style.known, wishes, tune) {
        no_tune_is_missed(style, wishes, [tune], [], beginning(wishes))
      }
    }

    return none
  }

  avoided = tunes_to_avoid(style, wishes, tune_count, heard)
  var rng = random.new(seed)
  var best = write_draft(style, wishes, ways, avoided, edit rng)
  for _ in 1..draft_count {
    rival = write_draft(style, wishes, ways, avoided, edit rng)
    if awkwardness(rival) < awkwardness(best) { best = rival }
  }

  // An old tune is left open only when the avoided ones and it make up the whole count.
  proof if heard.has(best) { counting.count_is_exact(style, wishes, avoided + [best]) }
  best
}

fn write_draft(
  style: Style,
  wishes: Wishes,
  ways: Endings,
  avoided: [Tune],
  edit rng: Rng,
) -> Tune {
  proved require style.limit == wishes.quote_limit and ways.are_for(style, wishes)
  proved require avoided.size < ways_to_finish(style, wishes, beginning(wishes))
  claim qualifies(style.known, wishes, result) and not avoided.has(result)
  claim never panics
  claim terminates

  var draft = Draft(avoided), at = beginning(wishes)
  while draft.notes.size < wishes.note_count {
    invariant has_reached(style, wishes, draft.notes, at) and draft.avoided == avoided

    // Some way to finish is always left that isn't an avoided tune.
    invariant count_starting(avoided, draft.notes) < ways_to_finish(style, wishes, at)

    proof counting.some_move_is_open(style, wishes, avoided, draft.notes, at)
    chosen = choose(open_moves(style, wishes, ways, draft, at), edit rng)
    proof move_breaks_no_rule(style, wishes, draft.notes, at, chosen)
    draft.add(chosen.note)
    at = at.after(wishes, chosen)
  }

  draft.notes
}

// The moves that lead to some tune that isn't avoided.
fn open_moves(
  style: Style,
  wishes: Wishes,
  ways: Endings,
  draft: Draft,
  at: Progress,
) -> List<Move> {
  proved require ways.are_for(style, wishes) and at.state < style.moves.size
  proved require draft.notes.size == at.written < wishes.note_count
    and at.clock <= at.written * longest_note
  claim every move: Move {
    result.has(move)
      == (style.moves[at.state].has(move)
        and count_starting(draft.avoided, draft.notes + [move.note])
          < counting.ways_through(style, wishes, at, move))
  }

  claim never panics

  style.moves[at.state].filter(
    move => draft.is_open_to(move.note, ways.through(style, wishes, at, move))
  )
}

// A move is as likely as the lessons make it.
fn choose(moves: [Move], edit rng: Rng) -> Move {
  proved require not moves.is_empty()
  claim moves.has(result)
  claim never panics

  var ticket = rng.below(moves.sum(weight))
  for passed, move in moves {
    invariant 0 <= ticket < moves.sum(weight) - moves[..passed].sum(weight)

    if ticket < weight(move) { return move }
    ticket -= weight(move)
  }

  panic("some move holds the ticket")
}

fn weight(move: Move) -> Int { max(move.times_heard * weight_per_hearing, 1) }

// The latest tunes that still qualify, each once, and never so many that none is left to play.
fn tunes_to_avoid(style: Style, wishes: Wishes, tune_count: Int, heard: [Tune]) -> List<Tune> {
  proved require style.limit == wishes.quote_limit and tune_count > 0
  claim are_different_and_qualify(style.known, wishes, result) and result.size < tune_count
  claim every tune in result { heard.has(tune) }
  claim result.size == tune_count - 1 or every tune in heard {
    if qualifies(style.known, wishes, tune) { result.has(tune) }
  }

  var avoided = List<Tune>(), seen = Set<Tune>()
  for tune in reverse heard {
    if avoided.size == tune_count - 1 { break }
    if could_write(style, wishes, tune) and not seen.has(tune) {
      seen.add(tune)
      avoided.push(tune)
    }
  }

  avoided
}

pub fn could_write(style: Style, wishes: Wishes, tune: [Note]) -> Bool {
  proved require style.limit == wishes.quote_limit
  claim result == qualifies(style.known, wishes, tune)
  claim never panics

  if tune.size != wishes.note_count { return false }

  // The pins are stated of a whole tune, but the walk checks them a note at a time.
  proof progress.fitting_honors_the_pins(wishes, tune)
  var at = beginning(wishes)
  for written, note in tune {
    invariant has_reached(style, wishes, tune[..written], at)

    proof if qualifies(style.known, wishes, tune) {
      progress.next_note_has_a_move(style, tune, written, at.state)
      progress.next_note_is_in_time(wishes.meter, tune, written)
    }

    move = style.moves[at.state].first_where(it => it.note == note) else return false
    if not at.admits(wishes, note) { return false }
    proof move_breaks_no_rule(style, wishes, tune[..written], at, move)
    at = at.after(wishes, move)
  }

  at.has_peaked
}

// A tune limps if its long notes fall between beats, dithers if it plays the same pair again, and
// sounds cut off if its last note is short.
fn awkwardness(tune: [Note]) -> Int {
  require 1 <= tune.size <= rules.most_notes
  claim never panics

  var elapsed = 0, limps = 0, pairs = Set<(Note, Note)>()
  for at, note in tune {
    if note.eighths >= beat and elapsed % beat != 0 { limps += 1 }
    if at > 0 { pairs.add((tune[at - 1], note)) }
    elapsed += note.eighths
  }

  dithers = tune.size - 1 - pairs.size
  limps + dithers + 2 * (longest_note - tune[tune.size - 1].eighths)
}
