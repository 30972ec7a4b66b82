// Writes a new tune.
import random { Rng }
import ./counting { no_tune_is_missed, ways_to_finish }
import ./endings { Endings }
import ./notes { Note, Tune }
import ./progress { Progress, beginning, has_reached, move_breaks_no_rule }
import ./rules { Wishes, qualifies }
import ./style { Move, Style }

// The bell writes this many tunes, which all qualify, and keeps the least awkward.
const draft_count = 8

// A note that opens no lesson can still open a tune, though not so often as one that does.
const least_weight = 0.2

// `heard` has the tunes that were rung before, oldest first. The result is none of those while
// another qualifies, and otherwise is the one that was heard longest ago.
pub fn compose(style: Style, wishes: Wishes, heard: [Tune], seed: Int) -> Tune? {
  require style.limit == wishes.quote_limit
  claim if result is some(tune) { qualifies(style.lessons, wishes, tune) }
  claim if result is none {
    every tune: Tune { not qualifies(style.lessons, wishes, tune) }
  }

  ways = Endings(style, wishes)
  if ways.from(beginning(wishes)) == 0 {
    prove every tune: Tune { not qualifies(style.lessons, wishes, tune) } by {
      if qualifies(style.lessons, wishes, tune) {
        no_tune_is_missed(style, wishes, [tune], [], beginning(wishes))
      }
    }

    return none
  }

  avoided = tunes_to_avoid(style, wishes, ways, heard)
  var rng = random.new(seed)
  var best = draft(style, wishes, ways, avoided, edit rng)
  for _ in 1..draft_count {
    rival = draft(style, wishes, ways, avoided, edit rng)
    if awkwardness(rival) < awkwardness(best) { best = rival }
  }

  best
}

fn draft(style: Style, wishes: Wishes, ways: Endings, avoided: [Tune], edit rng: Rng) -> Tune {
  proved require style.limit == wishes.quote_limit and ways.are_for(style, wishes)
  proved require ways_to_finish(style, wishes, beginning(wishes)) > 0
  claim qualifies(style.lessons, wishes, result)

  var tune = List<Note>(), at = beginning(wishes)
  while tune.size < wishes.note_count {
    invariant has_reached(style, wishes, tune, at) and ways_to_finish(style, wishes, at) > 0

    open = style.moves[at.state].filter(move => ways.through(wishes, at, move) > 0)
    weights = open.map(move => weight(tune, move, ways.through(wishes, at, move), avoided))
    chosen = open[rng.weighted(weights) else panic("some ending hasn't been heard")]
    proof move_breaks_no_rule(style, wishes, tune, at, chosen)
    tune.push(chosen.note)
    at = at.after(wishes, chosen)
  }

  tune
}

// A move is as likely as the lessons make it, unless every tune that it leads to is avoided.
fn weight(so_far: [Note], move: Move, ending_count: Int, avoided: [Tune]) -> F64 {
  opening = so_far + [move.note]
  if avoided.count(tune => tune.starts_with(opening)) == ending_count { return 0.0 }
  max(F64(move.times_heard), least_weight)
}

// The latest tunes that still qualify, each once, and never so many that none is left to play.
fn tunes_to_avoid(style: Style, wishes: Wishes, ways: Endings, heard: [Tune]) -> List<Tune> {
  var avoided = List<Tune>()
  for tune in reverse heard {
    if avoided.size == ways.from(beginning(wishes)) - 1 { break }
    if could_write(style, wishes, ways, tune) and not avoided.has(tune) { avoided.push(tune) }
  }

  avoided
}

fn could_write(style: Style, wishes: Wishes, ways: Endings, tune: [Note]) -> Bool {
  if tune.size != wishes.note_count { return false }
  var at = beginning(wishes)
  for note in tune {
    move = style.moves[at.state].first_where(it => it.note == note) else return false
    if ways.through(wishes, at, move) == 0 { return false }
    at = at.after(wishes, move)
  }

  true
}

// A tune limps if its long notes fall between beats, dithers if it plays the same pair again, and
// sounds cut off if its last note is short.
fn awkwardness(tune: [Note]) -> Int {
  var elapsed = 0, limps = 0, pairs = Set<(Note, Note)>()
  for at, note in tune {
    if note.eighths > 1 and elapsed % 2 == 1 { limps += 1 }
    if at > 0 { pairs.add((tune[at - 1], note)) }
    elapsed += note.eighths
  }

  dithers = tune.size - 1 - pairs.size
  limps + dithers + 2 * (4 - tune[tune.size - 1].eighths)
}
