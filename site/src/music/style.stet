// What the bell has learned: a graph with a state for each echo, and a move for each note that may
// follow it. The walks from the first state are just the tunes that are in style.
import ./echo { echo_after, echo_of, is_allowed }
import ./notes { Note, Tune }
import ./quotes
import ./rules { QuoteLimit, is_copied }
import ./setup { fit_in_the_bell, longest_jingle, most_jingles }

// `times_heard` counts the places where the lessons play this note after the one before it.
pub data Move { note: Note, to: Size, times_heard: Times }

pub type Times = Int where 0 <= it <= most_jingles * longest_jingle

pub type Style {
  pub readonly lessons: List<Tune>,
  pub readonly limit: QuoteLimit,
  pub readonly echoes: List<Tune>,
  pub readonly moves: List<List<Move>>,
}
  claim fit_in_the_bell(@lessons)
  claim @moves.size == @echoes.size and @echoes.size > 0 and @echoes[0].is_empty()
  claim every state in 0..@moves.size {
    are_the_moves(@lessons, @limit, @echoes, @echoes[state], @moves[state])
  }

// Each move is allowed and leads to the right echo, and each note that's allowed has one move.
pub spec fn are_the_moves(
  lessons: [Tune],
  limit: QuoteLimit,
  echoes: [Tune],
  from: Tune,
  moves: [Move],
) -> Bool {
  (every move in moves {
    move.to < echoes.size
      and echoes[move.to] == echo_of(lessons, from + [move.note])
      and is_allowed(limit, from.size, echoes[move.to].size)
  })
    and moves.all_distinct(move => move.note)
    and every note: Note { is_offered(lessons, limit, from, moves, note) }
}

spec fn is_offered(
  lessons: [Tune],
  limit: QuoteLimit,
  from: Tune,
  moves: [Move],
  note: Note,
) -> Bool {
  if is_allowed(limit, from.size, echo_of(lessons, from + [note]).size) {
    any move in moves { move.note == note }
  }
}

pub fn Style.learn(lessons: [Tune], limit: QuoteLimit) -> Style {
  require fit_in_the_bell(lessons)
  claim result.lessons == lessons and result.limit == limit
  claim never panics
  claim terminates

  var echoes: List<Tune> = [[]]
  var moves = List<List<Move>>()
  while moves.size < echoes.size {
    // This ends because no echo is listed twice, and the lessons have only so many runs.
    invariant are_different_runs(lessons, echoes)
    decreases max(most_echoes - moves.size, 0)

    proof echoes_run_out(lessons, echoes)
    from = copy echoes[moves.size]
    moves.push(explore(lessons, limit, edit echoes, from))
  }

  Style { lessons, limit, echoes, moves }
}

spec fn are_different_runs(lessons: [Tune], echoes: [Tune]) -> Bool {
  echoes.all_distinct(run => run)
    and every run in echoes { run.is_empty() or is_copied(lessons, run) }
}

// An echo is known by its lesson, and by its start and its size, which each have this many values.
const places = longest_jingle + 1
const most_echoes = most_jingles * places * places

spec fn echo_number(lessons: [Tune], run: [Note]) -> Int {
  if run.is_empty() { return 0 }
  source = quotes.find_source(lessons, run) else return 0
  (source.lesson * places + source.start) * places + run.size
}

proof fn echoes_run_out(lessons: [Tune], echoes: [Tune]) {
  require fit_in_the_bell(lessons) and are_different_runs(lessons, echoes)
  claim echoes.size <= most_echoes

  pigeonhole_in_range(echoes, run => echo_number(lessons, run), 0, most_echoes)
}

// Finds the moves from one echo, and adds any new echoes that they lead to.
fn explore(lessons: [Tune], limit: QuoteLimit, edit echoes: List<Tune>, from: Tune) -> List<Move> {
  proved require fit_in_the_bell(lessons)
  claim are_the_moves(lessons, limit, echoes, from, result)
  claim echoes.starts_with(old echoes)
  claim if are_different_runs(lessons, old echoes) { are_different_runs(lessons, echoes) }

  var moves = List<Move>()
  candidates = every_note()
  for tried, note in candidates {
    invariant every move in moves { candidates[..tried].has(move.note) }
    invariant every earlier in candidates[..tried] {
      is_offered(lessons, limit, from, moves, earlier)
    }

    next = echo_after(lessons, from, note)
    if is_allowed(limit, from.size, next.size) {
      to = state_for(edit echoes, next)
      moves.push(Move { note, to, times_heard: times_heard(lessons, from.last(), note) })
    }
  }

  moves
}

fn state_for(edit echoes: List<Tune>, wanted: Tune) -> Size {
  claim echoes.get(result) == wanted and echoes.starts_with(old echoes)

  if echoes.find(wanted) is some(state) { return state }
  echoes.push(wanted)
  echoes.size - 1
}

fn every_note() -> List<Note> {
  claim every note: Note { result.has(note) }
  claim result.all_distinct(note => note)

  List.filled_by(notes.pitch_count * 4, at => Note { pitch: at / 4, eighths: at % 4 + 1 })
}

// With no note before it, this counts the lessons that open with the note.
fn times_heard(lessons: [Tune], before: Note?, note: Note) -> Times {
  proved require fit_in_the_bell(lessons)
  claim never panics

  var times = 0
  for done, lesson in lessons {
    invariant 0 <= times <= done * longest_jingle

    for at, heard in lesson {
      invariant 0 <= times <= done * longest_jingle + at

      if heard == note and lesson.get(at - 1) == before { times += 1 }
    }
  }

  times
}
