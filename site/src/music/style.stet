// What the bell has learned: a graph with a state for each echo, and a move for each note that may
// follow it. The walks from the first state are just the tunes that are in style.
import ./echo { echo_after, echo_of, is_allowed }
import ./notes { Note, Tune }
import ./rules { QuoteLimit }

// `times_heard` counts the places where the lessons play this note after the one before it.
pub data Move { note: Note, to: Size, times_heard: Int }

pub type Style {
  pub readonly lessons: List<Tune>,
  pub readonly limit: QuoteLimit,
  pub readonly echoes: List<Tune>,
  pub readonly moves: List<List<Move>>,
}
  claim @moves.size == @echoes.size and @echoes.size > 0 and @echoes[0].is_empty()
  claim every state in 0..@moves.size {
    are_the_moves(@lessons, @limit, @echoes, @echoes[state], @moves[state])
  }

// Each move is allowed and leads to the right echo, and each note that's allowed has one move.
pub spec fn are_the_moves(
  lessons: [Tune],
  limit: QuoteLimit,
  echoes: [Tune],
  from: Tune,
  moves: [Move],
) -> Bool {
  (every move in moves {
    move.to < echoes.size
      and echoes[move.to] == echo_of(lessons, from + [move.note])
      and is_allowed(limit, from.size, echoes[move.to].size)
  })
    and moves.all_distinct(move => move.note)
    and every note: Note { is_offered(lessons, limit, from, moves, note) }
}

spec fn is_offered(
  lessons: [Tune],
  limit: QuoteLimit,
  from: Tune,
  moves: [Move],
  note: Note,
) -> Bool {
  if is_allowed(limit, from.size, echo_of(lessons, from + [note]).size) {
    any move in moves { move.note == note }
  }
}

pub fn Style.learn(lessons: [Tune], limit: QuoteLimit) -> Style {
  claim result.lessons == lessons and result.limit == limit

  var echoes: List<Tune> = [[]]
  var moves = List<List<Move>>()
  while moves.size < echoes.size {
    from = copy echoes[moves.size]
    moves.push(explore(lessons, limit, edit echoes, from))
  }

  Style { lessons, limit, echoes, moves }
}

// Finds the moves from one echo, and adds any new echoes that they lead to.
fn explore(lessons: [Tune], limit: QuoteLimit, edit echoes: List<Tune>, from: Tune) -> List<Move> {
  claim are_the_moves(lessons, limit, echoes, from, result)
  claim echoes.starts_with(old echoes)

  var moves = List<Move>()
  candidates = every_note()
  for tried, note in candidates {
    invariant moves.all_distinct(move => move.note)
    invariant every move in moves { candidates[..tried].has(move.note) }
    invariant every earlier in candidates[..tried] {
      is_offered(lessons, limit, from, moves, earlier)
    }

    next = echo_after(lessons, from, note)
    if is_allowed(limit, from.size, next.size) {
      to = state_for(edit echoes, next)
      moves.push(Move { note, to, times_heard: times_heard(lessons, from.last(), note) })
    }
  }

  moves
}

fn state_for(edit echoes: List<Tune>, wanted: Tune) -> Size {
  claim echoes.get(result) == wanted and echoes.starts_with(old echoes)

  if echoes.find(wanted) is some(state) { return state }
  echoes.push(wanted)
  echoes.size - 1
}

fn every_note() -> List<Note> {
  claim every note: Note { result.has(note) }
  claim result.all_distinct(note => note)

  List.filled_by(notes.pitch_count * 4, at => Note { pitch: at / 4, eighths: at % 4 + 1 })
}

// With no note before it, this counts the lessons that open with the note.
fn times_heard(lessons: [Tune], before: Note?, note: Note) -> Int {
  var times = 0
  for lesson in lessons {
    for at, heard in lesson {
      if heard == note and lesson.get(at - 1) == before { times += 1 }
    }
  }

  times
}
