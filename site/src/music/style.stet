// What the bell has learned: a graph with a state for each way that a tune can end so far, and a
// move for each note that may follow. The walks from the first state are just the tunes that keep
// the rules about pairs and quotations.
import ./echo { echo_after, echo_of }
import ./notes { Note, Pitch, Tune, longest_note, pitch_count }
import ./rules { QuoteLimit, Repertoire, is_copied, is_quotation, occurs_at }
import ./setup { can_hold, fit_in_the_bell, longest_jingle, most_jingles }

// The last note decides which pairs were taught, and the echo which pitches would quote too much.
pub data State { last: Note?, echo: List<Pitch> }

// `times_heard` counts the places where the lessons play this note after the one before it.
pub data Move { note: Note, to: Size, times_heard: Times }

pub type Times = Int where 0 <= it <= most_jingles * longest_jingle

pub type Style {
  pub readonly known: Repertoire,
  pub readonly limit: QuoteLimit,
  pub readonly states: List<State>,
  pub readonly moves: List<List<Move>>,
}
  claim can_hold(@known)
  claim @moves.size == @states.size and 0 < @states.size <= most_states
  claim @states[0].last is none and @states[0].echo.is_empty()
  claim every state in 0..@moves.size {
    are_the_moves(@known, @limit, @states, @states[state], @moves[state])
  }

// Any note of a lesson may open a tune.
pub spec fn may_follow(lessons: [Tune], last: Note?, note: Note) -> Bool {
  if last is some(before) { is_copied(lessons, [before, note]) } else { is_copied(lessons, [note]) }
}

spec fn is_allowed(known: Repertoire, limit: QuoteLimit, from: State, note: Note) -> Bool {
  may_follow(known.lessons, from.last, note)
    and echo_of(known.jingles, from.echo + [note.pitch]).size <= limit
}

// Each move is allowed and leads to the right state, and each note that's allowed has one move.
pub spec fn are_the_moves(
  known: Repertoire,
  limit: QuoteLimit,
  states: [State],
  from: State,
  moves: [Move],
) -> Bool {
  (every move in moves {
    move.to < states.size
      and states[move.to].last == move.note
      and states[move.to].echo == echo_of(known.jingles, from.echo + [move.note.pitch])
      and is_allowed(known, limit, from, move.note)
  })
    and moves.all_distinct(move => move.note)
    and every note: Note { is_offered(known, limit, from, moves, note) }
}

spec fn is_offered(
  known: Repertoire,
  limit: QuoteLimit,
  from: State,
  moves: [Move],
  note: Note,
) -> Bool {
  if is_allowed(known, limit, from, note) {
    any move in moves { move.note == note }
  }
}

pub fn Style.learn(known: Repertoire, limit: QuoteLimit) -> Style {
  require can_hold(known)
  claim result.known == known and result.limit == limit
  claim never panics
  claim terminates

  var states: List<State> = [State { last: none, echo: [] }]
  var moves = List<List<Move>>()
  while moves.size < states.size {
    // This ends because no state is listed twice, and the jingles have only so many runs.
    invariant are_different_states(known.jingles, states)
    decreases max(most_states - moves.size, 0)

    proof states_run_out(known.jingles, states)
    from = copy states[moves.size]
    moves.push(explore(known, limit, edit states, from))
  }

  Style { known, limit, states, moves }
}

spec fn are_different_states(jingles: [Tune], states: [State]) -> Bool {
  states.all_distinct(state => state)
    and every state in states { state.echo.is_empty() or is_quotation(jingles, state.echo) }
}

// Each pitch comes in every duration up to the longest.
const different_notes = pitch_count * longest_note

// An echo is known by its jingle, and by its start and its size, which each have this many values.
const places = longest_jingle + 1
const last_notes = different_notes + 1
const most_states = most_jingles * places * places * last_notes

spec fn echo_number(jingles: [Tune], run: [Pitch]) -> Int {
  if run.is_empty() { return 0 }
  (jingle, start) = echo.find_quotation(jingles, run) else return 0
  (jingle * places + start) * places + run.size
}

spec fn state_number(jingles: [Tune], state: State) -> Int {
  note_number = if state.last is some(note) { note.pitch * longest_note + note.eighths } else { 0 }
  echo_number(jingles, state.echo) * last_notes + note_number
}

proof fn states_run_out(jingles: [Tune], states: [State]) {
  require fit_in_the_bell(jingles) and are_different_states(jingles, states)
  claim states.size <= most_states

  pigeonhole_in_range(states, state => state_number(jingles, state), 0, most_states)
}

// Finds the moves from one state, and adds any new states that they lead to.
fn explore(
  known: Repertoire,
  limit: QuoteLimit,
  edit states: List<State>,
  from: State,
) -> List<Move> {
  proved require can_hold(known)
  claim are_the_moves(known, limit, states, from, result)
  claim states.starts_with(old states)
  claim if are_different_states(known.jingles, old states) {
    are_different_states(known.jingles, states)
  }

  var moves = List<Move>()
  taught = taught_after(known.lessons, from.last)
  candidates = every_note()
  for tried, note in candidates {
    invariant every earlier in candidates[..tried] {
      is_offered(known, limit, from, moves, earlier)
    }

    if not taught.has(note) { continue }
    next = echo_after(known.jingles, from.echo, note.pitch)
    if next.size <= limit {
      to = find_or_add(edit states, State { last: note, echo: next })
      moves.push(Move { note, to, times_heard: times_heard(known.lessons, from.last, note) })
    }
  }

  moves
}

// The notes that the lessons play after this one, which may be listed more than once.
fn taught_after(lessons: [Tune], last: Note?) -> List<Note> {
  proved require fit_in_the_bell(lessons)
  claim every note: Note { result.has(note) == may_follow(lessons, last, note) }

  var found = List<Note>()
  for lesson in lessons {
    spec before = found
    for at, note in lesson {
      invariant every other: Note {
        found.has(other) == (before.has(other) or plays_after(lesson[..at], last, other))
      }

      if last is none or lesson.get(at - 1) == last { found.push(note) }
    }
  }

  prove every note: Note {
    may_follow(lessons, last, note) == any lesson in lessons { plays_after(lesson, last, note) }
  } by {
    playing_teaches(lessons, last, note)
  }

  found
}

spec fn plays_after(lesson: [Note], last: Note?, note: Note) -> Bool {
  any at in 0..lesson.size {
    lesson[at] == note and (last is none or lesson.get(at - 1) == last)
  }
}

proof fn playing_teaches(lessons: [Tune], last: Note?, note: Note) {
  claim may_follow(lessons, last, note) == any lesson in lessons { plays_after(lesson, last, note) }

  prove every lesson in lessons {
    every at in 0..lesson.size {
      if last is some(before) {
        occurs_at([before, note], lesson, at - 1)
          == (lesson[at] == note and lesson.get(at - 1) == last)
      } else {
        occurs_at([note], lesson, at) == (lesson[at] == note)
      }
    }
  }
}

fn find_or_add(edit states: List<State>, wanted: State) -> Size {
  claim states.get(result) == wanted and states.starts_with(old states)

  if states.find(wanted) is some(state) { return state }
  states.push(wanted)
  states.size - 1
}

fn every_note() -> List<Note> {
  claim every note: Note { result.has(note) }
  claim result.all_distinct(note => note)

  List.filled_by(different_notes, at => Note {
    pitch: at / longest_note,
    eighths: at % longest_note + 1,
  })
}

// With no note before it, this counts the lessons that open with the note.
fn times_heard(lessons: [Tune], before: Note?, note: Note) -> Times {
  proved require fit_in_the_bell(lessons)
  claim never panics

  var times = 0
  for lesson in lessons {
    for at, heard in lesson {
      if heard == note and lesson.get(at - 1) == before { times += 1 }
    }
  }

  times
}
