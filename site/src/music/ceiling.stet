// Why the counts of tunes never overflow, though 48 notes could be strung together in 48^16 ways.
// Each pair of neighbors comes from one of at most 96 places in the lessons, and a tune is at most
// eight pairs end to end, so no count is over 96^8. Nothing here runs.
import ./counting { count_starting, moves_divide_tunes, ways_add_up, ways_through, ways_to_finish }
import ./notes { Note, Tune }
import ./progress { Progress }
import ./rules { Wishes, is_copied }
import ./setup { longest_jingle, most_jingles }
import ./style { Move, Style }

const most_places = most_jingles * longest_jingle

pub proof fn count_fits_in_an_int(style: Style, wishes: Wishes, from: Progress) {
  require from.state < style.moves.size
  claim ways_to_finish(style, wishes, from) <= Int.max_value()

  is_under_the_ceiling(style, wishes, from)
  ceiling_rises(wishes.note_count - from.written, rules.most_notes)
}

spec fn ceiling(notes_left: Int) -> Int {
  decreases max(notes_left, 0)
  claim result >= 1

  if notes_left <= 0 { 1 } else { most_places * ceiling(notes_left - 2) }
}

proof fn ceiling_rises(fewer: Int, more: Int) {
  require fewer <= more
  decreases max(fewer, 0)
  claim ceiling(fewer) <= ceiling(more)

  if fewer > 0 { ceiling_rises(fewer - 2, more - 2) }
}

proof fn is_under_the_ceiling(style: Style, wishes: Wishes, from: Progress) {
  require from.state < style.moves.size
  decreases max(wishes.note_count - from.written, 0)
  claim ways_to_finish(style, wishes, from) <= ceiling(wishes.note_count - from.written)

  if from.written >= wishes.note_count { return }
  (moves, all) = (style.moves[from.state], places(style.known.lessons))
  after_pair = ceiling(wishes.note_count - from.written - 2)

  // A note can begin no more pairs than it has places in the lessons.
  prove every move in moves {
    ways_through(style, wishes, from, move) <= after_pair * count_starting(all, [move.note])
  } by {
    next = from.after(wishes, move)
    has_few_followers(style, from.state, move)
    if next.written < wishes.note_count {
      followers = style.moves[move.to]
      prove every second in followers {
        0 <= ways_through(style, wishes, next, second) <= after_pair
      } by {
        is_under_the_ceiling(style, wishes, next.after(wishes, second))
      }

      ways_add_up(style, wishes, next)
      sum_bounds(followers, second => ways_through(style, wishes, next, second), 0, after_pair)
    }
  }

  // No two moves share a place.
  moves_divide_tunes(all, [], moves)
  prove moves.sum(move => count_starting(all, [move.note])) <= most_places
  sum_le(
    moves,
    move => ways_through(style, wishes, from, move),
    move => after_pair * count_starting(all, [move.note]),
  )
}

proof fn has_few_followers(style: Style, state: Size, move: Move) {
  require state < style.moves.size and style.moves[state].has(move)
  claim max(style.moves[move.to].size, 1)
    <= count_starting(places(style.known.lessons), [move.note])

  (lessons, followers) = (style.known.lessons, style.moves[move.to])
  all = places(lessons)
  if style.states[state].last is some(before) {
    rules.part_is_copied(lessons, [before, move.note], 1, 2)
  }

  copied_run_has_a_place(lessons, [move.note])
  prove every second in followers { count_starting(all, [move.note] + [second.note]) >= 1 } by {
    // The two notes are a pair that was taught, so they begin at some place.
    copied_run_has_a_place(lessons, [move.note] + [second.note])
  }

  moves_divide_tunes(all, [move.note], followers)
}

// Each note of each lesson is a place, which is given as the rest of the lesson from there.
spec fn places(lessons: [Tune]) -> [Tune] {
  claim if every lesson in lessons { lesson.size <= longest_jingle } {
    result.size <= lessons.size * longest_jingle
  }

  last = lessons.last() else return []
  places(lessons[..lessons.size - 1]) + range_list(0, last.size).map(start => last[start..])
}

proof fn copied_run_has_a_place(lessons: [Tune], run: [Note]) {
  require run.size > 0 and is_copied(lessons, run)
  claim count_starting(places(lessons), run) >= 1

  (others, last) = (lessons[..lessons.size - 1], lessons[lessons.size - 1])
  if is_copied(others, run) { copied_run_has_a_place(others, run) }
}
