// Finds where the notes of a tune were copied from.
import ./notes { Note, Tune }
import ./rules { has_taught_pairs, is_copied, occurs_at }

// A place in the lessons: which one, and which of its notes.
pub data Source { lesson: Size, start: Size }

// If several places have the run, this gives the first.
pub fn find_source(lessons: [Tune], run: [Note]) -> Source? {
  claim (result is not none) == is_copied(lessons, run)
  claim if result is some(found) {
    found.lesson < lessons.size and occurs_at(run, lessons[found.lesson], found.start)
  }

  for lesson, taught in lessons {
    if find_run(taught, run) is some(start) { return Source { lesson, start } }
  }

  none
}

fn find_run(lesson: [Note], run: [Note]) -> Size? {
  claim match result {
    some(start) => occurs_at(run, lesson, start)
    none => every start in 0..=lesson.size { not occurs_at(run, lesson, start) }
  }

  for start in 0..=lesson.size - run.size {
    // Most places fail on this one note, which is much quicker to compare than a slice.
    if run.size > 0 and lesson[start + run.size - 1].pitch != run[run.size - 1].pitch { continue }
    if lesson[start..start + run.size] == run { return start }
  }

  none
}

// The notes of a tune from `start` up to but not including `end`, and where they were learned.
pub data Fragment { start: Size, end: Size, source: Source }

spec fn is_true_to(lessons: [Tune], tune: [Note], fragment: Fragment) -> Bool {
  Fragment { start, end, source } = fragment
  start + 2 <= end <= tune.size
    and source.lesson < lessons.size
    and occurs_at(tune[start..end], lessons[source.lesson], source.start)
}

// Cuts a tune into fragments, each as long as it can be. Each begins on the last note of the one
// before, so that every pair of neighbors is inside a fragment.
pub fn trace_fragments(lessons: [Tune], tune: [Note]) -> List<Fragment> {
  proved require tune.size >= 2 and has_taught_pairs(lessons, tune)
  claim every fragment in result { is_true_to(lessons, tune, fragment) }
  claim result.size > 0 and result[0].start == 0 and result[result.size - 1].end == tune.size
  claim every at in 1..result.size { result[at].start == result[at - 1].end - 1 }

  var fragments: List<Fragment> = [longest_fragment(lessons, tune, 0)]
  while fragments[fragments.size - 1].end < tune.size {
    decreases max(tune.size - fragments[fragments.size - 1].end, 0)

    fragments.push(longest_fragment(lessons, tune, fragments[fragments.size - 1].end - 1))
  }

  fragments
}

fn longest_fragment(lessons: [Tune], tune: [Note], start: Size) -> Fragment {
  proved require start + 2 <= tune.size and has_taught_pairs(lessons, tune)
  claim result.start == start and is_true_to(lessons, tune, result)
  claim never panics

  for end in reverse start + 2..=tune.size {
    if find_source(lessons, tune[start..end]) is some(source) {
      return Fragment { start, end, source }
    }
  }

  panic("every pair of neighbors was taught")
}
