// Cuts a tune into the fragments that the page underlines, and finds the jingle that taught each.
import ./notes { Note, Tune }
import ./rules { has_taught_pairs, is_copied, occurs_at }
import ./setup { Jingle }

// A tune's `size` notes from `start` are the jingle's notes from `source_start`.
pub data Fragment { start: Size, size: Size, jingle: Jingle, source_start: Size }

spec fn lessons_of(teachers: [Jingle]) -> [Tune] { teachers.map(jingle => jingle.notes) }

spec fn is_true_to(teachers: [Jingle], tune: [Note], fragment: Fragment) -> Bool {
  Fragment { start, size, jingle, source_start } = fragment
  size >= 2
    and start + size <= tune.size
    and teachers.has(jingle)
    and occurs_at(tune[start..start + size], jingle.notes, source_start)
}

// Each fragment is as long as it can be. Each begins on the last note of the one before, so that
// every pair of neighbors is inside a fragment.
pub fn trace_fragments(teachers: [Jingle], tune: [Note]) -> List<Fragment> {
  proved require tune.size >= 2 and has_taught_pairs(lessons_of(teachers), tune)
  claim every fragment in result { is_true_to(teachers, tune, fragment) }
  claim result.size > 0 and result[0].start == 0 and result[result.size - 1].last() == tune.size - 1
  claim every at in 1..result.size { result[at].start == result[at - 1].last() }

  var fragments: List<Fragment> = [longest_fragment(teachers, tune, 0)]
  while fragments[fragments.size - 1].last() < tune.size - 1 {
    decreases max(tune.size - fragments[fragments.size - 1].last(), 0)

    fragments.push(longest_fragment(teachers, tune, fragments[fragments.size - 1].last()))
  }

  fragments
}

// The position of its last note in the tune.
fn Fragment.last(self) -> Int { @start + @size - 1 }

fn longest_fragment(teachers: [Jingle], tune: [Note], start: Size) -> Fragment {
  proved require start + 2 <= tune.size and has_taught_pairs(lessons_of(teachers), tune)
  claim result.start == start and is_true_to(teachers, tune, result)
  claim never panics

  for size in reverse 2..=tune.size - start {
    if find_source(teachers, tune[start..start + size]) is some((teacher, source_start)) {
      return Fragment { start, size, jingle: teachers[teacher], source_start }
    }
  }

  panic("every pair of neighbors was taught")
}

// Which teacher has the run, and from which of its notes. If several places do, this gives the
// first.
fn find_source(teachers: [Jingle], run: [Note]) -> (Size, Size)? {
  claim (result is not none) == is_copied(lessons_of(teachers), run)
  claim if result is some((teacher, start)) {
    teacher < teachers.size and occurs_at(run, teachers[teacher].notes, start)
  }

  for teacher, jingle in teachers {
    if find_run(jingle.notes, run) is some(start) { return (teacher, start) }
  }

  none
}

fn find_run(lesson: [Note], run: [Note]) -> Size? {
  claim match result {
    some(start) => occurs_at(run, lesson, start)
    none => every start in 0..=lesson.size { not occurs_at(run, lesson, start) }
  }

  for start in 0..=lesson.size - run.size {
    // Most places fail on this one note, which is much quicker to compare than a slice.
    if run.size > 0 and lesson[start + run.size - 1].pitch != run[run.size - 1].pitch { continue }
    if lesson[start..start + run.size] == run { return start }
  }

  none
}
