// A slow and obvious doorbell to compare the real one with. It shares no code with the composer.
import random
import ./notes { Note, Tune }
import ./rules { Pins, Wishes }

fn is_taught(lessons: [Tune], run: [Note]) -> Bool {
  for lesson in lessons {
    for start in 0..lesson.size {
      if lesson[start..].starts_with(run) { return true }
    }
  }

  false
}

fn is_quoted(jingles: [Tune], run: [Note]) -> Bool {
  wanted = run.map(note => note.pitch)
  for jingle in jingles {
    pitches = jingle.map(note => note.pitch)
    for start in 0..pitches.size {
      if pitches[start..].starts_with(wanted) { return true }
    }
  }

  false
}

fn ends_well(lessons: [Tune], limit: Int, tune: [Note]) -> Bool {
  is_taught(lessons, tune[max(tune.size - 2, 0)..])
    and (tune.size <= limit or not is_quoted(lessons, tune[tune.size - limit - 1..]))
}

pub fn obeys(lessons: [Tune], wishes: Wishes, tune: [Note]) -> Bool {
  for end in 1..=tune.size {
    if not ends_well(lessons, wishes.quote_limit, tune[..end]) { return false }
  }

  (pins, pitches) = (wishes.pins, tune.map(note => note.pitch))
  tune.size == wishes.note_count
    and pitches.starts_with(pins.opening)
    and (pins.high_point is none or pins.high_point == pitches.max())
    and (pins.last is none or pins.last == pitches.last())
}

pub fn all_tunes(lessons: [Tune], wishes: Wishes) -> List<Tune> {
  known = Set.of(lessons.flat_map(lesson => lesson))
  var tunes: List<Tune> = [[]]
  for _ in 0..wishes.note_count {
    var longer = List<Tune>()
    for tune in tunes {
      for note in known { longer.push(tune + [note]) }
    }

    tunes = longer.filter(tune => ends_well(lessons, wishes.quote_limit, tune))
  }

  tunes.filter(tune => obeys(lessons, wishes, tune))
}

// Lessons and wishes over so few notes that they often meet, and that every tune can be listed.
pub fn small_case(seed: u32) -> (List<Tune>, Wishes) {
  var rng = random.new(seed)
  lessons = List.filled_by(rng.between(1, 3), _ => {
    List.filled_by(rng.between(0, 7), _ => Note { pitch: rng.below(3), eighths: rng.between(1, 2) })
  })

  pins = Pins {
    opening: List.filled_by(rng.below(3), _ => rng.below(3)),
    high_point: if rng.chance(0.5) { rng.between(1, 2) } else { none },
    last: if rng.chance(0.5) { rng.below(3) } else { none },
  }

  (lessons, Wishes { note_count: rng.between(8, 9), quote_limit: rng.between(2, 5), pins })
}
