// A slow and obvious doorbell to compare the real one with. It shares no code with the composer.
import random
import ./meter { Meter, Time }
import ./notes { Note, Tune }
import ./rules { Pins, Wishes }
import ./setup { Ink, Jingle, Setup }

fn is_taught(jingles: [Jingle], run: [Note]) -> Bool {
  for jingle in jingles {
    for start in 0..jingle.notes.size {
      if jingle.is_taught and jingle.notes[start..].starts_with(run) { return true }
    }
  }

  false
}

fn is_quoted(jingles: [Jingle], run: [Note]) -> Bool {
  wanted = run.map(note => note.pitch)
  for jingle in jingles {
    pitches = jingle.notes.map(note => note.pitch)
    for start in 0..pitches.size {
      if pitches[start..].starts_with(wanted) { return true }
    }
  }

  false
}

fn ends_well(bell: Setup, tune: [Note]) -> Bool {
  limit = bell.wishes.quote_limit
  is_taught(bell.jingles, tune[max(tune.size - 2, 0)..])
    and (tune.size <= limit or not is_quoted(bell.jingles, tune[tune.size - limit - 1..]))
}

// Counts the tune out, an eighth at a time: "one and two and".
fn keeps_time(meter: Meter, tune: [Note]) -> Bool {
  beats = match meter.time {
    :free => return true
    :two => 2
    :three => 3
    :four => 4
  }

  var bar = 1, beat = 1, is_between_beats = false
  if meter.has_upbeat { (bar, beat) = (0, beats) }
  for at, note in tune {
    if note.eighths >= 2 and is_between_beats { return false }
    if at == tune.size - 1 {
      if is_between_beats or not (beat == 1 or (beats == 4 and beat == 3)) { return false }
      if meter.bars is some(last_bar) and bar != last_bar { return false }
    }

    began_in = bar
    for _ in 0..note.eighths {
      if bar != began_in { return false }
      if is_between_beats { beat += 1 }
      if beat > beats { (bar, beat) = (bar + 1, 1) }
      is_between_beats = not is_between_beats
    }
  }

  true
}

pub fn obeys(bell: Setup, tune: [Note]) -> Bool {
  for end in 1..=tune.size {
    if not ends_well(bell, tune[..end]) { return false }
  }

  (pins, pitches) = (bell.wishes.pins, tune.map(note => note.pitch))
  tune.size == bell.wishes.note_count
    and pitches.starts_with(pins.opening)
    and (pins.high_point is none or pins.high_point == pitches.max())
    and (pins.last is none or pins.last == pitches.last())
    and keeps_time(bell.wishes.meter, tune)
}

pub fn all_tunes(bell: Setup) -> List<Tune> {
  known = Set.of(bell.jingles.flat_map(jingle => jingle.notes))
  var tunes: List<Tune> = [[]]
  for _ in 0..bell.wishes.note_count {
    var longer = List<Tune>()
    for tune in tunes {
      for note in known { longer.push(tune + [note]) }
    }

    tunes = longer.filter(tune => ends_well(bell, tune))
  }

  tunes.filter(tune => obeys(bell, tune))
}

// Jingles and wishes over so few notes that they often meet, and that every tune can be listed.
pub fn small_case(seed: u32) -> Setup {
  var rng = random.new(seed)
  switched_on = rng.between(1, 3)
  var jingles = List<Jingle>()
  for at, ink in Ink.all[..switched_on + rng.below(4)] {
    // A jingle that's off adds no tunes, and has to be long to rule many out.
    is_taught = at < switched_on
    tune = List.filled_by(rng.between(0, if is_taught { 7 } else { 16 }), _ => {
      Note { pitch: rng.below(3), eighths: rng.between(1, 2) }
    })

    jingles.push(Jingle { ink, name: "", notes: tune, is_taught })
  }

  rng.shuffle(edit jingles)
  pins = Pins {
    opening: List.filled_by(rng.below(3), _ => rng.below(3)),
    high_point: if rng.chance(0.5) { rng.between(1, 2) } else { none },
    last: if rng.chance(0.5) { rng.below(3) } else { none },
  }

  wishes = Wishes { note_count: rng.between(8, 9), quote_limit: rng.between(2, 5), pins }
  Setup { jingles, wishes }
}

pub fn all_meters() -> List<Meter> {
  var all = List<Meter>()
  for time in Time.all {
    for has_upbeat in [false, true] {
      all.push(Meter { time, has_upbeat })
      for bars in 2..=8 { all.push(Meter { time, has_upbeat, bars }) }
    }
  }

  all
}

// Few of a small case's tunes would keep time. These jingles have all four durations, and come
// round to their first note, so that they have tunes in many meters.
pub fn rhythmic_case(seed: u32) -> Setup {
  var rng = random.new(seed)
  durations = [1, 1, 1, 2, 2, 2, 3, 4]
  pool = List.filled_by(5, _ => Note { pitch: rng.below(4), eighths: durations[rng.below(8)] })
  jingles = Ink.all[..2].map(ink => {
    tune = List.filled_by(rng.between(2, 4), _ => pool[rng.below(pool.size)])
    Jingle { ink, name: "", notes: tune + [tune[0]] }
  })

  pins = Pins {
    opening: if rng.chance(0.3) { [pool[0].pitch] } else { [] },
    high_point: if rng.chance(0.3) { rng.between(2, 3) } else { none },
    last: if rng.chance(0.3) { pool[1].pitch } else { none },
  }

  wishes = Wishes { note_count: rng.between(8, 9), quote_limit: rng.between(3, 5), pins }
  Setup { jingles, wishes }
}
