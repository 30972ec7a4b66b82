// When no tune qualifies, finds the changes that would give the bell something to ring.
import ./endings { count_tunes }
import ./meter { Meter, Time }
import ./notes { Tune }
import ./pinning { Pin }
import ./prospects { has_a_tune }
import ./rules {
  Repertoire, Wishes, fewest_notes, loosest_limit, most_notes, qualifies, some_tune_qualifies,
}
import ./setup
import ./style { Style }

pub data Remedy { key advice: Text, wishes: Wishes, tune_count: Int }

// Upbeat and Bars do nothing in Free time, so they keep their values.
pub fn loosest(wishes: Wishes) -> Wishes {
  Wishes {
    note_count: fewest_notes,
    quote_limit: loosest_limit,
    meter: Meter { ..wishes.meter, time: :free },
  }
}

pub fn find(learned: Style, wishes: Wishes) -> List<Remedy> {
  require learned.limit == wishes.quote_limit
  claim every remedy in result { some_tune_qualifies(learned.known, remedy.wishes) }

  // Taking an offer costs one pin or one limit, unless the only offer is to loosen everything.
  claim every remedy in result {
    is_one_change(wishes, remedy.wishes) or (result.size == 1 and remedy.wishes == loosest(wishes))
  }

  // No other time, upbeat or freeing of the bars would help, unless it's offered.
  claim if not some_tune_qualifies(learned.known, wishes) {
    offers_each_meter(learned.known, wishes, result)
  }

  // The owner is told to change the jingles only if no wishes at all would do.
  claim if result.is_empty() {
    every other: Wishes { not some_tune_qualifies(learned.known, other) }
  }

  claim never panics
  claim terminates

  var found = Pin.all.filter_map(pin => {
    attempt(learned, pin.pull(copy wishes), "Unpin the {pin.title.lower_ascii()}")
  })

  if looser_limit(learned.known, wishes) is some(remedy) { found.push(remedy) }
  if nearest_length(learned, wishes) is some(remedy) { found.push(remedy) }
  found.append(other_meters(learned, wishes))
  if not found.is_empty() { return found }

  proof nothing_is_looser(learned.known, wishes)
  freest = Style.learn(learned.known, loosest_limit)
  if attempt(freest, loosest(wishes), "Loosen everything") is some(remedy) { [remedy] } else { [] }
}

// Whether a tune would qualify if the jingles that are switched off were deleted.
pub fn lessons_alone_have_a_tune(lessons: List<Tune>, wishes: Wishes) -> Bool {
  require setup.fit_in_the_bell(lessons)
  claim result == some_tune_qualifies(Repertoire { lessons, jingles: lessons }, wishes)
  claim never panics
  claim terminates

  alone = Repertoire { lessons, jingles: lessons }
  has_a_tune(Style.learn(alone, wishes.quote_limit), wishes)
}

spec fn is_one_change(from: Wishes, to: Wishes) -> Bool {
  changes = [
    to.note_count != from.note_count,
    to.quote_limit != from.quote_limit,
    to.pins.opening != from.pins.opening,
    to.pins.high_point != from.pins.high_point,
    to.pins.last != from.pins.last,
    to.meter.time != from.meter.time,
    to.meter.has_upbeat != from.meter.has_upbeat,
    to.meter.bars != from.meter.bars,
  ]

  changes.count(is_changed => is_changed) <= 1
}

proof fn nothing_is_looser(known: Repertoire, wishes: Wishes) {
  claim every other: Wishes {
    if some_tune_qualifies(known, other) { some_tune_qualifies(known, loosest(wishes)) }
  }

  prove every other: Wishes {
    every tune: Tune {
      if qualifies(known, other, tune) { some_tune_qualifies(known, loosest(wishes)) }
    }
  } by {
    // The start of any tune that qualifies under any wishes qualifies under the loosest.
    prove qualifies(known, loosest(wishes), tune[..fewest_notes])
  }
}

fn looser_limit(known: Repertoire, wishes: Wishes) -> Remedy? {
  proved require setup.can_hold(known)
  claim if result is some(remedy) { some_tune_qualifies(known, remedy.wishes) }
  claim if result is some(remedy) { is_one_change(wishes, remedy.wishes) }

  for limit in wishes.quote_limit + 1..=loosest_limit {
    changed = Wishes { ..wishes, quote_limit: limit }
    remedy = attempt(Style.learn(known, limit), changed, "Quote up to {limit} notes")
    if remedy is not none { return remedy }
  }

  none
}

fn nearest_length(learned: Style, wishes: Wishes) -> Remedy? {
  claim if result is some(remedy) { is_one_change(wishes, remedy.wishes) }

  var workable = List<Wishes>()
  for note_count in fewest_notes..=most_notes {
    invariant every other in workable { other == Wishes { ..wishes, note_count: other.note_count } }

    changed = Wishes { ..wishes, note_count }
    if has_a_tune(learned, changed) { workable.push(changed) }
  }

  nearest = try workable.min_by(other => (other.note_count - wishes.note_count).abs())
  attempt(learned, nearest, "Make it {nearest.note_count} notes long")
}

spec fn offers_each_meter(known: Repertoire, wishes: Wishes, offers: [Remedy]) -> Bool {
  now = wishes.meter
  is_offered_if_it_helps(known, wishes, offers, Meter { ..now, bars: none })
    and is_offered_if_it_helps(known, wishes, offers, Meter {
      ..now,
      has_upbeat: not now.has_upbeat,
    })
    and every time: Time {
      is_offered_if_it_helps(known, wishes, offers, Meter { ..now, time })
    }
}

spec fn is_offered_if_it_helps(
  known: Repertoire,
  wishes: Wishes,
  offers: [Remedy],
  other: Meter,
) -> Bool {
  changed = Wishes { ..wishes, meter: other }
  if some_tune_qualifies(known, changed) {
    any offer in offers { offer.wishes == changed }
  }
}

// Keeping time only ever rules tunes out.
proof fn free_time_has_every_tune(known: Repertoire, free: Wishes) {
  require free.meter.time is :free
  claim every other: Meter {
    every tune: Tune {
      if qualifies(known, Wishes { ..free, meter: other }, tune) { qualifies(known, free, tune) }
    }
  }
}

fn other_meters(learned: Style, wishes: Wishes) -> List<Remedy> {
  claim every remedy in result { is_one_change(wishes, remedy.wishes) }
  claim if not some_tune_qualifies(learned.known, wishes) {
    offers_each_meter(learned.known, wishes, result)
  }

  now = wishes.meter
  if now.time is :free {
    proof free_time_has_every_tune(learned.known, wishes)
    return []
  }

  var changes = List<(Text, Meter)>()
  if now.bars is not none {
    changes.push(("Allow any number of bars", Meter { ..now, bars: none }))
  }

  switch = if now.has_upbeat { "Drop the upbeat" } else { "Add an upbeat" }
  changes.push((switch, Meter { ..now, has_upbeat: not now.has_upbeat }))
  for time in [Time.two, Time.three, Time.four] {
    if time != now.time {
      changes.push(("Keep time in {time.name}", Meter { ..now, time }))
    }
  }

  changes.push(("Play in Free time", Meter { ..now, time: :free }))
  changes.filter_map(
    ((advice, changed)) => attempt(learned, Wishes { ..wishes, meter: changed }, advice)
  )
}

fn attempt(learned: Style, wishes: Wishes, advice: Str) -> Remedy? {
  if not has_a_tune(learned, wishes) { return none }
  Remedy { advice, wishes, tune_count: count_tunes(learned, wishes) }
}
