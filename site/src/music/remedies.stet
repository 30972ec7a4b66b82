// When no tune qualifies, finds the changes that would give the bell something to ring.
import ./endings { count_tunes }
import ./notes { Tune }
import ./pinning { Pin }
import ./rules {
  Repertoire, Wishes, fewest_notes, loosest_limit, most_notes, qualifies, some_tune_qualifies,
}
import ./setup
import ./style { Style }

pub data Remedy { key advice: Text, wishes: Wishes, tune_count: Int }

pub const loosest = Wishes { note_count: fewest_notes, quote_limit: loosest_limit }

pub fn find(learned: Style, wishes: Wishes) -> List<Remedy> {
  require learned.limit == wishes.quote_limit
  claim every remedy in result { some_tune_qualifies(learned.known, remedy.wishes) }

  // Taking an offer costs one pin or one limit, unless the only offer is to loosen everything.
  claim every remedy in result {
    is_one_change(wishes, remedy.wishes) or (result.size == 1 and remedy.wishes == loosest)
  }

  // The owner is told to change the jingles only if no wishes at all would do.
  claim if result.is_empty() {
    every other: Wishes { not some_tune_qualifies(learned.known, other) }
  }

  claim never panics
  claim terminates

  var found = Pin.all.filter_map(pin => {
    attempt(learned, pin.pull(copy wishes), "Unpin the {pin.title.lower_ascii()}")
  })

  if looser_limit(learned.known, wishes) is some(remedy) { found.push(remedy) }
  if nearest_length(learned, wishes) is some(remedy) { found.push(remedy) }
  if not found.is_empty() { return found }

  proof nothing_is_looser(learned.known)
  freest = Style.learn(learned.known, loosest_limit)
  if attempt(freest, loosest, "Loosen everything") is some(remedy) { [remedy] } else { [] }
}

// Whether a tune would qualify if the jingles that are switched off were deleted.
pub fn lessons_alone_have_a_tune(lessons: List<Tune>, wishes: Wishes) -> Bool {
  require setup.fit_in_the_bell(lessons)
  claim result == some_tune_qualifies(Repertoire { lessons, jingles: lessons }, wishes)
  claim never panics
  claim terminates

  alone = Repertoire { lessons, jingles: lessons }
  count_tunes(Style.learn(alone, wishes.quote_limit), wishes) > 0
}

spec fn is_one_change(from: Wishes, to: Wishes) -> Bool {
  changes = [
    to.note_count != from.note_count,
    to.quote_limit != from.quote_limit,
    to.pins.opening != from.pins.opening,
    to.pins.high_point != from.pins.high_point,
    to.pins.last != from.pins.last,
  ]

  changes.count(is_changed => is_changed) <= 1
}

proof fn nothing_is_looser(known: Repertoire) {
  claim every other: Wishes {
    if some_tune_qualifies(known, other) { some_tune_qualifies(known, loosest) }
  }

  prove every other: Wishes {
    every tune: Tune {
      if qualifies(known, other, tune) { some_tune_qualifies(known, loosest) }
    }
  } by {
    // The start of any tune that qualifies under any wishes qualifies under the loosest.
    prove qualifies(known, loosest, tune[..fewest_notes])
  }
}

fn looser_limit(known: Repertoire, wishes: Wishes) -> Remedy? {
  proved require setup.can_hold(known)
  claim if result is some(remedy) { some_tune_qualifies(known, remedy.wishes) }
  claim if result is some(remedy) { is_one_change(wishes, remedy.wishes) }

  for limit in wishes.quote_limit + 1..=loosest_limit {
    changed = Wishes { ..wishes, quote_limit: limit }
    remedy = attempt(Style.learn(known, limit), changed, "Quote up to {limit} notes")
    if remedy is not none { return remedy }
  }

  none
}

fn nearest_length(learned: Style, wishes: Wishes) -> Remedy? {
  claim if result is some(remedy) { is_one_change(wishes, remedy.wishes) }

  var workable = List<Wishes>()
  for note_count in fewest_notes..=most_notes {
    invariant every other in workable { other == Wishes { ..wishes, note_count: other.note_count } }

    changed = Wishes { ..wishes, note_count }
    if count_tunes(learned, changed) > 0 { workable.push(changed) }
  }

  nearest = try workable.min_by(other => (other.note_count - wishes.note_count).abs())
  attempt(learned, nearest, "Make it {nearest.note_count} notes long")
}

fn attempt(learned: Style, wishes: Wishes, advice: Str) -> Remedy? {
  tune_count = count_tunes(learned, wishes)
  if tune_count > 0 { Remedy { advice, wishes, tune_count } } else { none }
}
