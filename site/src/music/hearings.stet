// Which tunes the bell has to remember, in terms of all that it has ever rung. Nothing here runs.
import ./notes { Tune }

pub const tunes_remembered = 10_000

// The last 10,000 different tunes among these rings, in the order of their latest hearings.
pub spec fn last_different(rings: [Tune]) -> [Tune] { latest_of(different(rings)) }

spec fn different(rings: [Tune]) -> [Tune] {
  claim result.all_distinct(tune => tune)
  claim every tune: Tune { result.has(tune) == rings.has(tune) }

  latest = rings.last() else return []
  heard_again(different(rings[..rings.size - 1]), latest)
}

pub spec fn heard_again(tunes: [Tune], latest: Tune) -> [Tune] {
  tunes.filter(tune => tune != latest) + [latest]
}

pub spec fn latest_of(tunes: [Tune]) -> [Tune] { tunes[max(tunes.size - tunes_remembered, 0)..] }

// A tune that has been forgotten is never needed again, so the memory can be kept a ring at a time.
pub proof fn memory_is_enough(rings: [Tune], latest: Tune) {
  claim last_different(rings + [latest]) == latest_of(heard_again(last_different(rings), latest))

  // A repeat frees just the place that it takes, so no forgotten tune comes back into the 10,000.
  only_one_is_dropped(last_different(rings), latest)
}

proof fn only_one_is_dropped(tunes: [Tune], latest: Tune) {
  require tunes.all_distinct(tune => tune)
  claim tunes.filter(tune => tune != latest).size == tunes.size - Int(tunes.has(latest))
}
