// When no tune qualifies, finds the changes that would give the bell something to ring.
import ./endings { count_tunes }
import ./notes { Tune }
import ./pinning { Pin }
import ./rules { Wishes, fewest_notes, loosest_limit, most_notes }
import ./style { Style }

pub data Remedy { key advice: Text, wishes: Wishes, tune_count: Int }

// This is empty only if no wishes at all would do, so that it's the jingles that have to change.
pub fn find(learned: Style, wishes: Wishes) -> List<Remedy> {
  var found = Pin.all.filter_map(pin => {
    attempt(learned, pin.pull(copy wishes), "Unpin the {pin.title.lower_ascii()}")
  })

  if looser_limit(learned.lessons, wishes) is some(remedy) { found.push(remedy) }
  if nearest_length(learned, wishes) is some(remedy) { found.push(remedy) }
  if not found.is_empty() { return found }

  // The start of any tune that qualifies under any wishes would qualify under these.
  loosest = Wishes { note_count: fewest_notes, quote_limit: loosest_limit }
  freest = Style.learn(learned.lessons, loosest_limit)
  if attempt(freest, loosest, "Loosen everything") is some(remedy) { [remedy] } else { [] }
}

fn looser_limit(lessons: [Tune], wishes: Wishes) -> Remedy? {
  for limit in wishes.quote_limit + 1..=loosest_limit {
    changed = Wishes { ..wishes, quote_limit: limit }
    remedy = attempt(Style.learn(lessons, limit), changed, "Quote up to {limit} notes")
    if remedy is not none { return remedy }
  }

  none
}

fn nearest_length(learned: Style, wishes: Wishes) -> Remedy? {
  var workable = List<Wishes>()
  for note_count in fewest_notes..=most_notes {
    changed = Wishes { ..wishes, note_count }
    if count_tunes(learned, changed) > 0 { workable.push(changed) }
  }

  nearest = try workable.min_by(other => (other.note_count - wishes.note_count).abs())
  attempt(learned, nearest, "Make it {nearest.note_count} notes long")
}

fn attempt(learned: Style, wishes: Wishes, advice: Str) -> Remedy? {
  tune_count = count_tunes(learned, wishes)
  if tune_count > 0 { Remedy { advice, wishes, tune_count } } else { none }
}
