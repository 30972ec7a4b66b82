import ../fixtures { all_on }
import ./notes { spelled }

// The notes that may follow an opening, and how often each was heard there.
fn choices(style: Style, opening: Str) -> List<Text> {
  var state: Size = 0
  for note in spelled(opening) {
    state = style.moves[state].first_where(move => move.note == note)?.to else panic("no such move")
  }

  style.moves[state].map(move => "{move.note.name()} × {move.times_heard}")
}

test "the bell learns what follows what, and how often" {
  style = Style.learn(all_on([spelled("C2 D2 E2 D2 E2"), spelled("D2 G1")]), 3)
  expect choices(style, "C2 D2") == ["E, 1 beat × 2", "G, ½ beat × 1"]
  expect choices(style, "D2 G1").is_empty()
}

test "a note that would make a quotation too long isn't a choice" {
  style = Style.learn(all_on([spelled("C2 D2 E2"), spelled("D2 G1")]), 2)
  expect choices(style, "C2 D2") == ["G, ½ beat × 1"]
}

test "a quotation is known by its pitches, but not in another key or octave" {
  pairs: List<Tune> = [spelled("C2 D2"), spelled("D2 G2")]
  expect choices(Style.learn(all_on(pairs + [spelled("C1 D3 G4")]), 2), "C2 D2").is_empty()
  moved = spelled(each("D1 E3 A4", "C'1 D'3 G4", "C1 D3 G,4"))
  expect choices(Style.learn(all_on(pairs + [moved]), 2), "C2 D2") == ["G, 1 beat × 1"]
}

test "with no lessons there is nothing to play" {
  expect choices(Style.learn(all_on([]), 4), "").is_empty()
}
