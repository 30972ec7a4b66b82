import ./notes { spelled }

// The notes that may follow an echo, and how often each was heard there.
fn choices(style: Style, echo: Str) -> List<Text> {
  state = style.echoes.find(spelled(echo)) else panic("the style has no such echo")
  style.moves[state].map(move => "{move.note.name()} × {move.times_heard}")
}

test "the bell learns what follows what, and how often" {
  style = Style.learn([spelled("C2 D2 E2 D2 E2"), spelled("D2 G1")], 3)
  expect choices(style, "C2 D2") == ["E, 1 beat × 2", "G, ½ beat × 1"]
  expect choices(style, "D2 G1").is_empty()
}

test "a note that would make a quotation too long isn't a choice" {
  style = Style.learn([spelled("C2 D2 E2"), spelled("D2 G1")], 2)
  expect choices(style, "C2 D2") == ["G, ½ beat × 1"]
}

test "with no lessons there is nothing to play" {
  expect choices(Style.learn([], 4), "").is_empty()
}
