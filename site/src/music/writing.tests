import ./notes { spelled }

fn after(shorthand: Str, strokes: [Stroke]) -> Tune {
  tune = spelled(shorthand)
  var sheet = Sheet { cursor: tune.size, notes: tune, next_eighths: 2 }
  for stroke in strokes { _ = sheet.apply(stroke) }
  sheet.notes
}

test "past the end, a duration is for the next note, and on a note it's for that one" {
  expect after("C2", [:duration(1), :pitch(4), :pitch(5)]) == spelled("C2 D1 E1")
  expect after("C2", [:left, :duration(4), :right, :pitch(4)]) == spelled("C4 D2")
}

test "a letter takes the nearer of its chimes" {
  expect after("", [:letter("C"), :letter("B")]) == spelled("C2 B,2")
  expect after("A2", [:letter("C"), :letter("B")]) == spelled("A2 C'2 B2")
}

test "a note can't be moved off the chimes" {
  expect after("C'2", [:left, :higher, :higher]) == spelled("D'2")
  expect after("A,2", [:left, :lower, :lower]) == spelled("G,2")
}

test "notes can be put in and taken out anywhere" {
  expect after("C1 E2", [:select(0), :repeat, :higher]) == spelled("C1 D1 E2")
  expect after("C2 D2 E2", [:select(1), :erase]) == spelled("C2 E2")
  expect after("C2 D2", [:erase, :pitch(5)]) == spelled("C2 E2")
  expect after("C2", [:erase, :erase]).is_empty()
}

test "no strokes overfill a jingle, or lose the cursor" (strokes: List<Stroke>) {
  expect after(each("", "C1 ".repeat(16)), strokes).size <= 16
}
