import ./notes { spelled }

const examples: List<Tune> = [spelled("C2 D2 E2 F2"), spelled("A2 E2 G1 C2")]

fn fragment(start: Size, end: Size, lesson: Size, from: Size) -> Fragment {
  Fragment { start, end, source: Source { lesson, start: from } }
}

test "a run is found only with its own durations, and within one lesson" {
  expect find_source(examples, spelled("G1 C2")) == Source { lesson: 1, start: 2 }
  expect find_source(examples, spelled("G2 C2")) is none
  expect find_source(examples, spelled("F2 A2")) is none
  expect find_source([], spelled("C2")) is none
}

test "fragments are as long as they can be, and share the note where they meet" {
  expect trace_fragments(examples, spelled("C2 D2 E2 G1 C2 D2"))
    == [fragment(0, 3, 0, 0), fragment(2, 5, 1, 1), fragment(4, 6, 0, 0)]
}
