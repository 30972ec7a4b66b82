import ./notes { spelled }

const first = Jingle { ink: :amber, name: "First", notes: spelled("C2 D2 E2 F2") }
const second = Jingle { ink: :coral, name: "Second", notes: spelled("A2 E2 G1 C2") }

test "a run is found only with its own durations, and within one jingle" {
  expect find_source([first, second], spelled("G1 C2")) == some((1, 2))
  expect find_source([first, second], spelled("G2 C2")) is none
  expect find_source([first, second], spelled("F2 A2")) is none
  expect find_source([], spelled("C2")) is none
}

test "fragments are as long as they can be, and share the note where they meet" {
  expect trace_fragments([first, second], spelled("C2 D2 E2 G1 C2 D2")) == [
    Fragment { start: 0, size: 3, jingle: first, source_start: 0 },
    Fragment { start: 2, size: 3, jingle: second, source_start: 1 },
    Fragment { start: 4, size: 2, jingle: first, source_start: 0 },
  ]
}
