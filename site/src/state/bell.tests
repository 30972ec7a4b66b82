import test_tabs { open_tab }
import ../audio/speaker { Speaker }
import ../fixtures { Ear, open_with, played, round_beside }
import ../music/notes { spelled }
import ../music/songbooks { Songbook }

with test_tabs, Speaker = Ear {}

test "Westminster doesn't get past the limit by shortening its last note" {
  tab = open_with(Songbook.front_porch.setup())
  tab.type("Tune length", "8")
  tab.type("Quote at most", "7")
  for key in ["E", "C", "D", "low G"] { tab.click("Opening: {key}") }
  for _ in 0..2 { tab.click("Ring the bell") }

  // The first four sounds were the keys.
  only = spelled("E2 C2 D2 G,4 G,2 C1 E1 C4")
  expect played()[4..] == [only, only]
  expect tab.is_visible("This is the only tune that qualifies.")
}

test "each songbook opens with its exact count" {
  tab = open_tab("/")
  expect tab.is_visible("One of 59,787 that qualify.")
  for (title, count) in [("Haunted house", "25,596"), ("Fairground", "3,309")] {
    for label in ["Songbooks", title] { tab.click(label) }
    expect tab.is_visible("One of {count} that qualify.")
  }
}

test "a jingle that's switched off isn't rung, though another teaches all its pairs" {
  tab = open_with(round_beside("C2 D2 E2 C2 D2 E2 C2 D2"))
  for _ in 0..3 { tab.click("Ring the bell") }
  expect Set.of(played())
    == Set.of([spelled("D2 E2 C2 D2 E2 C2 D2 E2"), spelled("E2 C2 D2 E2 C2 D2 E2 C2")])
  expect tab.is_visible("All 2 tunes that qualify have been rung, so they're coming round again.")
}
