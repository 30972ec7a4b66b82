import test_tabs { open_tab }
import ../audio/speaker { Speaker }
import ../fixtures { Ear, letters, open_with, played, round_beside, tune_shown }
import ../music/notes { spelled }
import ../music/rules { Pins }
import ../music/songbooks { Songbook }

with test_tabs, Speaker = Ear {}

test "Westminster doesn't get past the limit by shortening its last note" {
  tab = open_with(Songbook.front_porch.setup())
  tab.type("Time", "Free")
  tab.type("Tune length", "8")
  tab.type("Quote at most", "7")
  for key in ["E", "C", "D", "low G"] { tab.click("Opening: {key}") }
  for _ in 0..2 { tab.click("Ring the bell") }

  // The first four sounds were the keys.
  only = spelled("E2 C2 D2 G,4 G,2 C1 E1 C4")
  expect played()[4..] == [only, only]
  expect tab.is_visible("This is the only tune that qualifies.")
}

test "each songbook opens with its own time, and its exact count" {
  tab = open_tab("/")
  expect tab.is_visible("One of 6,970 that qualify.")
  for (title, time, has_upbeat, count) in [
    ("Haunted house", "three", true, "3,204"),
    ("Fairground", "free", false, "3,309"),
    ("Front porch", "four", false, "6,970"),
  ] {
    for label in ["Songbooks", title] { tab.click(label) }
    expect tab.is_visible("One of {count} that qualify.")
    expect tab.value("Time") == time and tab.value("Bars") == ""
    expect tab.is_checked("Upbeat") == has_upbeat
  }
}

test "a jingle that's switched off isn't rung, though another teaches all its pairs" {
  tab = open_with(round_beside("C2 D2 E2 C2 D2 E2 C2 D2"))
  for _ in 0..3 { tab.click("Ring the bell") }
  expect Set.of(played())
    == Set.of([spelled("D2 E2 C2 D2 E2 C2 D2 E2"), spelled("E2 C2 D2 E2 C2 D2 E2 C2")])
  expect tab.is_visible("All 2 tunes that qualify have been rung, so they're coming round again.")
}

test "a switched-off jingle in another key rules out no tune" {
  expect open_with(round_beside("G2 A2 B2 G2 A2 B2 G2 A2")).is_visible("One of 3 that qualify.")
}

test "a jingle limits quotations while it's switched off, but not once it's deleted" {
  tab = open_with(Songbook.fairground.setup())
  tab.click("Teach Helter-Skelter")
  expect tab.is_visible("One of 74 that qualify.")
  tab.click("Delete Helter-Skelter")
  expect tab.is_visible("One of 124 that qualify.")
}

test "a note that's added to a switched-off jingle takes the rung tune off show at once" {
  tab = open_with(round_beside("C1 D1 E1 C1 D1 E1 C1", pins: Pins { opening: [3] }))
  for label in ["Ring the bell", "Edit Stale"] { tab.click(label) }
  expect tune_shown(tab) == "CDECDECD"
  tab.click("Write: D")
  expect tune_shown(tab) == "" and tab.is_visible("The bell has 0 tunes to ring.")
  for label in ["Done", "Play tune 1"] { tab.click(label) }
  expect tab.is_visible("No tune qualifies") and letters(tab, ".visit .bar") == "CDECDECD"
  expect played().last() == spelled("C2 D2 E2 C2 D2 E2 C2 D2")
}
