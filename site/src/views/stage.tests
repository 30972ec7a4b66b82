// The heading over the bell's tune, and the line under it.
import test_tabs { css, open_tab, wait }
import ../audio/speaker { Speaker }
import ../fixtures { Ear, hill, open_with, played, ring_and_keep, ring_to, tally_shown, tune_shown }

with test_tabs, Speaker = Ear {}

test "a rung tune stays on show through a change of sound, and comes back with its length" {
  tab = open_tab("/")
  tab.click("Ring the bell")
  wait(10s)
  rung = tune_shown(tab)
  tab.type("Voice", "Marimba")
  tab.type("Tempo", "100")
  expect tab.is_visible("Rung for the postie") and tab.is_disabled("Undo")
  tab.type("Tune length", "13")
  expect tab.is_visible("Ready for Grandma")
  tab.type("Tune length", "12")
  expect tab.is_visible("Rung for the postie") and tune_shown(tab) == rung
  tab.click("Ring the bell")
  expect played().size == 2 and played()[1] != played()[0]
}

test "a tune is called kept if it was rung for that reason, for as long as it's kept" {
  tab = open_tab("/")
  ring_and_keep(tab, 1)
  expect tally_shown(tab) == "One of 6,970 that qualify."
  ring_to(tab, 10)
  expect tally_shown(tab) == "Kept for the postie. One of 6,970 that qualify."
  tab.click("Let go of the tune for the postie")
  expect tally_shown(tab) == "One of 6,970 that qualify."
  tab.click("Keep tune 10")
  expect tally_shown(tab) == "Kept for the postie. One of 6,970 that qualify."
}

test "the only tune that qualifies is still the one that was rung, after a change that it obeys" {
  tab = open_with(hill())
  for label in ["Ring the bell", "Last note: C"] { tab.click(label) }
  expect tab.is_visible("Rung for the postie")
}

test "a kept tune that's let go isn't called a repeat, though every tune has been rung" {
  tab = open_with(hill(note_count: 8))
  ring_and_keep(tab, 1)
  ring_to(tab, 10)
  tab.click("Let go of the tune for the postie")
  expect tally_shown(tab) == "One of 2 that qualify."
}

test "the bell owns up when it has run out of new tunes" {
  tab = open_with(hill(note_count: 8))
  for _ in 0..2 { tab.click("Ring the bell") }
  expect tab.is_visible("One of 2 that qualify.")
  tab.click("Ring the bell")
  expect tab.is_visible("All 2 tunes that qualify have been rung, so they're coming round again.")
  expect played()[0] != played()[1] and played()[2] == played()[0]
}

test "on a phone, saying that a tune is kept doesn't move the buttons" {
  set_time_limit(120s)
  tab = open_tab("/")
  tab.resize(320, 640)
  ring_to(tab, 5)
  tab.click("Keep tune 5")
  usual = tab.bounding_box(css(".stage hgroup")).height
  ring_to(tab, 14)
  expect tally_shown(tab) == "Kept for the kid next door. One of 6,970 that qualify."
  expect tab.bounding_box(css(".stage hgroup")).height == usual
}
