// The heading over the bell's tune, and the line under it.
import test_tabs { css, open_tab }
import ../audio/speaker { Speaker }
import ../fixtures { Ear, hill, open_with, played, ring_to, tally_shown }

with test_tabs, Speaker = Ear {}

test "the bell owns up when it has run out of new tunes" {
  tab = open_with(hill(note_count: 8))
  for _ in 0..2 { tab.click("Ring the bell") }
  expect tab.is_visible("One of 2 that qualify.")
  tab.click("Ring the bell")
  expect tab.is_visible("All 2 tunes that qualify have been rung, so they're coming round again.")
  expect played()[0] != played()[1] and played()[2] == played()[0]
}

test "on a phone, saying that a tune is kept doesn't move the buttons" {
  set_time_limit(120s)
  tab = open_tab("/")
  tab.resize(320, 640)
  ring_to(tab, 5)
  tab.click("Keep tune 5")
  usual = tab.bounding_box(css(".stage hgroup")).height
  ring_to(tab, 14)
  expect tally_shown(tab) == "Kept for the kid next door. One of 6,970 that qualify."
  expect tab.bounding_box(css(".stage hgroup")).height == usual
}
