import test_tabs { css, open_tab, role, wait }
import ../audio/speaker { Speaker }
import ../fixtures { Ear, hill, open_with }

with test_tabs, Speaker = Ear {}

test "a visitor rings, and goes in when the tune is over" {
  tab = open_with(hill())
  expect tab.texts(css(".stage h2")) == ["Ready for the postie"]
  tab.click(css(".push"))
  expect tab.texts(css(".stage h2")) == ["Ringing for the postie"]
  expect tab.is_visible(role(:img, "At the door: the postie"))
  wait(5s)
  expect tab.texts(css(".stage h2")) == ["Rung for the postie"]
  expect tab.is_visible(role(:img, "At the door: Grandma"))
  tab.type("Tune length", "8")
  expect tab.texts(css(".stage h2")) == ["Ready for Grandma"]
}

test "the parade loops, and the queue doesn't grow" {
  tab = open_tab("/")
  for _ in 0..11 { tab.click("Ring the bell") }
  expect tab.texts(css(".stage h2")) == ["Ringing for Grandma"]
  expect tab.count(css(".visitor:not(.inside)")) == 8
}

test "the chime that's struck takes the color of the jingle" {
  tab = open_with(hill())
  tab.click("Ring the bell")
  wait(1700ms)
  expect tab.attribute(css(".ink-coral .chime.struck"), "data-pitch") == "10"
}

test "with no tune, a sign asks people to knock and the bell push does nothing" {
  tab = open_with(hill(quote_limit: 4))
  tab.click(css(".push"))
  expect tab.is_visible("Knock!") and tab.is_visible(role(:img, "At the door: the postie"))
  tab.type("Quote at most", "5")
  expect not tab.is_visible("Knock!")
}
