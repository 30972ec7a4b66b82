import test_tabs { BrowserTab, css, open_blank_tab, open_tab, wait }
import ../audio/speaker { Speaker }
import ../fixtures { Ear, hill, letters, open_with, played }

with test_tabs, Speaker = Ear {}

fn ring_to(tab: BrowserTab, number: Size) {
  while tab.texts(css(".who b")).first() != "#{number}" { tab.click("Ring the bell") }
}

fn named(tab: BrowserTab) -> List<Text> { tab.texts(css(".regular")) }

fn hearted(tab: BrowserTab) -> List<Text> {
  tab.texts(css(".visit:has([aria-pressed=true]) .who b"))
}

test "each heart keeps and lets go of its own visitor's tune" {
  tab = open_tab("/")
  ring_to(tab, 3)
  expect named(tab).is_empty() and hearted(tab).is_empty()
  for number in [3, 1, 2] { tab.click("Keep tune {number}") }
  expect named(tab) == ["the postie", "Grandma", "a goose"] and hearted(tab) == ["#3", "#2", "#1"]
  tab.click("Keep tune 1")
  expect named(tab) == ["Grandma", "a goose"] and hearted(tab) == ["#3", "#2"]
}

test "a tune can be let go after its entry has left the book" {
  tab = open_tab("/")
  ring_to(tab, 2)
  tab.click("Keep tune 2")
  ring_to(tab, 10)
  expect hearted(tab).is_empty() and named(tab) == ["Grandma"]
  tab.click("Let go of the tune for Grandma")
  expect named(tab).is_empty()
}

test "a heart isn't pressed for another visitor who had the same tune" {
  tab = open_with(hill())
  ring_to(tab, 2)
  tab.click("Keep tune 2")
  expect played()[0] == played()[1] and hearted(tab) == ["#2"]
}

test "a tune is kept and let go by keyboard, and the focus stays near" {
  tab = open_tab("/")
  ring_to(tab, 1)
  tab.press_in("Keep tune 1", each("enter", "space"))
  expect hearted(tab) == ["#1"] and tab.is_focused("Keep tune 1")
  tab.press_in("Let go of the tune for the postie", "enter")
  expect hearted(tab).is_empty() and tab.is_focused(css(".regulars"))
}

test "a kept tune is nothing to undo, belongs to its tab, and is forgotten by a reload" {
  tab = open_tab("/")
  for label in ["Ring the bell", "Keep tune 1"] { tab.click(label) }
  expect tab.is_disabled("Undo")
  other = open_tab("/")
  ring_to(other, 1)
  expect named(other).is_empty() and named(tab) == ["the postie"]
  tab.reload()
  expect named(tab).is_empty()
  ring_to(tab, 1)
  expect named(tab).is_empty() and hearted(tab).is_empty()
}

test "the hearts and all nine names fit a phone, and the first heart stays under the finger" {
  set_time_limit(120s)
  tab = open_blank_tab()
  tab.add_touch_screen()
  tab.visit("/")
  tab.resize(320, 640)
  ring_to(tab, 1)
  hint = tab.bounding_box(css(".regulars"))
  tab.click("Keep tune 1")
  expect tab.bounding_box(css(".regulars")).height == hint.height
  for number in 2..=9 {
    for label in ["Ring the bell", "Keep tune {number}"] { tab.click(label) }
  }

  expect named(tab).size == 9
  for part in ["html", ".regulars", ".visit:first-child header", ".visit:first-child .who"] {
    expect not tab.overflows_horizontally(css(part))
  }
}
