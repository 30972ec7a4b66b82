import test_tabs { css, open_tab }
import ../fixtures { cards, hill, open_with, tune_shown }

with test_tabs

test "a jingle that's switched off stays on the shelf, but teaches nothing" {
  tab = open_with(hill())
  tab.click("Teach Over")
  expect cards(tab) == ["Up", "Over", "Down"] and tab.is_visible("No tune qualifies")
  tab.click("Teach Over")
  expect tune_shown(tab) == "CDEFGCBEC"
}

test "a songbook asks before it replaces the owner's jingles, but not another songbook's" {
  tab = open_with(hill())
  for label in ["Songbooks", "Fairground", "Keep mine"] { tab.click(label) }
  expect cards(tab) == ["Up", "Over", "Down"]
  for label in ["Songbooks", "Fairground", "Replace"] { tab.click(label) }
  expect cards(tab) == ["Carousel", "Toffee Apple", "Helter-Skelter"]
  for label in ["Songbooks", "Haunted house"] { tab.click(label) }
  expect cards(tab)[0] == "Creaky Stair" and tune_shown(tab).ends_with("A")
}

test "a songbook asks before it replaces the pins that the owner put on another's jingles" {
  tab = open_tab("/")
  for label in ["Opening: C", "Opening: D", "High point: A"] { tab.click(label) }
  for label in ["Songbooks", "Fairground", "Keep mine"] { tab.click(label) }
  expect tab.texts(css(".pinned")) == ["C, D", "A", "C"]
}

test "a songbook fills a shelf that has been emptied, without asking" {
  tab = open_tab("/")
  for name in cards(tab) { tab.click("Delete {name}") }
  for label in ["Songbooks", "Fairground"] { tab.click(label) }
  expect cards(tab) == ["Carousel", "Toffee Apple", "Helter-Skelter"]
}
