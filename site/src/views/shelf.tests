import json
import test_tabs { css, open_blank_tab, open_tab }
import ../fixtures { cards, hill, open_with, tune_shown }

with test_tabs

test "a jingle that's switched off stays on the shelf, but teaches nothing" {
  tab = open_with(hill())
  tab.click("Teach Over")
  expect cards(tab) == ["Up", "Over", "Down"] and tab.is_visible("No tune qualifies")
  tab.click("Teach Over")
  expect tune_shown(tab) == "CDEFGCBEC"
}

test "deleting a jingle can be undone and redone" {
  tab = open_with(hill())
  expect tab.is_disabled("Undo")
  tab.click("Delete Over")
  expect cards(tab) == ["Up", "Down"]
  tab.press("ctrl+z")
  expect cards(tab) == ["Up", "Over", "Down"]
  tab.click("Redo")
  tab.reload()
  expect cards(tab) == ["Up", "Down"]
}

test "a songbook asks before it replaces the owner's jingles, but not another songbook's" {
  tab = open_with(hill())
  for label in ["Songbooks", "Fairground", "Keep mine"] { tab.click(label) }
  expect cards(tab) == ["Up", "Over", "Down"]
  for label in ["Songbooks", "Fairground", "Replace"] { tab.click(label) }
  expect cards(tab) == ["Carousel", "Toffee Apple", "Helter-Skelter"]
  for label in ["Songbooks", "Haunted house"] { tab.click(label) }
  expect cards(tab)[0] == "Creaky Stair" and tune_shown(tab).ends_with("A")
}

test "a songbook asks before it replaces the pins that the owner put on another's jingles" {
  tab = open_tab("/")
  for label in ["Opening: C", "Opening: D", "High point: A"] { tab.click(label) }
  for label in ["Songbooks", "Fairground", "Keep mine"] { tab.click(label) }
  expect tab.texts(css(".pinned")) == ["C, D", "A", "C"]
}

test "a songbook fills a shelf that has been emptied, without asking" {
  tab = open_tab("/")
  for name in cards(tab) { tab.click("Delete {name}") }
  for label in ["Songbooks", "Fairground"] { tab.click(label) }
  expect cards(tab) == ["Carousel", "Toffee Apple", "Helter-Skelter"]
}

test "sliding a slider is one step to undo" {
  tab = open_tab("/")
  for length in ["13", "14", "15"] { tab.type("Tune length", length) }
  tab.click("Undo")
  expect tab.value("Tune length") == "12" and tab.is_disabled("Undo")
}

test "each slider has its own step to undo, and so does a slide that follows an undo" {
  tab = open_tab("/")
  tab.type("Tune length", "13")
  tab.type("Quote at most", "5")
  tab.click("Undo")
  expect tab.texts(css(".limits .set")) == ["4 notes", "13 notes"]
  tab.type("Quote at most", "6")
  tab.click("Undo")
  expect tab.texts(css(".limits .set")) == ["4 notes", "13 notes"]
  tab.press("ctrl+shift+z")
  expect tab.texts(css(".limits .set")) == ["6 notes", "13 notes"]
}

test "looking through a jingle leaves nothing to undo" {
  tab = open_with(hill())
  for label in ["Edit Up", "Previous note", "Done"] { tab.click(label) }
  expect tab.is_disabled("Undo")
}

test "two tabs keep each other's changes, and neither can undo the other's" {
  first = open_with(hill())
  second = open_tab("/")
  first.click("Delete Up")
  second.click("Delete Down")
  expect cards(first) == ["Over"] and cards(second) == ["Over"] and first.is_disabled("Undo")
}

test "a saved setup that breaks the limits is set aside" {
  (good, bad) =
    each((`"quote_limit":5`, `"quote_limit":99`), ("coral", "amber"), (`"pitch":3`, `"pitch":12`))
  tab = open_tab("/")
  tab.store(each(:unsent, :local), "doorbell", json.encode(hill()).replace(good, bad))
  tab.reload()
  expect cards(tab)[0] == "Westminster" and tab.has_text(css(".alert"), "couldn't be read")
  tab.click("Delete Fanfare")
  expect tab.count(css(".alert")) == 0
}

test "what an earlier release saved is carried on, and left as it was for a rollback" {
  tab = open_blank_tab()
  tab.store(:local, "doorbell", json.encode(hill()))
  tab.store(:local, "sound", `{"voice":"marimba","tempo":90}`)
  tab.visit("/")
  tab.type("Tune length", "8")
  tab.type("Tempo", "100")
  tab.reload()
  expect cards(tab) == ["Up", "Over", "Down"] and tab.value("Tune length") == "8"
  expect tab.value("Voice") == "marimba" and tab.value("Tempo") == "100"
  expect tab.stored(:local, "doorbell") == json.encode(hill())
}
