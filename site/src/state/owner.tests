// Saving: what outlasts a reload, what other tabs see, and what earlier releases left behind.
import json
import test_tabs { css, open_blank_tab, open_tab }
import ../fixtures { cards, hill, in_meter, letters, open_with, saved_setup, tune_shown }
import ../music/meter { Meter }
import ../music/songbooks { Songbook }

with test_tabs

test "the sliders set the length and the limit, which are kept after a reload" {
  tab = open_tab("/")
  tab.type("Tune length", "15")
  tab.type("Quote at most", "2")
  tab.reload()
  expect tab.texts(css(".limits .set")) == ["2 notes", "15 notes"]
  expect tab.has_text(css(".house-rules"), "No more than 2 notes")
  expect tune_shown(tab).size == 15 and letters(tab, ".underline small") == "2".repeat(14)
}

test "two tabs keep each other's changes, and neither can undo the other's" {
  first = open_with(hill())
  second = open_tab("/")
  first.click("Delete Up")
  second.click("Delete Down")
  expect cards(first) == ["Over"] and cards(second) == ["Over"] and first.is_disabled("Undo")
}

test "a saved setup that breaks the limits is set aside" {
  (good, bad) =
    each((`"quote_limit":5`, `"quote_limit":99`), ("coral", "amber"), (`"pitch":3`, `"pitch":12`))
  tab = open_tab("/")
  tab.store(each(:unsent, :local), "doorbell", json.encode(hill()).replace(good, bad))
  tab.reload()
  expect cards(tab)[0] == "Westminster" and tab.has_text(css(".alert"), "couldn't be read")
  tab.click("Delete Fanfare")
  expect tab.count(css(".alert")) == 0
}

test "what an earlier release saved is carried on, and left as it was for a rollback" {
  tab = open_blank_tab()
  tab.store(:local, "doorbell", json.encode(hill()))
  tab.store(:local, "sound", `{"voice":"marimba","tempo":90}`)
  tab.visit("/")
  tab.type("Tune length", "8")
  tab.type("Tempo", "100")
  tab.reload()
  expect cards(tab) == ["Up", "Over", "Down"] and tab.value("Tune length") == "8"
  expect tab.value("Voice") == "marimba" and tab.value("Tempo") == "100"
  expect tab.stored(:local, "doorbell") == json.encode(hill())
}

test "Front porch as it was saved before the bell kept time opens in Free time" {
  porch = in_meter(Songbook.front_porch.setup(), Meter {})
  (jingles, _) = json.encode(porch).cut_text(`"wishes"`)
  tab = open_tab("/")
  tab.store(
    each(:unsent, :local),
    "doorbell",
    jingles + `"wishes":{"note_count":12,"quote_limit":4,"pins":{"opening":[],"last":3}}}`,
  )
  tab.reload()
  expect tab.value("Time") == "free" and tab.is_visible("One of 59,787 that qualify.")
  expect saved_setup(tab) == porch

  for (control, choice, count) in [
    ("Time", "Four", "6,970"), ("Bars", "4", "983"), ("Time", "Free", "59,787"),
  ] {
    tab.type(control, choice)
    expect tab.is_visible("One of {count} that qualify.")
  }

  tab.click("Undo")
  expect tab.is_visible("One of 983 that qualify.")
  tab.reload()
  expect tab.is_visible("One of 983 that qualify.")
}
