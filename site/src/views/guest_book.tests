import random
import test_tabs { BoundingBox, BrowserTab, css, open_tab, wait }
import ../audio/speaker { Speaker }
import ../audio/synth { Sound }
import ../fixtures {
  Ear, barred, hill, letters, named, open_touch_screen, open_with, played,
  press_where_the_pointer_is, recording, ring_and_keep, ring_to, round_in, stresses, tune_shown,
}
import ../music/meter { Meter }
import ../music/notes { spelled }

with test_tabs, Speaker = Ear {}

test "the guest book has the last eight tunes, newest first" {
  tab = open_tab("/")
  for _ in 0..10 { tab.click("Ring the bell") }
  entries = tab.texts(css(".who"))
  expect entries.size == 8 and entries[0] == "#10 for the postie" and entries[7] == "#3 for a goose"
  expect letters(tab, ".visit:first-child .bar") == tune_shown(tab)
  tab.click("Play tune 3")
  expect played()[10] == played()[2]
}

test "only the entry that's being played lights up" {
  tab = open_with(hill())
  for label in ["Ring the bell", "Ring the bell", "Play tune 1"] { tab.click(label) }
  wait(500ms)
  expect letters(tab, ".visit:last-child .lit") == "D" and tab.count(css(".bar.lit")) == 1
}

test "a tune stays as it was rung, even when its jingles are gone" {
  tab = open_with(hill())
  tab.click("Ring the bell")
  tab.click("Delete Up")
  expect letters(tab, ".visit .bar.ink-amber") == "CDEFG"
}

test "the first beat of each bar is stressed, whether the tune is rung, listened to or saved" {
  tab = open_with(round_in(Meter { time: :four, has_upbeat: true }))
  for label in ["Listen", "Ring the bell", "Save sound"] { tab.click(label) }
  expect stresses() == [[1, 4, 7], [1, 4, 7]]
  expect tab.downloads().map(file => file.body == recording(played()[0], Sound {}, [1, 4, 7]))
    == [true]
}

test "jingles, fragments and keys have no stresses" {
  tab = open_with(round_in(Meter { time: :four }))
  tab.click(css(".underlines li:first-child button"))
  for label in ["Play Round", "Opening: C", "Edit Round", "Play"] { tab.click(label) }
  expect stresses().map(stressed => stressed.size) == [0, 0, 0, 0]
}

test "a tune keeps the bar lines and stresses that it was rung with, and isn't new in Free time" {
  tab = open_with(round_in(Meter { time: :four }))
  tab.click("Ring the bell")
  tab.type("Time", "Free")
  for _ in 0..2 { tab.click("Ring the bell") }
  drawn = [1, 2, 3].map(row => barred(tab, ".visit:nth-child({row})"))
  expect drawn[..2].sorted() == ["DECDECDE", "ECDECDEC"] and drawn[2] == "CDE|CDE|CD"

  for label in ["Play tune 1", "Save tune 1"] { tab.click(label) }
  expect stresses() == [[0, 3, 6], [], [], [0, 3, 6]]
  as_rung = recording(spelled("C4 D2 E2 C4 D2 E2 C4 D2"), Sound {}, [0, 3, 6])
  expect tab.downloads().map(file => file.body == as_rung) == [true]
}

test "a rung tune that's still on show takes the new time there, but not in the guest book" {
  tab = open_with(round_in(Meter { time: :four }))
  tab.click("Ring the bell")
  tab.type("Time", "Two")
  expect barred(tab, ".score") == "C|DE|C|DE|C|D" and barred(tab, ".visit") == "CDE|CDE|CD"
  for label in ["Listen", "Play tune 1"] { tab.click(label) }
  expect stresses()[1..] == [[0, 1, 3, 4, 6, 7], [0, 3, 6]]
}

test "each visitor who has come has a place in the line of names, with a tune or without" {
  tab = open_tab("/")
  ring_to(tab, 3)
  line = css(".regulars > span")
  expect tab.texts(line)[0] == "Press a heart to keep a visitor's tune."
  expect tab.count(line) == 1 + 3 and tab.count(css(".vacant")) == 3
  tab.click("Keep tune 2")
  expect tab.texts(line) == ["Tunes kept for", "", "Grandma", ""]
  ring_to(tab, 12)
  expect tab.texts(line)[2] == "Grandma"
  expect tab.count(line) == 1 + 9 and tab.count(css(".vacant")) == 8
}

test "more clicks where the postie's Let go was lose nobody else's tune" {
  tab = open_tab("/")
  ring_and_keep(tab, 3)
  tab.hover("Let go of the tune for the postie")
  for pause in [0s, 600ms, 2s] {
    wait(pause)
    press_where_the_pointer_is(tab)
    expect named(tab) == ["Grandma", "a goose"]
  }
}

test "another visitor's Let go works at once" {
  tab = open_tab("/")
  ring_and_keep(tab, 3)
  for who in ["the postie", "Grandma"] { tab.click("Let go of the tune for {who}") }
  expect named(tab) == ["a goose"]
}

test "the hearts and all nine names fit a phone" {
  set_time_limit(120s)
  tab = open_touch_screen(320, 640)
  ring_and_keep(tab, 9)
  tab.type("Tune length", "8")
  expect named(tab).count(name => name.ends_with("(tune doesn't qualify)")) == 9
  for part in ["html", ".regulars", ".visit:first-child header", ".visit:first-child .who"] {
    expect not tab.overflows_horizontally(css(part))
  }
}

test "on a phone, the first heart stays under the finger, and the line of names keeps its height" {
  tab = open_touch_screen(320, 640)
  ring_to(tab, 1)
  tab.hover("Keep tune 1")
  (heart, hint) = (tab.bounding_box("Keep tune 1"), tab.bounding_box(css(".regulars")))
  tab.click("Keep tune 1")
  expect tab.bounding_box("Keep tune 1") == heart
  expect tab.bounding_box(css(".regulars")).height == hint.height
}

test "on a phone, none of eight hearts moves as it's tapped" {
  set_time_limit(120s)
  tab = open_touch_screen(390, 844)
  ring_to(tab, 8)
  for number in 1..=8 {
    heart = "Keep tune {number}"
    tab.hover(heart)
    before = tab.bounding_box(heart)
    tab.tap(heart)
    expect tab.bounding_box(heart) == before
  }

  expect named(tab) == Visitor.all[..8].map(who => Text(who.title))
}

// Where each heart and each Let go is on the page, however far that's scrolled.
fn places_of_buttons(tab: BrowserTab) -> Map<Text, BoundingBox> {
  top = tab.bounding_box(css("html")).y
  let_gos = named(tab).map(name => "Let go of the tune for {name.cut_text(" (").0}")
  hearts = tab.texts(css(".who b")).map(number => "Keep tune {number.replace("#", "")}")
  labels = let_gos + hearts
  var places = Map<Text, BoundingBox>()
  for at, box in tab.bounding_boxes(css(".regular button, .visit [aria-pressed]")) {
    places[labels[at]] = BoundingBox { ..box, y: (box.y - top).round() }
  }

  places
}

// A change of limit puts the postie's kept tune on show, so letting it go changes the words under
// the heading. A change of time leaves some tunes waiting, with a note beside the name.
test "between rings, each heart and each Let go has a place of its own, whatever is pressed" {
  set_time_limit(120s)
  (width, height) = each((320, 568), (450, 800), (740, 340), (1000, 1600))
  tab = open_with(round_in(Meter {}))
  tab.resize(width, height)
  ring_and_keep(tab, 9)
  tab.type("Quote at most", "6")
  places = places_of_buttons(tab)
  expect places.size == 9 + 8
  var shown = places.keys()
  var rng = random.new(width)
  for press in 0..12 {
    if press == 6 {
      tab.type("Time", "Four")
      expect named(tab).any(name => name.ends_with("qualify)"))
    }

    tab.hover(shown[if press == 0 { 0 } else { rng.below(shown.size) }])
    scroll = tab.bounding_box(css("html")).y
    press_where_the_pointer_is(tab)
    expect tab.bounding_box(css("html")).y == scroll
    now = places_of_buttons(tab)
    for label, place in now { expect places.get(label) == place }
    shown = now.keys()
  }
}
