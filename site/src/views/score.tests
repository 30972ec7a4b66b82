import test_tabs { css, open_tab }
import ../fixtures { barred, cards, hill, letters, open_with, round_in, style_of, tune_shown }
import ../music/meter { Meter }

with test_tabs

test "a first visit shows four jingles and a tune that ends on C" {
  tab = open_tab("/")
  expect cards(tab) == ["Westminster", "Hopscotch", "Fanfare", "Lullaby"]
  expect letters(tab, ".jingle.ink-amber .bar") == "ECDGGDEC"
  expect tune_shown(tab).size == 12 and tune_shown(tab).ends_with("C")
}

test "each note has its place, and the color of its jingle" {
  tab = open_with(hill())
  expect tune_shown(tab) == "CDEFGCBEC"
  expect letters(tab, ".score .bar.ink-amber") == "CDEFG"
  expect letters(tab, ".score .bar.then-mint") == "BEC"
  expect style_of(tab, ".score .ink-amber.then-coral") == "left:30%;width:10%;--pitch:7;"
}

test "a screen reader is told each note of the tune" {
  expect open_with(hill()).attribute(css(".score .paper"), "aria-label")
    == "C, 1 beat; D, ½ beat; E, ½ beat; F, 1 beat; G, 1 beat; high C, 1 beat; B, 1 beat; "
      + "E, 2 beats; C, 2 beats"
}

test "each underline spans its fragment, and names its jingle" {
  tab = open_with(hill())
  expect tab.texts(css(".underlines li")) == ["Up 5", "Over 3", "Down 3"]
  expect style_of(tab, ".underlines .ink-amber") == "left:0%;width:40%;"
  expect style_of(tab, ".underlines .ink-coral") == "left:30%;width:30%;"
  expect style_of(tab, ".underlines .ink-mint") == "left:50%;width:50%;"
}

test "when no tune qualifies, the bell says so and shows none" {
  tab = open_with(hill(quote_limit: 4))
  expect tab.is_visible("No tune qualifies") and tune_shown(tab) == ""
}

test "the bar lines follow the time at once, and Free time has none" {
  tab = open_with(round_in(Meter { time: :four }))
  expect barred(tab, ".score") == "CDE|CDE|CD"
  tab.type("Time", "Two")
  expect barred(tab, ".score") == "C|DE|C|DE|C|D"
  tab.type("Time", "Free")
  expect barred(tab, ".score").size == 8
}

test "an upbeat has a bar line after it" {
  (first, drawn) = each((5, "E|CDE|CDE|C"), (4, "D|ECD|ECD|E"))
  var bell = round_in(Meter { time: :four, has_upbeat: true })
  bell.wishes.pins.opening = [first]
  expect barred(open_with(bell), ".score") == drawn
}

test "a screen reader is told where the bar lines are" {
  expect open_with(round_in(Meter { time: :four })).attribute(css(".score .paper"), "aria-label")
    == "C, 2 beats; D, 1 beat; E, 1 beat; bar line; ".repeat(2) + "C, 2 beats; D, 1 beat"
}

test "the legend names each jingle that's switched on, in its color" {
  tab = open_tab("/")
  expect tab.texts(css(".legend li")) == ["Westminster", "Hopscotch", "Fanfare", "Lullaby"]
  tab.click("Teach Hopscotch")
  expect ["amber", "coral", "mint", "sky"].map(ink => letters(tab, ".legend .ink-{ink}"))
    == ["Westminster", "", "Fanfare", "Lullaby"]
  expect tab.is_visible(css(".legend"))
  tab.type("Bars", "8")
  expect tab.is_visible("No tune qualifies") and not tab.is_visible(css(".legend"))
}
