import test_tabs { css }
import ../fixtures {
  hill, in_meter, only_jingle, open_with, round_beside, round_in, saved_setup, tune_shown,
}
import ../music/meter { Meter }
import ../music/notes { spelled }
import ../music/rules { Pins }
import ../music/setup { Jingle }
import ../music/songbooks { Songbook }

with test_tabs

test "the bell offers each single change that would give it a tune" {
  tab = open_with(hill(quote_limit: 4))
  expect tab.texts(css(".offers button"))
    == ["Quote up to 5 notes 1 tune", "Make it 8 notes long 1 tune"]
  tab.click("Make it 8 notes long 1 tune")
  expect tune_shown(tab) == "DEFGCBEC" and tab.value("Tune length") == "8"
}

test "the length that's offered is the nearest that works" {
  expect open_with(hill(note_count: 12)).texts(css(".offers button"))
    == ["Make it 9 notes long 1 tune"]
}

test "of two lengths that are as near, the shorter is offered, after the pins" {
  var bell = only_jingle("C2 D2 C2", 10, Meter {})
  bell.wishes.pins = Pins { opening: [3], last: 3 }
  tab = open_with(bell)
  expect tab.is_visible("No tune qualifies")
  expect tab.texts(css(".offers button"))
    == ["Unpin the opening 1 tune", "Unpin the last note 1 tune", "Make it 9 notes long 1 tune"]
  tab.type("Tune length", "11")
  expect tune_shown(tab) == "CDCDCDCDCDC"
}

test "only the pin that's in the way is blamed" {
  tab = open_with(hill(pins: Pins { opening: [3], high_point: 7, last: 3 }))
  expect tab.texts(css(".offers button")) == ["Unpin the high point 1 tune"]
}

test "if no single change is enough, the bell offers to loosen everything" {
  tab = open_with(hill(note_count: 16, quote_limit: 2, pins: Pins { last: 0 }))
  expect tab.texts(css(".offers button")) == ["Loosen everything 2 tunes"]
}

test "if the jingles are at fault, the bell says that instead" {
  var broken = hill()
  broken.jingles[1].is_taught = false
  expect open_with(broken).has_text(css(".stumped"), "don't join up")
  broken.jingles = []
  expect open_with(broken).has_text(css(".stumped"), "nothing to learn from")
}

test "a limit of 2 leaves Haunted house no tune, and the offers have exact counts" {
  tab = open_with(Songbook.haunted_house.setup())
  tab.type("Time", "Free")
  expect tab.is_visible("One of 25,596 that qualify.")
  tab.type("Quote at most", "2")
  expect tab.is_visible("No tune qualifies")
  expect tab.texts(css(".offers button"))
    == ["Unpin the last note 985 tunes", "Quote up to 3 notes 8,015 tunes"]
}

// This has all three tunes of the round in it.
const long_round = "C2 D2 E2 C2 D2 E2 C2 D2 E2 C2"
const in_the_way = "A switched-off jingle stands in the way"

test "a switched-off jingle that rules out every tune is blamed, and not the others" {
  tab = open_with(round_beside(long_round))
  expect tab.is_visible("No tune qualifies") and tab.count(css(".offers button")) == 0
  expect tab.has_text(css(".stumped"), in_the_way) and not tab.has_text(css(".stumped"), "join up")
  tab.click("Delete Stale")
  expect tab.is_visible("One of 3 that qualify.")
}

test "a switched-off jingle is blamed beside the offers, which keep clear of it" {
  tab = open_with(round_beside("C1 D1 E1 C1 D1 E1 C1 D1", pins: Pins { opening: [3] }))
  expect tab.has_text(css(".stumped"), in_the_way)
  expect tab.texts(css(".offers button")) == ["Unpin the opening 2 tunes"]
  for label in ["Edit Stale", "Erase"] { tab.click(label) }
  expect tune_shown(tab) == "CDECDECD"
}

test "a switched-off jingle isn't blamed if deleting it would give no tune" {
  tab = open_with(round_beside("C1 D1 E1 C1 D1 E1 C1 D1", pins: Pins { last: 7 }))
  expect not tab.has_text(css(".stumped"), "switched")
  expect tab.texts(css(".offers button")) == ["Unpin the last note 2 tunes"]
}

test "if a switched-off jingle and a pin each rule out every tune, the bell says to mend both" {
  tab = open_with(round_beside(long_round, pins: Pins { last: 7 }))
  expect tab.has_text(css(".stumped"), "These jingles join up, but")
  tab.click("Delete Stale")
  expect tab.texts(css(".offers button")) == ["Unpin the last note 3 tunes"]
}

test "the round has no tune in three, so each other time is offered" {
  tab = open_with(round_in(Meter { time: :three }))
  expect tab.texts(css(".offers button"))
    == ["Keep time in two 1 tune", "Keep time in four 1 tune", "Play in Free time 3 tunes"]
  tab.click("Keep time in two 1 tune")
  expect saved_setup(tab) == round_in(Meter { time: :two }) and tune_shown(tab) == "CDECDECD"
}

test "any number of bars is offered, and a length that fills the chosen bars" {
  tab = open_with(round_in(Meter { time: :four, has_upbeat: true, bars: 4 }))
  expect tab.texts(css(".offers button")) == [
    "Make it 11 notes long 2 tunes",
    "Allow any number of bars 2 tunes",
    "Play in Free time 3 tunes",
  ]
  tab.click("Allow any number of bars 2 tunes")
  expect saved_setup(tab) == round_in(Meter { time: :four, has_upbeat: true })
}

test "Fairground has no tune in four bars of three, and the offers have exact counts" {
  tab = open_with(in_meter(Songbook.fairground.setup(), Meter { time: :three, bars: 4 }))
  expect tab.texts(css(".offers button")) == [
    "Make it 13 notes long 2 tunes", "Allow any number of bars 367 tunes",
    "Keep time in two 367 tunes", "Play in Free time 3,309 tunes",
  ]
}

test "a switched-off jingle is blamed for ruling out the only tune that keeps time" {
  var bell = round_in(Meter { time: :four })
  stale = spelled("C2 D2 E2 C2 D2 E2 C2 D2")
  bell.put(Jingle { ink: :coral, name: "Stale", notes: stale, is_taught: false })
  tab = open_with(bell)
  expect tab.is_visible("No tune qualifies") and tab.has_text(css(".stumped"), in_the_way)
  expect tab.texts(css(".offers button"))
    == ["Make it 9 notes long 1 tune", "Add an upbeat 2 tunes", "Play in Free time 2 tunes"]
}

test "an upbeat that's in the way can be dropped" {
  tab = open_with(round_in(Meter { time: :four, has_upbeat: true, bars: 3 }))
  for label in ["Last note: D", "Drop the upbeat 1 tune"] { tab.click(label) }
  expect saved_setup(tab).wishes.meter == Meter { time: :four, bars: 3 }
}

test "loosening everything frees the time, and leaves Upbeat and Bars their values" {
  tight = hill(note_count: 16, quote_limit: 2, pins: Pins { last: 0 })
  tab = open_with(in_meter(tight, Meter { time: :three, has_upbeat: true, bars: 2 }))
  expect tab.texts(css(".offers button")) == ["Loosen everything 2 tunes"]
  tab.click("Loosen everything 2 tunes")
  expect saved_setup(tab).wishes.meter == Meter { time: :free, has_upbeat: true, bars: 2 }
}
