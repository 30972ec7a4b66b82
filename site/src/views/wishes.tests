import test_tabs { css, open_tab, wait }
import ../audio/speaker { Speaker }
import ../fixtures {
  Ear, hill, in_meter, letters, only_jingle, open_with, played, round_beside, round_in, tune_shown,
}
import ../music/meter { Meter }
import ../music/notes { spelled }
import ../music/songbooks { Songbook }

with test_tabs, Speaker = Ear {}

test "every tune of a parade honors all three pins" {
  tab = open_tab("/")
  tab.type("Quote at most", "5")
  for key in ["Opening: C", "Opening: D", "High point: A", "Last note: low G"] { tab.click(key) }
  expect tab.texts(css(".pinned")) == ["C, D", "A", "low G"]
  expect letters(tab, ".score .bar:has(.pin)") == "CDAG"
  tab.click("Start the parade")
  wait(1m)

  // The first four sounds were the keys.
  expect played().size > 10
  for tune in played()[4..] {
    pitches = tune.map(note => note.pitch)
    expect pitches.starts_with([3, 4]) and pitches.max() == 8 and pitches.last() == 0
  }
}

test "a key is hollow just when it would leave no tune" {
  tab = open_with(hill(note_count: 8))
  expect letters(tab, ".keyboard-opening :not(.dead-end)") == "CD"
  expect letters(tab, ".keyboard-high_point :not(.dead-end)") == "C"
  expect letters(tab, ".keyboard-last :not(.dead-end)") == "CE"
  tab.click("Last note: E")
  expect letters(tab, ".keyboard-opening :not(.dead-end)") == "C" and tune_shown(tab) == "CDEFGCBE"
  tab.click("Opening: D")
  expect tab.is_visible("No tune qualifies") and tab.is_disabled("Ring the bell")
  tab.click("Unpin: Last note")
  expect tune_shown(tab) == "DEFGCBEC" and tab.is_visible("This is the only tune that qualifies.")
}

test "a key is hollow if its only tune is a switched-off jingle in another rhythm" {
  tab = open_with(round_beside("C1 D3 E1 C4 D1 E1 C3 D4"))
  expect letters(tab, ".keyboard-opening :not(.dead-end)") == "DE"
  expect letters(tab, ".keyboard-last :not(.dead-end)") == "CE"
  expect tab.has_text(css(".house-rules"), "switched on or off, whatever the durations")
}

test "an opening stops at four notes" {
  tab = open_with(hill())
  for key in ["C", "D", "E", "F"] { tab.click("Opening: {key}") }
  expect tab.is_disabled("Opening: G")
  tab.click("Unpin: Opening")
  expect tab.is_enabled("Opening: G")
}

test "a new pin cuts short the tune that's playing, and the parade waits while there's none" {
  tab = open_with(hill())
  tab.click("Start the parade")
  tab.type("Quote at most", "4")
  expect Speaker.hush.calls.size == 2 and letters(tab, ".bar.lit") == ""
  wait(30s)
  expect played().size == 1
  tab.type("Quote at most", "5")
  wait(3s)
  expect played().size == 2
}

test "a key sounds its own chime" {
  tab = open_with(hill())
  for key in ["Opening: C", "High point: high D", "Last note: low G"] { tab.click(key) }
  expect played() == [spelled("C4"), spelled("D'4"), spelled("G,4")]
}

test "the arrows move along a row of keys" {
  tab = open_tab("/")
  tab.press_in("High point: G", "right")
  tab.press("enter")
  expect tab.texts(css(".pinned"))[1] == "A"
}

test "in Free time, Upbeat and Bars are disabled and do nothing, but keep their values" {
  tab = open_with(round_in(Meter {}))
  expect tab.value("Time") == "free" and not tab.is_checked("Upbeat") and tab.value("Bars") == ""
  expect letters(tab, ".meter option") == "FreeTwoThreeFourAny2345678"
  tab.type("Time", "Four")
  expect tune_shown(tab) == "CDECDECD" and tab.is_visible("This is the only tune that qualifies.")
  tab.click("Upbeat")
  expect tab.is_visible("One of 2 that qualify.")
  tab.type("Bars", "4")
  expect tab.is_visible("No tune qualifies")

  tab.type("Time", "Free")
  tab.reload()
  expect tab.is_disabled("Upbeat") and tab.is_disabled("Bars")
  expect tab.is_checked("Upbeat") and tab.value("Bars") == "4"
  expect tab.is_visible("One of 3 that qualify.")
  tab.type("Time", "Four")
  tab.type("Bars", "Any")
  expect tab.is_visible("One of 2 that qualify.")
}

test "a key is hollow if its only tune would begin a long note between beats" {
  tab = open_with(only_jingle("C1 D2 E1 C1", 10, Meter {}))
  expect tab.is_visible("One of 3 that qualify.")
  expect letters(tab, ".keyboard-opening :not(.dead-end)") == "CDE"
  tab.type("Time", "Two")
  expect tab.is_visible("One of 2 that qualify.")
  expect letters(tab, ".keyboard-opening :not(.dead-end)") == "DE"
}

test "four bars of Front porch can't open on B" {
  tab = open_with(in_meter(Songbook.front_porch.setup(), Meter { time: :four }))
  hollow_b = css(`.dead-end[aria-label="Opening: B"]`)
  expect tab.count(hollow_b) == 0
  tab.type("Bars", "4")
  expect tab.count(hollow_b) == 1
}

test "a change of time takes the rung tune off show, and cuts it short" {
  tab = open_with(round_in(Meter { time: :four }))
  for label in ["Ring the bell", "Upbeat"] { tab.click(label) }
  expect tune_shown(tab) is "ECDECDEC" | "DECDECDE"
  expect tab.is_visible("Ready for Grandma") and Speaker.hush.calls.size == 2
}

test "the house rules say what keeping time means" {
  tab = open_tab("/")
  for rule in [
    "one beat earlier with an upbeat",
    "across a bar line",
    "in four the third will do",
  ] {
    expect tab.has_text(css(".house-rules"), rule)
  }
}
