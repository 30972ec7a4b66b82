import test_tabs { css, open_tab, wait }
import ../audio/speaker { Speaker }
import ../audio/synth { Sound }
import ../fixtures { Ear, hill, letters, open_with, played, tune_shown }
import ../music/model
import ../music/notes { Tune, letter, spelled }
import ../music/rules { Pins }
import ../music/songbooks { Songbook }

with test_tabs, Speaker = Ear {}

fn spelling(tune: Tune) -> Text { tune.map(note => letter(note.pitch)).join("") }

test "the page is silent until it's rung, and then plays the tune that it showed" {
  tab = open_tab("/")
  wait(10s)
  shown = tune_shown(tab)
  expect played().is_empty()
  tab.click("Ring the bell")
  expect played().map(spelling) == [shown]
  expect tune_shown(tab) == shown
}

test "after a change of pins, the next visitor gets the tune that's on show" {
  tab = open_tab("/")
  tab.click("Ring the bell")
  tab.click("Last note: E")
  tab.click("Listen")
  tab.click("Ring the bell")
  expect played().size == 4 and played()[3] == played()[2]
}

// Five tunes qualify, which differ only in their last note. The one that was just rung is the
// likeliest, and avoiding it once changed the next tune between its showing and its ringing.
test "the next visitor gets the tune on show, even if the last one's tune still qualifies" {
  set_time_limit(120s)
  var forked = hill(note_count: 8, pins: Pins { opening: [3] })
  forked.jingles[2].notes = spelled("B2 G1 B2 G1 B2 G1 B2 D4 B2 E4 B2 F4 B2 A4")
  tab = open_with(forked)
  for _ in 0..8 {
    for label in ["Last note: G", "Ring the bell", "Unpin: Last note"] { tab.click(label) }
    promised = tune_shown(tab)
    expect tab.is_visible("Ready for Grandma") and tab.is_visible("One of 5 that qualify.")
    tab.click("Ring the bell")
    expect played().last().map(spelling) == promised and tune_shown(tab) == promised
    tab.reload()
  }
}

test "the tune that was rung stays on show when a jingle is renamed, and takes the new name" {
  tab = open_with(hill(note_count: 8))
  for label in ["Ring the bell", "Edit Over"] { tab.click(label) }
  tab.type("Name", "Across")
  tab.click("Done")
  expect tab.is_visible("Rung for the postie") and tune_shown(tab) == spelling(played()[0])
  expect tab.texts(css(".underlines li"))[1] == "Across 3"
}

test "going back to earlier wishes doesn't bring back the tune that was rung under them" {
  tab = open_with(hill(note_count: 8))
  tab.click("Ring the bell")
  tab.type("Tune length", "9")
  for label in ["Ring the bell", "Undo", "Ring the bell"] { tab.click(label) }
  expect played().map(spelling).sorted() == ["CDEFGCBE", "CDEFGCBEC", "DEFGCBEC"]
}

test "each note lights up in time, both in the tune and where it was learned" {
  tab = open_with(hill())
  tab.click("Ring the bell")
  wait(500ms)
  expect letters(tab, ".score .bar.lit") == "D" and letters(tab, ".jingle.ink-amber .lit") == "D"

  // G is where the tune crosses from one jingle to the next.
  wait(900ms)
  expect letters(tab, ".score .bar.lit") == "G" and letters(tab, ".jingle .lit") == "GG"
  wait(2700ms)
  expect letters(tab, ".bar.lit") == ""
}

test "the lights keep to the tempo that's chosen" {
  tab = open_with(hill())
  tab.type("Tempo", "60")
  tab.click("Ring the bell")
  wait(2500ms)
  expect letters(tab, ".score .bar.lit") == "F"
  wait(7400ms)
  expect tab.is_visible("Ringing for the postie")
  wait(200ms)
  expect tab.is_visible("Rung for the postie")
}

test "the page doesn't open on the same tune every time" {
  tab = open_tab("/")
  first = tune_shown(tab)
  tab.reload()
  expect tune_shown(tab) != first
}

test "the parade rings a new and lawful tune for each visitor, until it's stopped" {
  tab = open_tab("/")
  tab.click("Start the parade")
  wait(2m)
  tab.click("Stop the parade")
  (rung, book) = (played(), Songbook.front_porch.setup())
  expect rung.size > 12 and Set.of(rung).size == rung.size
  expect rung.all(tune => model.obeys(book, tune))
  wait(1m)
  expect played() == rung and letters(tab, ".bar.lit") == ""
}

test "starting the parade twice doesn't make two parades" {
  tab = open_with(hill())
  for label in ["Start the parade", "Stop the parade", "Start the parade"] { tab.click(label) }
  wait(13s)  // A tune takes four seconds, and the pause takes two.
  expect played().size == 4
}

test "a parade lets the tune that's ringing finish, and can be stopped while no tune qualifies" {
  tab = open_with(hill())
  for label in ["Ring the bell", "Start the parade"] { tab.click(label) }
  expect played().size == 1
  tab.type("Quote at most", "4")
  for label in ["Stop the parade", "Undo"] { tab.click(label) }
  wait(10s)
  expect played().size == 1
}

test "a change in another tab stops the parade's tune, and the next one obeys it" {
  porch = open_with(hill())
  porch.click("Start the parade")
  open_tab("/").type("Tune length", "8")
  expect letters(porch, ".bar.lit") == ""
  promised = tune_shown(porch)
  wait(3s)
  expect promised.size == 8 and played().map(spelling) == ["CDEFGCBEC", promised]
}

test "listening again repeats the tune, in the voice and tempo that were chosen" {
  tab = open_tab("/")
  tab.click("Ring the bell")
  tab.type("Voice", "Marimba")
  tab.type("Tempo", "90")
  tab.click("Listen")
  expect played()[1] == played()[0]
  expect Speaker.play.calls[1].args.sound == Sound { voice: :marimba, tempo: 90 }
}

test "an underline picks out its notes in the jingle, and plays them" {
  tab = open_with(hill())
  tab.hover("Hear 3 notes from Over")
  expect letters(tab, ".jingle .bar:not(.dimmed)") == "GCB"
  tab.click("Hear 3 notes from Over")
  expect played() == [spelled("G2 C'2 B2")] and letters(tab, ".jingle.ink-coral .lit") == "G"
  tab.click("Play Down")
  expect played()[1] == spelled("D'1 B2 E4 C4") and tab.count(css(".dimmed")) == 0
}
