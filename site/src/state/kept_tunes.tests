// Kept tunes: who gets which, and when. guest_book.tests has where the hearts and names sit.
import random
import test_tabs { BrowserTab, becomes_true, css, open_tab, wait }
import ../audio/speaker { Speaker }
import ../audio/synth { Sound }
import ../fixtures {
  Ear, barred, hill, named, open_with, played, recording, ring_and_keep, ring_to, round_beside,
  round_in, saved_setup, stresses, tally_shown,
}
import ../music/meter { Meter }
import ../music/model
import ../music/notes { Tune }
import ../music/rules { Pins }

with test_tabs, Speaker = Ear {}

fn hearted(tab: BrowserTab) -> List<Text> {
  tab.texts(css(".visit:has([aria-pressed=true]) .who b"))
}

// These go by the numbers in the guest book, so long as nothing but the bell has sounded.
fn tune(number: Size) -> Tune { played()[number - 1] }

fn is_new(number: Size) -> Bool { not played()[..number - 1].has(tune(number)) }

fn drawn(tab: BrowserTab) -> (Text, List<Text>) {
  (barred(tab, ".score"), tab.texts(css(".underlines li")))
}

test "Grandma gets her tune each time she comes, and everyone else gets a new one" {
  set_time_limit(120s)
  tab = open_tab("/")
  ring_to(tab, 1)
  expect tally_shown(tab) == "One of 6,970 that qualify."
  ring_to(tab, 2)
  tab.click("Keep tune 2")
  hers = drawn(tab)
  for number in 3..=20 {
    tab.click("Ring the bell")
    if number is 11 | 20 {
      expect tune(number) == tune(2) and stresses()[number - 1] == stresses()[1]
      expect drawn(tab) == hers and hearted(tab) == ["#{number}"]
      expect tab.is_visible("Ringing for Grandma")
      expect tally_shown(tab) == "Kept for Grandma. One of 6,970 that qualify."
    } else {
      expect is_new(number) and tally_shown(tab) == "One of 6,970 that qualify."
    }
  }

  expect Set.of(played()).size == 18
}

test "keeping a tune and letting one go don't stop the sound or the parade" {
  tab = open_tab("/")
  tab.click("Start the parade")
  wait(500ms)
  hushes = Speaker.hush.calls.size
  for _ in 0..3 { tab.click("Keep tune 1") }
  wait(Sound {}.time_of(tune(1)) - 600ms)
  expect tab.is_visible("Ringing for the postie") and Speaker.hush.calls.size == hushes
  expect becomes_true(2m, () => played().size == 10)
  expect tune(10) == tune(1) and tab.is_visible("Stop the parade")
}

test "each heart keeps and lets go of its own visitor's tune" {
  tab = open_tab("/")
  ring_to(tab, 3)
  expect named(tab).is_empty() and hearted(tab).is_empty()
  for number in [3, 1, 2] { tab.click("Keep tune {number}") }
  expect named(tab) == ["the postie", "Grandma", "a goose"] and hearted(tab) == ["#3", "#2", "#1"]
  tab.click("Keep tune 1")
  expect named(tab) == ["Grandma", "a goose"] and hearted(tab) == ["#3", "#2"]
  ring_to(tab, 12)
  expect is_new(10) and tune(11) == tune(2) and tune(12) == tune(3)
}

test "a tune can be let go after its entry has left the book" {
  tab = open_tab("/")
  ring_to(tab, 2)
  tab.click("Keep tune 2")
  ring_to(tab, 10)
  expect hearted(tab).is_empty() and named(tab) == ["Grandma"]
  tab.click("Let go of the tune for Grandma")
  expect named(tab).is_empty()
  ring_to(tab, 11)
  expect is_new(11) and tally_shown(tab) == "One of 6,970 that qualify."
}

test "a kept tune is rung even if the last visitor had it, and isn't called a repeat" {
  tab = open_with(round_in(Meter { time: :four, has_upbeat: true }))
  all_rung = "All 2 tunes that qualify have been rung, so they're coming round again."
  ring_to(tab, 2)
  tab.click("Keep tune 2")
  ring_to(tab, 10)
  expect tally_shown(tab) == all_rung and tab.is_visible("Ringing for the postie")
  ring_to(tab, 11)
  expect tally_shown(tab) == "Kept for Grandma. One of 2 that qualify."
  ring_to(tab, 12)
  expect tally_shown(tab) == all_rung
  expect tune(1) != tune(2) and played()[9..] == [tune(2), tune(2), tune(1)]
}

test "a kept tune is rung and saved in the voice and tempo that are chosen now" {
  tab = open_tab("/")
  ring_and_keep(tab, 1)
  tab.type("Voice", "Marimba")
  tab.type("Tempo", "100")
  ring_to(tab, 10)
  tab.click(each("Save tune 10", "Save sound"))
  sound = Sound { voice: :marimba, tempo: 100 }
  expect tune(10) == tune(1) and Speaker.play.calls[9].args.sound == sound
  expect tab.downloads().map(file => file.body == recording(tune(1), sound, stresses()[0]))
    == [true]
}

test "a tune that's let go while it's on show stays there, and is no longer called kept" {
  tab = open_tab("/")
  ring_and_keep(tab, 1)
  ring_to(tab, 10)
  shown = drawn(tab)
  tab.click("Keep tune 10")
  expect tally_shown(tab) == "One of 6,970 that qualify." and drawn(tab) == shown
}

test "after a change, the next visitor's kept tune is on show as theirs, in the new time" {
  tab = open_with(round_in(Meter { time: :four, has_upbeat: true }))
  ring_to(tab, 2)
  tab.click("Keep tune 2")
  ring_to(tab, 10)
  tab.type("Time", "Free")
  expect tab.is_visible("Ready for Grandma")
  expect tally_shown(tab) == "Kept for Grandma. One of 3 that qualify."
  promised = drawn(tab)
  ring_to(tab, 11)
  expect tune(11) == tune(2) and drawn(tab) == promised
  expect stresses()[10].is_empty() and hearted(tab) == ["#11"]
}

test "a kept tune that would break a rule waits, and is rung again once it qualifies" {
  set_time_limit(120s)
  tab = open_tab("/")
  ring_and_keep(tab, 1)
  ring_to(tab, 9)
  match each("pin", "length", "time", "jingles") {
    "pin" => tab.click("Last note: E")
    "length" => tab.type("Tune length", "8")
    "time" => tab.click("Upbeat")
    else => for label in ["Songbooks", "Fairground"] { tab.click(label) }
  }

  expect not model.obeys(saved_setup(tab), tune(1))
  expect named(tab) == ["the postie (tune doesn't qualify)"]
  expect tab.is_visible("Ready for the postie") and tally_shown(tab).starts_with("One of")
  ring_to(tab, 10)
  expect is_new(played().size) and model.obeys(saved_setup(tab), tune(played().size))
  expect tally_shown(tab).starts_with("One of") and hearted(tab).is_empty()

  tab.click("Undo")
  ring_to(tab, 19)
  expect named(tab) == ["the postie"] and played().last() == tune(1)
}

test "a kept tune waits while it would quote too much, and while no tune qualifies" {
  tab = open_with(round_beside("C1 D1 E1 C1 D1 E1 C1", pins: Pins { opening: [3] }))
  ring_and_keep(tab, 1)
  ring_to(tab, 9)
  for label in ["Edit Stale", "Write: D", "Done"] { tab.click(label) }
  expect tab.is_visible("No tune qualifies") and tab.is_disabled("Ring the bell")
  expect named(tab) == ["the postie (tune doesn't qualify)"]
}

test "a heart on a visitor's later tune takes the place of the one that they kept" {
  tab = open_tab("/")
  ring_and_keep(tab, 1)
  tab.type("Tune length", "8")
  ring_to(tab, 10)
  for label in ["Keep tune 10", "Undo"] { tab.click(label) }
  expect named(tab) == ["the postie (tune doesn't qualify)"] and hearted(tab) == ["#10"]
}

// Three tunes qualify in Free time and one in four, so kept tunes often wait or come round again.
test "any mix of rings, hearts and times gives each visitor the tune that a plain model does" {
  set_time_limit(120s)
  var rng = random.new(each(1, 2))
  tab = open_with(round_in(Meter {}))
  var kept: List<Tune?> = List.filled(9, none)
  ring_to(tab, 1)
  for _ in 0..70 {
    rung = played()
    if rng.chance(0.2) {
      tab.type("Time", if rng.chance(0.6) { "Free" } else { "Four" })
    }

    if rng.chance(0.4) {
      at = rng.between(max(rung.size - 8, 0), rung.size - 1)
      tab.click("Keep tune {at + 1}")
      kept[at % 9] = if kept[at % 9] == rung[at] { none } else { rung[at] }
    }

    lawful = model.all_tunes(saved_setup(tab))
    own = lawful.filter(it => it == kept[rung.size % 9])
    fresh = lawful.filter(it => not rung.has(it))
    oldest = lawful.sorted_by(it => rung.find_last_where(heard => heard == it) else -1)[..1]
    allowed = if not own.is_empty() { own } else if not fresh.is_empty() { fresh } else { oldest }
    tab.click("Ring the bell")
    expect allowed.has(tune(rung.size + 1))
    expect tally_shown(tab).starts_with("Kept for") == not own.is_empty()
    expect named(tab).size == kept.count(it => it is not none)
  }
}

test "letting go of the tune on show lets Listen finish, and lights no note of the next tune" {
  tab = open_tab("/")
  ring_and_keep(tab, 1)
  ring_to(tab, 9)
  for label in ["Unpin: Last note", "Listen"] { tab.click(label) }
  expect played().last() == tune(1) and tab.count(css(".score .lit")) == 1
  tab.click("Let go of the tune for the postie")
  expect tab.is_visible("Ready for the postie") and tally_shown(tab).starts_with("One of")
  expect tab.count(css(".chime.struck")) == 1 and tab.count(css(".bar.lit")) == 0
}

test "the only tune that qualifies can be kept" {
  tab = open_with(hill())
  ring_and_keep(tab, 1)
  ring_to(tab, 10)
  expect tally_shown(tab) == "Kept for the postie. This is the only tune that qualifies."
}

test "a heart isn't pressed for another visitor who had the same tune" {
  tab = open_with(hill())
  ring_to(tab, 2)
  tab.click("Keep tune 2")
  expect played()[0] == played()[1] and hearted(tab) == ["#2"]
}

test "a tune is kept and let go by keyboard, and the focus stays near" {
  tab = open_tab("/")
  ring_to(tab, 1)
  tab.press_in("Keep tune 1", each("enter", "space"))
  expect hearted(tab) == ["#1"] and tab.is_focused("Keep tune 1")
  tab.press_in("Let go of the tune for the postie", "enter")
  expect hearted(tab).is_empty() and tab.is_focused(css(".regulars"))
}

test "a kept tune is nothing to undo, belongs to its tab, and is forgotten by a reload" {
  tab = open_tab("/")
  ring_and_keep(tab, 1)
  expect tab.is_disabled("Undo")
  other = open_tab("/")
  ring_to(other, 1)
  expect named(other).is_empty() and named(tab) == ["the postie"]
  tab.reload()
  expect named(tab).is_empty()
  ring_to(tab, 1)
  expect named(tab).is_empty() and hearted(tab).is_empty()
}
