import test_tabs { css, open_tab, wait }
import ../audio/speaker { Speaker }
import ../audio/synth { Sound }
import ../fixtures { Ear, hill, letters, open_with, played, tune_shown }

with test_tabs, Speaker = Ear {}

test "the guest book has the last eight tunes, newest first" {
  tab = open_tab("/")
  for _ in 0..10 { tab.click("Ring the bell") }
  entries = tab.texts(css(".who"))
  expect entries.size == 8 and entries[0] == "#10 for the postie" and entries[7] == "#3 for a goose"
  expect letters(tab, ".visit:first-child .bar") == tune_shown(tab)
  tab.click("Play tune 3")
  expect played()[10] == played()[2]
}

test "only the entry that's being played lights up" {
  tab = open_with(hill())
  for label in ["Ring the bell", "Ring the bell", "Play tune 1"] { tab.click(label) }
  wait(500ms)
  expect letters(tab, ".visit:last-child .lit") == "D" and tab.count(css(".bar.lit")) == 1
}

test "a tune stays as it was rung, even when its jingles are gone" {
  tab = open_with(hill())
  tab.click("Ring the bell")
  tab.click("Delete Up")
  expect letters(tab, ".visit .bar.ink-amber") == "CDEFG"
}

test "a tune is saved as a sound file, at the tempo that's chosen" {
  tab = open_with(hill())
  tab.click("Ring the bell")
  tab.type("Tempo", "60")
  tab.click(each("Save tune 1", "Save sound"))
  [file] = tab.downloads() else panic("one file was saved")

  // The tune takes ten seconds, and two more to die away.
  expect file.name == "doorbell.wav" and file.body.size == 44 + 12 * 32_000 * 2
}

test "each Save button saves the tune that it stands beside, in the voice that's chosen" {
  tab = open_tab("/")
  for _ in 0..3 { tab.click("Ring the bell") }
  tab.type("Voice", "Marimba")
  tab.type("Tempo", "200")

  // The tune on show is now one that nobody has rung.
  tab.type("Tune length", "8")
  tab.click("Listen")
  expect Set.of(played()).size == 4

  for label in ["Save tune 1", "Save tune 2", "Save tune 3", "Save sound"] { tab.click(label) }
  sound = Sound { voice: :marimba, tempo: 200 }
  recordings = played().map(tune => wav.encode(synth.render(tune, sound), 32_000))
  expect tab.downloads().map(file => recordings.find(file.body)) == [0, 1, 2, 3]
}
