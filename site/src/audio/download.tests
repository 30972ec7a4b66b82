import test_tabs { open_tab }
import ../fixtures { Ear, hill, open_with, played, recording }
import ./speaker { Speaker }

with test_tabs, Speaker = Ear {}

test "a tune is saved as a sound file, at the tempo that's chosen" {
  tab = open_with(hill())
  tab.click("Ring the bell")
  tab.type("Tempo", "60")
  tab.click(each("Save tune 1", "Save sound"))
  [file] = tab.downloads() else panic("one file was saved")

  // The tune takes ten seconds, and two more to die away.
  expect file.name == "doorbell.wav" and file.body.size == 44 + 12 * 32_000 * 2
}

test "each Save button saves the tune that it stands beside, in the voice that's chosen" {
  tab = open_tab("/")
  for _ in 0..3 { tab.click("Ring the bell") }
  tab.type("Voice", "Marimba")
  tab.type("Tempo", "200")

  // The tune on show is now one that nobody has rung.
  tab.type("Tune length", "8")
  tab.click("Listen")
  expect Set.of(played()).size == 4

  for label in ["Save tune 1", "Save tune 2", "Save tune 3", "Save sound"] { tab.click(label) }
  sound = Sound { voice: :marimba, tempo: 200 }
  recordings = Speaker.play.calls.map(call => recording(call.args.tune, sound, call.args.stressed))
  expect tab.downloads().map(file => recordings.find(file.body)) == [0, 1, 2, 3]
}
