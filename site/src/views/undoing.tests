import test_tabs { css }
import ../audio/speaker { Speaker }
import ../fixtures { Ear, hill, letters, open_with }

with test_tabs, Speaker = Ear {}

test "undoing too far in one jingle's editor doesn't erase the jingle that was written before" {
  tab = open_with(hill())
  tab.click("Write a jingle")
  for key in "c d e escape".words() { tab.press(key) }
  tab.click("Edit Up")
  for key in "a ctrl+z ctrl+z ctrl+z ctrl+z ctrl+z".words() { tab.press(key) }
  expect tab.is_disabled(css("dialog [data-tip=Undo]"))
  for key in "b escape".words() { tab.press(key) }
  expect letters(tab, ".jingle.ink-amber .bar") == "CDEFGB"
  expect letters(tab, ".jingle.ink-sky .bar") == "CDE"
}
