import test_tabs { BrowserTab, css }
import ../audio/speaker { Speaker }
import ../fixtures { Ear, hill, letters, open_with }

with test_tabs, Speaker = Ear {}

// This has C2 D1 E1 F2 G2, on a roll that's 28 eighths wide.
fn edit_up() -> BrowserTab {
  tab = open_with(hill())
  tab.click("Edit Up")
  tab
}

fn spot(tab: BrowserTab, eighths: F64, row: Int) -> (F64, F64) {
  box = tab.bounding_box("Notes")
  (box.width * eighths / 28.0, box.height * (11.5 - F64(row)) / 12.0)
}

fn point(tab: BrowserTab, eighths: F64, row: Int) {
  (x, y) = spot(tab, eighths, row)
  tab.point_at("Notes", x, y)
}

fn pull(tab: BrowserTab, eighths: F64, from: Int, to: Int) {
  point(tab, eighths, from)
  tab.pointer_down()
  point(tab, eighths, to)
}

test "a click past the end adds a note, and a click above a note only selects it" {
  tab = edit_up()
  for eighths in [20.0, 3.5] {
    pull(tab, eighths, 8, 8)
    tab.pointer_up()
  }

  expect letters(tab, ".written") == "CDEFGA" and tab.is_visible("Note 3: E, ½ beat")
}

test "a right click writes nothing" {
  tab = edit_up()
  tab.right_click("Notes")
  expect letters(tab, ".manuscript .bar") == "CDEFG"
}

test "a drag moves a note, as far as the last chime, and is one step to undo" {
  tab = edit_up()
  pull(tab, 2.5, 4, 6)
  point(tab, 2.5, 14)
  tab.pointer_up()
  expect tab.is_visible("Note 2: high D, ½ beat")
  tab.press("ctrl+z")
  expect tab.is_visible("Note 2: D, ½ beat")
}

test "a touch that's interrupted changes nothing" {
  tab = edit_up()
  (x, y) = spot(tab, 1.0, 3)
  tab.finger_down("Notes", x, y)
  tab.finger_move("Notes", x, spot(tab, 1.0, 8).1)
  expect letters(tab, ".held") == "A"
  tab.cancel_touch()
  expect letters(tab, ".manuscript .bar") == "CDEFG"
}

test "erasing a note in the middle of its drag leaves its neighbor alone" {
  tab = edit_up()
  pull(tab, 1.0, 3, 8)
  tab.press("backspace")
  tab.pointer_up()
  expect letters(tab, ".manuscript .bar") == "DEFG"
}
