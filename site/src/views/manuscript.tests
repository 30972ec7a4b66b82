import random
import test_tabs { BoundingBox, BrowserTab, css, wait }
import ../audio/speaker { Speaker }
import ../fixtures {
  Ear, hill, letters, only_jingle, open_touch_screen, open_with, press_where_the_pointer_is,
}
import ../music/meter { Meter }

with test_tabs, Speaker = Ear {}

// This has C2 D1 E1 F2 G2, on a roll that's 28 eighths wide.
fn edit_up() -> BrowserTab {
  tab = open_with(hill())
  tab.click("Edit Up")
  tab
}

fn spot(tab: BrowserTab, eighths: F64, row: Int) -> (F64, F64) {
  box = tab.bounding_box("Notes")
  (box.width * eighths / 28.0, box.height * (11.5 - F64(row)) / 12.0)
}

fn point(tab: BrowserTab, eighths: F64, row: Int) {
  (x, y) = spot(tab, eighths, row)
  tab.point_at("Notes", x, y)
}

fn pull(tab: BrowserTab, eighths: F64, from: Int, to: Int) {
  point(tab, eighths, from)
  tab.pointer_down()
  point(tab, eighths, to)
}

test "a click past the end adds a note, and a click above a note only selects it" {
  tab = edit_up()
  for eighths in [20.0, 3.5] {
    pull(tab, eighths, 8, 8)
    tab.pointer_up()
  }

  expect letters(tab, ".written") == "CDEFGA" and tab.is_visible("Note 3: E, ½ beat")
}

test "a click past the end of a full jingle adds nothing, until a note is deleted" {
  tab = open_with(only_jingle("C4 D4 ".repeat(8), 8, Meter {}))
  tab.click("Edit Round")
  paper = tab.bounding_box("Notes")

  // The notes last 64 eighths, on a roll that's 68 wide.
  tab.point_at("Notes", paper.width * 66.0 / 68.0, paper.height * 7.5 / 12.0)
  press_where_the_pointer_is(tab)
  expect tab.is_visible("Full, at 16 notes") and tab.is_disabled("Undo")
  expect tab.count(css(".keyboard-editor :disabled")) == 12

  tab.point_at("Notes", paper.width * 62.0 / 68.0, paper.height * 7.5 / 12.0)
  press_where_the_pointer_is(tab)
  expect tab.is_visible("Note 16: D, 2 beats")
  tab.press("delete")
  expect tab.count(css(".written")) == 15 and tab.is_visible("Add note 16")
}

test "a right click writes nothing" {
  tab = edit_up()
  tab.right_click("Notes")
  expect letters(tab, ".manuscript .bar") == "CDEFG"
}

test "a drag moves a note, as far as the last chime, and is one step to undo" {
  tab = edit_up()
  pull(tab, 2.5, 4, 6)
  point(tab, 2.5, 14)
  tab.pointer_up()
  expect tab.is_visible("Note 2: high D, ½ beat")
  tab.press("ctrl+z")
  expect tab.is_visible("Note 2: D, ½ beat")
}

test "a touch that's interrupted changes nothing" {
  tab = edit_up()
  (x, y) = spot(tab, 1.0, 3)
  tab.finger_down("Notes", x, y)
  tab.finger_move("Notes", x, spot(tab, 1.0, 8).1)
  expect letters(tab, ".held") == "A"
  tab.cancel_touch()
  expect letters(tab, ".manuscript .bar") == "CDEFG"
}

test "erasing a note in the middle of its drag leaves its neighbor alone" {
  tab = edit_up()
  pull(tab, 1.0, 3, 8)
  tab.press("backspace")
  tab.pointer_up()
  expect letters(tab, ".manuscript .bar") == "DEFG"
}

// This has E2 C2 D2 G,4 G,2 D2 E2 C4, on a roll that's 28 eighths wide.
fn edit_westminster_by_touch(width: Int, height: Int) -> BrowserTab {
  tab = open_touch_screen(width, height)
  tab.tap("Edit Westminster")
  wait(1s)
  tab
}

// Slides a finger from a point of the paper. Returns how far the editor scrolled, and scrolls back.
fn swipe(tab: BrowserTab, from: (F64, F64), right: F64, down: F64) -> F64 {
  top = tab.bounding_box("Notes").y
  tab.finger_down("Notes", from.0, from.1)
  if (right, down) != (0.0, 0.0) { tab.finger_move("Notes", from.0 + right, from.1 + down) }
  tab.finger_up()
  scrolled = top - tab.bounding_box("Notes").y
  if scrolled != 0.0 { tab.scroll_by(css(".editor"), 0.0, -1000.0) }
  scrolled
}

test "on a phone, a swipe on empty paper scrolls, and a finger still drags and adds notes" {
  set_time_limit(120s)
  (width, height) = each((740, 340), (568, 320), (320, 568))
  tab = edit_westminster_by_touch(width, height)
  paper = tab.bounding_box("Notes")
  for from in [spot(tab, 8.0, 10), (paper.width * 24.0 / 28.0, paper.height / 2.0)] {
    scrolled = [-60.0, 60.0].map(down => swipe(tab, from, 0.0, down))
    expect letters(tab, ".written") == "ECDGGDEC" and tab.is_disabled("Undo")
    expect scrolled[0] > 0.0 and tab.is_visible("Add note 9")
  }

  expect swipe(tab, spot(tab, 5.0, 4), 0.0, -paper.height / 6.0) == 0.0
  _ = swipe(tab, spot(tab, 24.0, 7), 0.0, 0.0)
  expect letters(tab, ".written") == "ECFGGDECG"
}

// How many pixels a point of the window is from a box, across or up, whichever is more.
fn gap(box: BoundingBox, x: F64, y: F64) -> F64 {
  max(max(box.x - x, x - box.x - box.width), max(box.y - y, y - box.y - box.height))
}

test "a swipe in any direction, from anywhere that's clear of the notes, only scrolls" {
  set_time_limit(120s)
  (width, height) = each((740, 340), (320, 568), (1280, 800))
  tab = edit_westminster_by_touch(width, height)
  (paper, notes) = (tab.bounding_box("Notes"), tab.bounding_boxes(css(".written")))
  screen = BoundingBox { x: 0.0, y: 0.0, width: F64(width), height: F64(height) }
  var rng = random.new(width)
  for (right, down) in [(0.0, -1.0), (0.0, 1.0), (1.0, 0.0), (-1.0, 0.0), (0.3, -1.0)] {
    for length in [12.0, 30.0, 70.0] {
      points = List.filled_by(50, _ => (rng.float() * paper.width, rng.float() * paper.height))
      clear = points.filter(((x, y)) => notes.all(it => gap(it, paper.x + x, paper.y + y) > 24.0))
      (across, along) = (right * length, down * length)
      from =
        clear.filter(((x, y)) => gap(screen, paper.x + x + across, paper.y + y + along) < 0.0)[0]
      scrolled = swipe(tab, from, across, along)
      expect tab.is_disabled("Undo") and tab.is_visible("Add note 9")
      if along < -20.0 and height < 600 { expect scrolled > 0.0 }
    }
  }
}

test "a finger on a note or just beside it drags that note, and doesn't scroll" {
  set_time_limit(120s)
  tab = edit_westminster_by_touch(320, 568)
  row = tab.bounding_box("Notes").height / 12.0

  // The last two are over the next note's column, and past the end.
  for (eighths, pitch, rows_up, tune) in [
    (1.0, 6, 1.0, "FCDGGDEC"), (8.0, 0, 2.0, "FCDBGDEC"), (15.0, 4, -1.0, "FCDBGDDC"),
    (6.5, 5, 1.0, "FCEBGDDC"), (21.0, 3, 4.0, "FCEBGDDG"),
  ] {
    expect swipe(tab, spot(tab, eighths, pitch), 0.0, -rows_up * row) == 0.0
    expect letters(tab, ".written") == tune
  }
}

test "a tap goes by its column, as a click does, even if the finger slips a little" {
  tab = edit_westminster_by_touch(320, 568)
  for (eighths, pitch, status) in [
    (8.0, 10, "Note 4: low G, 2 beats"), (6.5, 4, "Note 4: low G, 2 beats"),
    (5.0, 4, "Note 3: D, 1 beat"), (21.0, 4, "Add note 10"),
  ] {
    _ = swipe(tab, spot(tab, eighths, pitch), 2.0, -3.0)
    expect tab.is_visible(status)
  }

  expect letters(tab, ".written") == "ECDGGDECD"
}

// A test's finger can't fling, so this sends the events of a fling.
test "a finger that stops the editor from gliding adds no note, but the next tap does" {
  tab = edit_westminster_by_touch(568, 320)
  tab.fire_event(css(".editor"), "scroll")
  _ = swipe(tab, spot(tab, 24.0, 7), 0.0, 0.0)
  expect tab.is_disabled("Undo")
  if each(true, false) { tab.fire_event(css(".editor"), "scrollend") } else { wait(200ms) }
  _ = swipe(tab, spot(tab, 24.0, 7), 0.0, 0.0)
  expect letters(tab, ".written") == "ECDGGDECG"
}

test "turning the wheel doesn't move a note that the mouse is holding" {
  tab = edit_up()
  tab.resize(740, 340)
  top = tab.bounding_box("Notes").y
  pull(tab, 7.0, 7, 7)
  tab.scroll_by(css(".held"), 0.0, 40.0)
  wait(1s)
  tab.pointer_up()
  expect tab.bounding_box("Notes").y < top and tab.is_disabled("Undo")
}
