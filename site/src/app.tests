import random
import test_tabs { BoundingBox, css, open_tab, wait }
import ./fixtures { barred, hill, in_meter, open_touch_screen, open_with, tune_shown }
import ./music/meter { Meter }
import ./music/notes { Note }
import ./music/rules { Wishes }
import ./music/setup { Ink, Jingle, Setup }

with test_tabs

test "the example in README.md rings the tune that it shows" {
  tab = open_tab("/")
  tab.click("Write a jingle")
  tab.type("Name", "Knock")
  for key in ["high D", "A", "G"] { tab.click("Write: {key}") }
  tab.click("Done")
  for key in ["high D", "A", "G", "F"] { tab.click("Opening: {key}") }
  tab.click("Ring the bell")
  expect tab.is_visible("Ringing for the postie")
  expect tab.is_visible("This is the only tune that qualifies.")
  expect barred(tab, ".score") == "DAGFE|GFEGFE|C"
  expect tab.texts(css(".underlines li"))[0] == "Knock 3"
}

// Six full jingles with long names, and so many notes in common that the tunes run into billions.
fn largest() -> Setup {
  var rng = random.new(1)
  jingles = Ink.all.map(ink => Jingle {
    ink,
    name: "W".repeat(24),
    notes: List.filled_by(16, _ => Note { pitch: rng.below(12), eighths: 1 }),
  })

  Setup { jingles, wishes: Wishes { note_count: 16, quote_limit: 7 } }
}

test "the largest setup rings, and fits a phone" {
  tab = open_with(largest())
  tab.resize(360, 740)
  tab.click("Ring the bell")
  wait(1s)
  expect tune_shown(tab).size == 16 and not tab.overflows_horizontally(css("html"))
  tab.click(css(".jingle.ink-sky [data-tip=Edit]"))
  expect not tab.overflows_horizontally(css("dialog"))
}

test "on a phone, the longest names can be read in full by the tune, and the time's controls fit" {
  tab = open_with(largest())
  tab.resize(320, 640)
  tab.type("Tune length", "13")
  tab.type("Time", "Three")
  expect tab.texts(css(".legend li")) == List.filled(6, "W".repeat(24))
  for part in ["html", ".legend", ".legend li:first-child", ".meter"] {
    expect not tab.overflows_horizontally(css(part))
  }
}

test "on a phone, the longest offer fits beside a count in the billions" {
  var bell = largest()
  bell.wishes.note_count = 13
  tab = open_with(in_meter(bell, Meter { time: :three, bars: 8 }))
  tab.resize(320, 640)
  expect tab.has_text(css(".offers"), "Allow any number of bars")
  for part in ["html", ".stumped", ".offers button:first-child"] {
    expect not tab.overflows_horizontally(css(part))
  }
}

fn is_inside(box: BoundingBox, frame: BoundingBox) -> Bool {
  frame.x <= box.x <= frame.x + frame.width - box.width
    and frame.y <= box.y <= frame.y + frame.height - box.height
}

test "on any screen, the editor opens with its paper and Done in view, and the rest in reach" {
  set_time_limit(120s)
  bell = each(largest(), hill())
  tab = if each(true, false) { open_touch_screen(1280, 800, saved: bell) } else { open_with(bell) }
  for (width, height) in [
    (568, 320), (740, 340), (844, 390), (1280, 450), (600, 520), (320, 568), (390, 844),
    (1280, 800),
  ] {
    tab.resize(width, height)
    tab.click(css(".jingle.ink-amber [data-tip=Edit]"))
    wait(500ms)
    frame = tab.bounding_box(css(".editor"))
    (paper, done) = (tab.bounding_box("Notes"), tab.bounding_box("Done"))
    expect is_inside(frame, BoundingBox { x: 0.0, y: 0.0, width: F64(width), height: F64(height) })
    expect is_inside(paper, frame) and is_inside(done, frame) and paper.height >= 12.0 * 12.0
    expect not tab.overflows_horizontally(css(".editor"))

    // These steps fail if something else is in the way.
    for y in [1.0, paper.height - 1.0] { tab.point_at("Notes", paper.width - 9.0, y) }
    expect tab.bounding_box("Notes") == paper
    for label in ["Previous note", "2 beats", "Erase", "Write: high D", "Play", "Name"] {
      tab.hover(label)
    }

    tab.click("Done")
  }
}

test "the house rules are a short list that mentions kept tunes, and fits a phone" {
  tab = open_tab("/")
  tab.resize(320, 640)
  rules = tab.texts(css(".house-rules li"))
  expect rules.size == 7 and rules[6].starts_with("Kept tunes.")
  expect not tab.overflows_horizontally(css(".house-rules"))
}

test "random use breaks nothing" {
  set_time_limit(120s)
  open_tab("/").run_random_steps(80)
}
