import test_tabs { BrowserTab, css, open_tab, role }
import ../audio/speaker { Speaker }
import ../fixtures { Ear, cards, hill, letters, open_with, round_in, saved_setup }
import ../music/meter { Meter }
import ../music/songbooks { Songbook }

with test_tabs, Speaker = Ear {}

test "deleting a jingle can be undone and redone" {
  tab = open_with(hill())
  expect tab.is_disabled("Undo")
  tab.click("Delete Over")
  expect cards(tab) == ["Up", "Down"]
  tab.press("ctrl+z")
  expect cards(tab) == ["Up", "Over", "Down"]
  tab.click("Redo")
  tab.reload()
  expect cards(tab) == ["Up", "Down"]
}

test "looking through a jingle leaves nothing to undo" {
  tab = open_with(hill())
  for label in ["Edit Up", "Previous note", "Done"] { tab.click(label) }
  expect tab.is_disabled("Undo")
}

test "undoing too far in one jingle's editor doesn't erase the jingle that was written before" {
  tab = open_with(hill())
  tab.click("Write a jingle")
  for key in "c d e escape".words() { tab.press(key) }
  tab.click("Edit Up")
  for key in "a ctrl+z ctrl+z ctrl+z ctrl+z ctrl+z".words() { tab.press(key) }
  expect tab.is_disabled(css("dialog [data-tip=Undo]"))
  for key in "b escape".words() { tab.press(key) }
  expect letters(tab, ".jingle.ink-amber .bar") == "CDEFGB"
  expect letters(tab, ".jingle.ink-sky .bar") == "CDE"
}

test "the editor undoes and redoes its own jingle's changes, even from before it was opened" {
  tab = open_with(hill())
  for label in ["Edit Up", "Erase", "Done", "Edit Up"] { tab.click(label) }
  tab.click(css("dialog [data-tip=Undo]"))
  expect letters(tab, ".written") == "CDEFG"
  tab.click(css("dialog [data-tip=Redo]"))
  expect letters(tab, ".written") == "CDEF"
}

test "typing a name writes no notes, and is one step to undo" {
  tab = open_with(hill())
  tab.click("Edit Up")
  tab.type("Name", "cabbage 12")
  expect letters(tab, ".written") == "CDEFG"
  tab.press_in("Notes", "ctrl+z")
  expect tab.value("Name") == "Up"
  tab.type("Name", " ")
  tab.click("Done")
  expect tab.texts(css(".underlines li"))[0] == "Untitled 5"
}

test "a name that's typed over comes back by Undo, though naming it was the change before" {
  tab = open_with(hill())
  for (from, to) in [("Up", "Grandma's waltz"), ("Grandma's waltz", "cde")] {
    tab.click("Edit {from}")
    tab.type("Name", to)
    tab.click("Done")
  }

  tab.click("Undo")
  expect letters(tab, ".jingle.ink-amber h3") == "Grandma's waltz"
}

test "Undo brings back a deleted jingle, though a new one was opened and left since" {
  tab = open_tab("/")
  for label in ["Delete Lullaby", "Write a jingle", "Done", "Undo"] { tab.click(label) }
  expect cards(tab) == ["Westminster", "Hopscotch", "Fanfare", "Lullaby"]
}

test "an emptied jingle is dropped, and Undo brings back its card and then each note" {
  tab = open_tab("/")
  tab.click("Edit Fanfare")
  for _ in 0..9 { tab.click("Erase") }
  tab.click("Done")
  expect cards(tab) == ["Westminster", "Hopscotch", "Lullaby"]
  tab.click("Undo")
  expect cards(tab) == ["Westminster", "Hopscotch", "Fanfare", "Lullaby"]
  expect letters(tab, ".jingle.ink-mint .bar") == "" and tab.is_disabled("Play Fanfare")
  for _ in 0..9 { tab.click("Undo") }
  expect saved_setup(tab) == Songbook.front_porch.setup() and tab.is_disabled("Undo")
}

test "a jingle that's only named is dropped, and naming and dropping it are a step each" {
  tab = open_tab("/")
  tab.click("Write a jingle")
  tab.type("Name", "Knock")
  tab.click("Done")
  expect cards(tab).size == 4
  tab.click("Undo")
  expect cards(tab)[4..] == ["Knock"] and saved_setup(tab).jingles[4].notes.is_empty()
  tab.click("Undo")
  expect cards(tab).size == 4 and tab.is_disabled("Undo")
}

test "a new jingle's first note can be undone and redone, and undoing it leaves no card" {
  tab = open_with(hill())
  tab.click("Write a jingle")
  for key in "c ctrl+z ctrl+shift+z escape".words() { tab.press(key) }
  expect letters(tab, ".jingle.ink-sky .bar") == "C"
  tab.click("Undo")
  expect saved_setup(tab) == hill() and tab.is_disabled("Undo")
}

test "undoing a new jingle closes its editor for good" {
  tab = open_with(hill())
  tab.click("Write a jingle")
  for key in ["c", "ctrl+z"] { tab.press(key) }
  expect tab.is_visible(role(:dialog)) and letters(tab, ".written") == ""
  tab.press("ctrl+z")
  tab.click("Redo")
  expect not tab.is_visible(role(:dialog)) and letters(tab, ".jingle.ink-sky .bar") == "C"
}

test "a blank sheet doesn't undo or redo its way into another jingle of its color" {
  tab = open_with(hill())
  for label in ["Delete Down", "Write a jingle", "Write: C", "Done", "Undo", "Write a jingle"] {
    tab.click(label)
  }

  for key in ["ctrl+shift+z", "ctrl+z"] {
    tab.press(key)
    expect saved_setup(tab) == hill().without(:mint)
  }

  tab.click("Undo")
  expect saved_setup(tab) == hill()
}

test "sliding a slider is one step to undo" {
  tab = open_tab("/")
  for length in ["13", "14", "15"] { tab.type("Tune length", length) }
  tab.click("Undo")
  expect tab.value("Tune length") == "12" and tab.is_disabled("Undo")
}

test "each slider has its own step to undo, and so does a slide that follows an undo" {
  tab = open_tab("/")
  tab.type("Tune length", "13")
  tab.type("Quote at most", "5")
  tab.click("Undo")
  expect tab.texts(css(".limits .set")) == ["4 notes", "13 notes"]
  tab.type("Quote at most", "6")
  tab.click("Undo")
  expect tab.texts(css(".limits .set")) == ["4 notes", "13 notes"]
  tab.press("ctrl+shift+z")
  expect tab.texts(css(".limits .set")) == ["6 notes", "13 notes"]
}

test "each drag of a slider is one step to undo" {
  tab = open_with(hill())
  box = tab.bounding_box("Tune length")

  // The focus moves only after a drag's first change, and mustn't cut the drag in two.
  tab.focus("Quote at most")
  for end in [box.width, 0.0] {
    tab.hover("Tune length")
    tab.pointer_down()
    tab.point_at("Tune length", end, box.height / 2.0)
    tab.pointer_up()
  }

  for length in ["16", "9"] {
    tab.click("Undo")
    expect tab.value("Tune length") == length
  }
}

test "each change of time, upbeat or bars is a step to undo" {
  tab = open_with(round_in(Meter {}))
  for time in ["Two", "Four"] { tab.type("Time", time) }
  tab.click("Upbeat")
  tab.type("Bars", "3")
  for earlier in [
    Meter { time: :four, has_upbeat: true },
    Meter { time: :four },
    Meter { time: :two },
    Meter {},
  ] {
    tab.click("Undo")
    expect saved_setup(tab) == round_in(earlier)
    expect tab.value("Time") == earlier.time.name and tab.value("Bars") == ""
    expect tab.is_checked("Upbeat") == earlier.has_upbeat
  }
}

// Each of these is one thing that the owner does, and then moves on from.
type Deed = rename | erase_a_note | switch | pin | set_limit | set_length

fn carry_out(tab: BrowserTab, deed: Deed, turn: Size) {
  match deed {
    :rename | :erase_a_note => {
      tab.click(css(".jingle.ink-coral [data-tip=Edit]"))
      if deed is :rename { tab.type("Name", "Take {turn}") } else { tab.click("Erase") }
      tab.press("escape")
    }
    :switch => tab.click(css(".jingle.ink-mint input"))
    :pin => tab.click("Opening: C")
    :set_limit => tab.type("Quote at most", "{2 + turn}")
    :set_length => tab.type("Tune length", "{10 + turn}")
  }

  tab.click(css(".jingle.ink-mint [data-tip=Play]"))
}

fn each_deed() -> Deed { Deed.all[each(0..Deed.all.size)] }

test "nothing that's done in a jingle's editor changes anything but that jingle" {
  tab = open_with(hill())
  carry_out(tab, each_deed(), 0)
  if each(false, true) { tab.click("Undo") }
  before = saved_setup(tab)
  tab.click("Edit Up")
  for key in "ctrl+shift+z ctrl+z c backspace ctrl+z ctrl+z ctrl+z ctrl+shift+z".words() {
    tab.press(key)
    now = saved_setup(tab)
    expect now.jingles[1..] == before.jingles[1..] and now.wishes == before.wishes
  }
}

test "each Undo takes back just one thing that the owner did" {
  tab = open_with(hill())
  carry_out(tab, each_deed(), 0)
  between = saved_setup(tab)
  carry_out(tab, each_deed(), 1)
  tab.click("Undo")
  expect saved_setup(tab) == between
  tab.click("Undo")
  expect saved_setup(tab) == hill()
}

test "a visit to the editor that changes nothing leaves the jingles, Undo and Redo as they were" {
  tab = open_with(hill())
  carry_out(tab, each_deed(), 0)
  between = saved_setup(tab)
  for label in ["Delete Down", "Undo"] { tab.click(label) }

  for way_in in ["Edit Up", "Write a jingle"] {
    for is_done in [true, false] {
      for label in [way_in, "Name", "2 beats", "Previous note"] { tab.click(label) }
      for key in ["right", "up"] { tab.press(key) }
      expect saved_setup(tab) == between
      if is_done { tab.click("Done") } else { tab.press("escape") }
    }
  }

  for (label, restored) in [("Redo", between.without(:mint)), ("Undo", between), ("Undo", hill())] {
    tab.click(label)
    expect saved_setup(tab) == restored
  }
}

// Undo doesn't outlast a reload, so it isn't enough here.
test "whatever the owner has changed, a songbook asks before it replaces it" {
  tab = open_with(Songbook.front_porch.setup())
  carry_out(tab, each_deed(), 0)
  mine = saved_setup(tab)
  for label in ["Songbooks", "Fairground", "Keep mine"] { tab.click(label) }
  expect saved_setup(tab) == mine
  for label in ["Songbooks", "Fairground", "Replace"] { tab.click(label) }
  expect saved_setup(tab) == Songbook.fairground.setup()
  tab.click("Undo")
  expect saved_setup(tab) == mine
}
