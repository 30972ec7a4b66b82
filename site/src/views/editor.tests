import test_tabs { BrowserTab, css, open_tab, role, wait }
import ../audio/speaker { Speaker }
import ../fixtures { Ear, cards, hill, letters, open_with, played, tune_shown }
import ../music/notes { spelled }
import ../music/setup { Ink }
import ../music/songbooks { Songbook }

with test_tabs, Speaker = Ear {}

test "a jingle that's written into the bell turns up in its tunes" {
  var gapped = hill()
  gapped.remove(:coral)
  tab = open_with(gapped)
  tab.click("Write a jingle")
  tab.type("Name", "Bridge")
  expect tab.is_visible("The bell has 0 tunes to ring.")
  for label in ["Write: G", "½ beat", "Write: high D", "1 beat", "Write: B"] { tab.click(label) }
  expect tab.is_visible("The bell has 1 tune to ring.")
  expect letters(tab, ".written.then-amber") == "G" and letters(tab, ".written.then-mint") == "DB"
  tab.click("Done")
  expect tune_shown(tab) == "CDEFGDBEC"
  expect tab.texts(css(".underlines li")) == ["Up 5", "Bridge 3", "Down 3"]
}

test "a jingle can be typed, and Escape keeps what was written" {
  tab = open_with(hill())
  tab.click("Write a jingle")
  for key in "c 1 e g backspace f left up 4 escape".words() { tab.press(key) }
  tab.reload()
  tab.click("Play My sky jingle")
  expect played().last() == spelled("C2 E1 G4")
}

test "capital letters write notes" {
  tab = open_tab("/")
  tab.click("Write a jingle")
  for key in ["shift+c", "shift+e", "g"] { tab.press(key) }
  expect letters(tab, ".written") == "CEG"
  tab.click("Play")
  expect played().last() == spelled("C2 E2 G2")
}

test "each of A to G writes its note, with or without Shift, except in the name" {
  tab = open_with(hill())
  tab.click("Write a jingle")
  held = each("", "shift+")
  for field in ["Name", "Notes"] {
    for key in "a b c d e f g h".words() { tab.press_in(field, "{held}{key}") }
  }

  expect letters(tab, ".written") == "ABCDEFG"
}

test "the buttons alone can change a note in the middle" {
  tab = open_with(hill())
  tab.click("Edit Over")
  for label in [
    "Previous note", "Previous note", "Repeat", "Write: F", "Next note", "Erase", "Play",
  ] {
    tab.click(label)
  }

  expect played().last() == spelled("A1 G2 C'2 F2")
}

test "a note sounds as it's written or moved, in place of any tune that's playing" {
  tab = open_with(hill())
  for label in ["Ring the bell", "Edit Up"] { tab.click(label) }
  expect letters(tab, ".bar.lit") == ""
  for key in ["a", "left", "up"] { tab.press(key) }
  expect played()[1..] == [spelled("A4"), spelled("B4")]

  // The note is B already, so it's the key and not a change that stops the tune.
  tab.click("Play")
  expect letters(tab, ".written.lit") == "C"
  tab.click("Write: B")
  expect letters(tab, ".bar.lit") == ""
}

test "the editor opens past the last note, so that a key can't write over one by surprise" {
  tab = open_with(hill())
  for label in ["Edit Over", "Previous note", "Done", "Edit Up", "Write: A"] { tab.click(label) }
  expect letters(tab, ".written") == "CDEFGA"
}

test "a jingle that's switched off isn't shown as a place to cross to" {
  tab = open_with(hill())
  for label in ["Teach Down", "Edit Over"] { tab.click(label) }
  expect letters(tab, ".written:not(.then-coral)") == "G"
}

// Each note's second color, or a dash if it has just its own jingle's.
fn second_colors(tab: BrowserTab, own: Ink) -> Text {
  List
    .filled_by(tab.count(css(".written")), at => {
      note = ".manuscript :nth-child({at + 1} of .written)"
      others = Ink.all.filter(ink => ink != own and tab.count(css("{note}.then-{ink.name}")) == 1)
      Text(others.first()?.name else "-")
    })
    .join(" ")
}

test "Westminster's notes are two-colored just where the bell can cross, and not while it's off" {
  tab = open_tab("/")
  tab.click("Edit Westminster")
  expect second_colors(tab, :amber) == "coral sky sky - mint sky coral -"
  for label in ["Done", "Teach Westminster", "Edit Westminster"] { tab.click(label) }
  expect second_colors(tab, :amber) == "- - - - - - - -"
}

test "a first note is two-colored if another jingle ends on it, but two last notes aren't" {
  tab = open_with(Songbook.haunted_house.setup())
  tab.click("Edit The Cellar")
  expect second_colors(tab, :coral).starts_with("sky ")
  for label in ["Done", "Edit Creaky Stair"] { tab.click(label) }
  expect second_colors(tab, :lilac).ends_with(" -")
}

test "a note's second color is that of the first jingle on the shelf that it can cross with" {
  var three = hill()
  for at, shorthand in ["C2 D2 C2", "E2 C2", "F2 C2"] {
    three.jingles[at].notes = spelled(shorthand)
  }

  tab = open_with(three)
  tab.click("Edit Up")
  expect second_colors(tab, :amber) == "coral - -"
  for label in ["Done", "Teach Over", "Edit Up"] { tab.click(label) }
  expect second_colors(tab, :amber) == "mint - -"
}

test "jingles that only begin alike and end alike have no crossing until one goes on" {
  var pair = hill()
  pair.jingles = [
    Jingle { ink: :amber, name: "First", notes: spelled("C2 D2 E2") },
    Jingle { ink: :coral, name: "Second", notes: spelled("C2 F2 E2") },
  ]
  tab = open_with(pair)
  tab.click("Edit First")
  expect second_colors(tab, :amber) == "- - -"
  for label in ["Done", "Edit Second"] { tab.click(label) }
  expect second_colors(tab, :coral) == "- - -"
  tab.click("Write: G")
  expect second_colors(tab, :coral) == "- - amber -"
  for label in ["Done", "Edit First"] { tab.click(label) }
  expect second_colors(tab, :amber) == "- - coral"
}

test "a blank sheet that's left untouched adds no card" {
  tab = open_with(hill())
  tab.click("Write a jingle")
  tab.click("Done")
  expect tab.count(css(".jingle")) == 3
}

test "two tabs that open a new jingle at once each write their own" {
  first = open_with(hill())
  second = open_tab("/")
  for tab in [first, second] { tab.click("Write a jingle") }
  for (tab, key) in [(first, "c"), (second, "e"), (first, "d")] { tab.press(key) }
  expect letters(first, ".written") == "CD" and letters(second, ".written") == "E"
  expect cards(first)[3..] == ["My sky jingle", "My lilac jingle"]
}

test "a blank sheet closes for good if another tab fills the bell" {
  first = open_tab("/")
  second = open_tab("/")
  first.click("Write a jingle")
  for _ in 0..2 {
    for label in ["Write a jingle", "Write: C", "Done"] { second.click(label) }
  }

  second.click("Delete Lullaby")
  expect not first.is_visible(role(:dialog)) and first.count(css(".jingle")) == 5
}

test "a jingle holds sixteen notes, and the bell holds six jingles" {
  tab = open_tab("/")
  for _ in 0..2 {
    tab.click("Write a jingle")
    for _ in 0..17 { tab.press("e") }
    expect tab.count(css(".written")) == 16 and tab.is_visible("Full, at 16 notes")
    tab.click("Done")
  }

  expect tab.is_disabled("Write a jingle") and tab.is_visible("The bell is full, at six jingles.")
}

test "the parade waits while a jingle is being written" {
  tab = open_with(hill())
  tab.click("Start the parade")
  tab.click("Edit Up")
  wait(30s)
  expect played().size == 1
  tab.click("Done")
  wait(3s)
  expect played().size == 2
}
