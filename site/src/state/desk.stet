// The jingle that's being written. Each stroke is saved at once, so closing the editor loses
// nothing.
import ../music/notes { Eighths }
import ../music/setup { Ink, Jingle }
import ../music/writing { Sheet, Stroke }
import ./owner
import ./player

var open_ink: Ink? = none
var next_eighths: Eighths = 2

// This is none while the cursor is past the last note, so that it stays there through an undo.
var selected: Size? = none

pub live jingle: Jingle? = if @open_ink is some(ink) { owner.setup.jingle(ink) } else { none }
pub live sheet = make_sheet()

fn make_sheet() -> Sheet {
  tune = @jingle?.notes else []
  Sheet {
    cursor: min(@selected else tune.size, tune.size),
    notes: tune,
    next_eighths: @next_eighths,
  }
}

pub fn open(ink: Ink) {
  player.stop()
  @open_ink = ink
  @selected = none
}

pub fn open_new() {
  ink = owner.setup.free_ink() else return
  owner.put_jingle(Jingle { ink, name: "My {ink.name} jingle" })
  open(ink)
}

pub fn close() {
  if @jingle is some(written) and written.notes.is_empty() { owner.remove_jingle(written.ink) }
  @open_ink = none
}

pub fn write(stroke: Stroke) {
  before = @jingle else return
  var changed = copy @sheet
  struck = changed.apply(stroke)
  @selected = if changed.selected() is none { none } else { changed.cursor }
  @next_eighths = changed.next_eighths

  // The note sounds first, so that it doesn't have to wait while the bell learns.
  if struck is some(pitch) { player.tap(pitch) }
  owner.put_jingle(Jingle { ..before, notes: changed.notes })
}

pub fn rename(name: Str) {
  before = @jingle else return
  owner.put_jingle(Jingle { ..before, name }, burst: :naming(before.ink))
}

// An undo or another tab may take the jingle away, and the editor shouldn't come back with it.
task close_when_the_jingle_goes {
  run while @open_ink is not none and @jingle is none

  @open_ink = none
}
