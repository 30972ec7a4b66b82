// The jingle that's being written. Each stroke is saved at once, so closing the editor loses
// nothing.
import ../music/notes { Eighths }
import ../music/setup { Ink, Jingle }
import ../music/writing { Sheet, Stroke }
import ./owner { Step }
import ./player

var open_ink: Ink? = none
var next_eighths: Eighths = 2

// This is none while the cursor is past the last note, so that it stays there through an undo.
var selected: Size? = none

// A new jingle stays out of the setup until it's first changed, so opening one is nothing to undo.
var is_blank = false

pub live jingle = find_jingle()
pub live sheet = make_sheet()

fn find_jingle() -> Jingle? {
  if not @is_blank { return owner.setup.jingle(try @open_ink) }

  // Its ink isn't settled yet, since another tab may take the one that's free now.
  ink = try owner.setup.free_ink()
  Jingle { ink, name: "My {ink.name} jingle" }
}

fn make_sheet() -> Sheet {
  tune = @jingle?.notes else []
  Sheet {
    cursor: min(@selected else tune.size, tune.size),
    notes: tune,
    next_eighths: @next_eighths,
  }
}

pub fn open(ink: Ink) { lay_out(ink) }

pub fn open_new() { lay_out(none) }

fn lay_out(ink: Ink?) {
  player.stop()
  @open_ink = ink
  @is_blank = ink is none
  @selected = none
}

pub fn close() {
  if not @is_blank and @jingle is some(written) and written.notes.is_empty() {
    owner.remove_jingle(written.ink)
  }

  @open_ink = none
  @is_blank = false
}

pub fn write(stroke: Stroke) {
  before = @jingle else return
  var changed = copy @sheet
  struck = changed.apply(stroke)
  @selected = if changed.selected() is none { none } else { changed.cursor }
  @next_eighths = changed.next_eighths

  // The note sounds first, so that it doesn't have to wait while the bell learns.
  if struck is some(pitch) { player.tap(pitch) }
  save(Jingle { ..before, notes: changed.notes })
}

pub fn rename(name: Str) {
  before = @jingle else return
  save(Jingle { ..before, name }, burst: :naming(before.ink))
}

fn save(changed: Jingle, burst: owner.Burst? = none) {
  if changed == @jingle { return }
  owner.put_jingle(changed, burst)
  @open_ink = changed.ink
  @is_blank = false
}

// The latest step may have deleted another jingle of the same ink. So from a blank sheet, Undo only
// closes the editor, and Redo only brings back what was undone on that sheet.
pub fn can_take(step: Step) -> Bool {
  if @is_blank and step is :back { return true }
  if @is_blank and @open_ink is none { return false }
  owner.can_take(step, @open_ink)
}

pub fn take_step(step: Step) {
  if @is_blank and step is :back {
    close()
  } else if can_take(step) {
    owner.take_step(step, @open_ink)
    @is_blank = @open_ink is some(ink) and owner.setup.jingle(ink) is none
  }
}

// Another tab may take the jingle away, and the editor shouldn't come back with it.
task close_when_the_jingle_goes {
  run while (@is_blank or @open_ink is not none) and @jingle is none

  close()
}
