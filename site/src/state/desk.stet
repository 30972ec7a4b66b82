// The jingle that's being written. Each stroke is saved at once, so closing the editor loses
// nothing.
import ../music/notes { Eighths }
import ../music/setup { Ink, Jingle }
import ../music/writing { Sheet, Stroke }
import ./owner { Step }
import ./player

// A new jingle stays out of the setup until it's first changed, so opening one is nothing to undo.
// Until then its sheet is `blank`. It's `undone` when Undo has taken it out of the setup again, and
// Redo can bring it back.
type State = closed | blank | undone(Ink) | editing(Ink)

var state = State.closed
var next_eighths: Eighths = 2

// This is none while the cursor is past the last note, so that it stays there through an undo.
var selected: Size? = none

pub live jingle = find_jingle()
pub live sheet = make_sheet()

fn find_jingle() -> Jingle? {
  match @state {
    :closed => none
    :editing(ink) => owner.setup.jingle(ink)
    :blank | :undone(_) => new_jingle()
  }
}

// Its ink isn't settled yet, since another tab may take the one that's free now.
fn new_jingle() -> Jingle? {
  ink = try owner.setup.free_ink()
  Jingle { ink, name: "My {ink.name} jingle" }
}

fn make_sheet() -> Sheet {
  tune = @jingle?.notes else []
  Sheet {
    cursor: min(@selected else tune.size, tune.size),
    notes: tune,
    next_eighths: @next_eighths,
  }
}

pub fn open(ink: Ink) { lay_out(:editing(ink)) }

pub fn open_new() { lay_out(:blank) }

fn lay_out(opened: State) {
  player.stop()
  @state = opened
  @selected = none
}

pub fn close() {
  if @state is :editing(ink) and @jingle is some(written) and written.notes.is_empty() {
    owner.remove_jingle(ink)
  }

  @state = :closed
}

pub fn write(stroke: Stroke) {
  before = @jingle else return
  var changed = copy @sheet
  struck = changed.apply(stroke)
  @selected = if changed.selected() is none { none } else { changed.cursor }
  @next_eighths = changed.next_eighths

  // The note sounds first, so that it doesn't have to wait while the bell learns.
  if struck is some(pitch) { player.tap(pitch) }
  save(Jingle { ..before, notes: changed.notes })
}

pub fn rename(name: Str) {
  before = @jingle else return
  save(Jingle { ..before, name }, burst: :naming(before.ink))
}

fn save(changed: Jingle, burst: owner.Burst? = none) {
  if changed == @jingle { return }
  owner.put_jingle(changed, burst)
  @state = :editing(changed.ink)
}

// The latest step may have deleted another jingle of the same ink. So from a sheet with no jingle,
// Undo only closes the editor, and Redo only brings back what was undone on that sheet.
pub fn can_take(step: Step) -> Bool {
  match (@state, step) {
    (:closed, _) => owner.can_take(step, none)
    (:blank | :undone(_), :back) => true
    (:blank, :forward) => false
    (:undone(ink), :forward) | (:editing(ink), _) => owner.can_take(step, ink)
  }
}

pub fn take_step(step: Step) {
  if not can_take(step) { return }
  match (@state, step) {
    (:closed, _) => owner.take_step(step, none)
    (:blank, _) | (:undone(_), :back) => close()
    (:undone(ink), :forward) | (:editing(ink), _) => {
      owner.take_step(step, ink)
      @state = if owner.setup.jingle(ink) is none { :undone(ink) } else { :editing(ink) }
    }
  }
}

// Another tab may take the jingle away, and the editor shouldn't come back with it.
task close_when_the_jingle_goes {
  run while @state is not :closed and @jingle is none

  close()
}
