// The owner's jingles and wishes. They're kept in the browser, and every change can be undone.
import storage
import extra/undo { History }
import ../audio/synth { Sound }
import ../music/rules { Wishes }
import ../music/setup { Ink, Jingle, Setup }
import ../music/songbooks { Songbook }

// A run of changes of one of these kinds is undone in one step, until `end_burst` is called.
pub type Burst = naming(Ink) | quote_limit | note_count

pub type Step = back | forward

var history = History<Setup>.new()
var last_burst: Burst? = none

// Only the area `:unsent` outlasts a crash of the browser. Earlier releases saved in `:local`, so
// what's there stands in until the first save.
live earlier = storage.slot("doorbell", Songbook.front_porch.setup())

live saved =
  storage.slot("doorbell", @earlier.value, area: :unsent, on.outside_change: forget_history())

live earlier_sound = storage.slot("sound", Sound {})
live saved_sound = storage.slot("sound", @earlier_sound.value, area: :unsent)

pub live setup = @saved.value
pub live is_unreadable = @saved.is_unreadable or (@saved.found is none and @earlier.is_unreadable)
pub live wishes = @setup.wishes
pub live sound = @saved_sound.value

pub fn set_wishes(chosen: Wishes, burst: Burst? = none) { change(it => it.wishes = chosen, burst) }

pub fn put_jingle(jingle: Jingle, burst: Burst? = none) { change(it => it.put(jingle), burst) }

pub fn remove_jingle(ink: Ink) { change(it => it.remove(ink)) }

pub fn open_songbook(book: Songbook) { change(it => it = book.setup()) }

// A field calls this between one use and the next, so that Undo can bring back what it held then.
pub fn end_burst(burst: Burst) {
  if @last_burst == burst { @last_burst = none }
}

pub fn set_sound(chosen: Sound) { @saved_sound.set(chosen) }

// The editor hides the rest of the page, so a step from there may change only the `open` jingle.
pub fn can_take(step: Step, open: Ink?) -> Bool {
  ink = open else return if step is :back { @history.can_undo() } else { @history.can_redo() }
  var trial = copy @history
  step.move(edit trial, @setup)?.without(ink) == @setup.without(ink)
}

pub fn take_step(step: Step, open: Ink?) {
  if can_take(step, open) and step.move(edit @history, @setup) is some(restored) {
    @saved.set(restored)
  }

  @last_burst = none
}

fn Step.move(self, edit through: History<Setup>, take version: Setup) -> Setup? {
  has_moved = if self is :back { through.undo(edit version) } else { through.redo(edit version) }
  if has_moved { version } else { none }
}

fn change(make_change: pure fn(edit Setup), burst: Burst? = none) {
  before = copy @setup
  @saved.change(make_change)
  if @setup == before { return }
  if burst is none or burst != @last_burst { @history.record(before) }
  @last_burst = burst
}

// Once another tab has made a change, an undo here would erase it.
fn forget_history() {
  @history.clear()
  @last_burst = none
}
