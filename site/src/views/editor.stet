// The dialog in which a jingle is written.
import icons { Icon }
import widgets/dialog
import widgets/shortcuts { Command }
import ../music/notes { all_durations, duration_name }
import ../music/setup { Jingle, longest_jingle }
import ../music/writing { Stroke }
import ../state/bell
import ../state/desk
import ../state/owner
import ../state/player
import ./icon_button { IconButton }
import ./keyboard { Keyboard }
import ./manuscript { Manuscript }
import ./undoing { UndoButtons }

pub view Editor(jingle: Jingle) {
  var listener = shortcuts.Listener()

  // This runs while the editor is scrolling. It ends by itself, since not every browser says when.
  action glide() {
    restart if running

    await sleep(150ms)
  }

  fn hear_key(key: KeyEvent) {
    if @listener.press(key, commands) is some(stroke) { desk.write(stroke) }
    undoing.hear_key(key)
  }

  <dialog.Dialog
    class="editor ink-{jingle.ink.name}"
    aria-label="Jingle editor"
    on.close={desk.close()}
    on.keydown={hear_key(event)}
    on.scroll={glide()}
    on.scrollend={glide.stop()}
  >
    <div class="top">
      <input
        aria-label="Name"
        placeholder="Untitled"
        maxlength="24"
        value={jingle.name}
        on.focus={owner.end_burst(:naming(jingle.ink))}
        on.input={desk.rename(value)}
      />
      <UndoButtons/>
    </div>
    <Manuscript jingle={jingle} is_scrolling={glide.running}/>
    <NoteTools/>
    <Keyboard
      name="editor"
      label="Write"
      chosen={if desk.sheet.selected() is some(note) { [note.pitch] } else { [] }}
      is_disabled={desk.sheet.is_full() and desk.sheet.selected() is none}
      on.press={desk.write(:pitch(value))}
    />
    <p class="help muted">
      "Click the paper or a key to add a note, and drag a note up or down to change it. "
      "A two-colored note is where the bell can cross between this jingle and another."
      <span class="wide-only">
        " You can also type A to G, 1 to 4 for durations, the arrows and Backspace."
      </span>
    </p>
    <div class="row bottom">
      <span class="outlook muted">
        "The bell has {bell.tune_count.with_noun("tune", "tunes")} to ring."
      </span>
      <button
        class="end"
        disabled={jingle.notes.is_empty()}
        on.click={player.play(:jingle(jingle.ink), jingle.notes)}
      >
        <Icon name={icons.play}/>"Play"
      </button>
      <button class="primary" on.click={desk.close()}>"Done"</button>
    </div>
  </dialog.Dialog>
}

view NoteTools() {
  live sheet = desk.sheet

  <div class="row">
    <IconButton icon={icons.chevron_left} verb="Previous note" on.click={desk.write(:left)}/>
    <IconButton icon={icons.chevron_right} verb="Next note" on.click={desk.write(:right)}/>
    <p class="cursor-status" role="status">{describe_cursor()}</p>
    <div class="segmented" role="group" aria-label="Duration">
      for eighths in all_durations {
        <button
          aria-pressed={@sheet.eighths() == eighths}
          on.click={desk.write(:duration(eighths))}
        >
          {duration_name(eighths)}
        </button>
      }
    </div>
    <button
      class="ghost small"
      disabled={@sheet.selected() is none or @sheet.is_full()}
      on.click={desk.write(:repeat)}
    >
      <Icon name={icons.copy_icon}/>"Repeat"
    </button>
    <button class="ghost small" disabled={@sheet.notes.is_empty()} on.click={desk.write(:erase)}>
      <Icon name={icons.eraser}/>"Erase"
    </button>
  </div>
}

fn describe_cursor() -> Text {
  sheet = desk.sheet
  if sheet.selected() is some(note) { return "Note {sheet.cursor + 1}: {note.name()}" }
  if sheet.is_full() { "Full, at {longest_jingle} notes" } else { "Add note {sheet.cursor + 1}" }
}

const commands = list_commands()

fn list_commands() -> List<Command<Stroke>> {
  var all: List<Command<Stroke>> = [
    Command { id: :higher, label: "Raise the note", keys: "up" },
    Command { id: :lower, label: "Lower the note", keys: "down" },
    Command { id: :left, label: "Previous note", keys: "left" },
    Command { id: :right, label: "Next note", keys: "right" },
    Command { id: :erase, label: "Erase", keys: "backspace" },
    Command { id: :erase, label: "Erase", keys: "delete" },
  ]
  for name in "A B C D E F G".words() {
    for keys in [name.lower_ascii(), "shift+{name.lower_ascii()}"] {
      all.push(Command { id: :letter(name), label: "Write {name}", keys })
    }
  }

  for eighths in all_durations {
    all.push(Command { id: :duration(eighths), label: duration_name(eighths), keys: "{eighths}" })
  }

  all
}
