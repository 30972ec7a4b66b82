// Undo and Redo, as buttons and as keys.
import icons { Icon }
import widgets/shortcuts { Command }
import ../state/owner

type Step = back | forward

const commands = [
  Command { id: Step.back, label: "Undo", keys: "mod+z" },
  Command { id: Step.forward, label: "Redo", keys: "mod+shift+z" },
]

var listener = shortcuts.Listener()

pub fn hear_key(key: KeyEvent) {
  match @listener.press(key, commands) {
    some(:back) => owner.step_back()
    some(:forward) => owner.step_forward()
    none => {}
  }
}

pub view UndoButtons() {
  <button
    class="ghost icon small"
    aria-label="Undo"
    data-tip="Undo"
    disabled={not owner.can_undo}
    on.click={owner.step_back()}
  >
    <Icon name={icons.undo_2}/>
  </button>
  <button
    class="ghost icon small"
    aria-label="Redo"
    data-tip="Redo"
    disabled={not owner.can_redo}
    on.click={owner.step_forward()}
  >
    <Icon name={icons.redo_2}/>
  </button>
}
