// Undo and Redo, as buttons and as keys.
import icons
import widgets/shortcuts { Command }
import ../state/owner
import ./icon_button { IconButton }

type Step = back | forward

const commands = [
  Command { id: Step.back, label: "Undo", keys: "mod+z" },
  Command { id: Step.forward, label: "Redo", keys: "mod+shift+z" },
]

var listener = shortcuts.Listener()

pub fn hear_key(key: KeyEvent) {
  match @listener.press(key, commands) {
    some(:back) => owner.step_back()
    some(:forward) => owner.step_forward()
    none => {}
  }
}

pub view UndoButtons() {
  <IconButton
    icon={icons.undo_2}
    verb="Undo"
    disabled={not owner.can_undo}
    on.click={owner.step_back()}
  />
  <IconButton
    icon={icons.redo_2}
    verb="Redo"
    disabled={not owner.can_redo}
    on.click={owner.step_forward()}
  />
}
