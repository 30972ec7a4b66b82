// Undo and Redo, as buttons and as keys.
import icons
import widgets/shortcuts { Command }
import ../state/desk
import ../state/owner { Step }
import ./icon_button { IconButton }

const commands = [
  Command { id: Step.back, label: "Undo", keys: "mod+z" },
  Command { id: Step.forward, label: "Redo", keys: "mod+shift+z" },
]

var listener = shortcuts.Listener()

live open_ink = desk.jingle?.ink

pub fn hear_key(key: KeyEvent) {
  if @listener.press(key, commands) is some(step) { owner.take_step(step, @open_ink) }
}

pub view UndoButtons() {
  <IconButton
    icon={icons.undo_2}
    verb="Undo"
    disabled={not owner.can_take(:back, @open_ink)}
    on.click={owner.take_step(:back, @open_ink)}
  />
  <IconButton
    icon={icons.redo_2}
    verb="Redo"
    disabled={not owner.can_take(:forward, @open_ink)}
    on.click={owner.take_step(:forward, @open_ink)}
  />
}
