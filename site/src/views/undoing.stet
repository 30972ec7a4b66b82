// Undo and Redo, as buttons and as keys.
import icons
import widgets/shortcuts { Command }
import ../state/desk
import ../state/owner { Step }
import ./icon_button { IconButton }

const commands = [
  Command { id: Step.back, label: "Undo", keys: "mod+z" },
  Command { id: Step.forward, label: "Redo", keys: "mod+shift+z" },
]

var listener = shortcuts.Listener()

pub fn hear_key(key: KeyEvent) {
  if @listener.press(key, commands) is some(step) { desk.take_step(step) }
}

pub view UndoButtons() {
  <IconButton
    icon={icons.undo_2}
    verb="Undo"
    disabled={not desk.can_take(:back)}
    on.click={desk.take_step(:back)}
  />
  <IconButton
    icon={icons.redo_2}
    verb="Redo"
    disabled={not desk.can_take(:forward)}
    on.click={desk.take_step(:forward)}
  />
}
