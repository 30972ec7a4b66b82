// A row of twelve keys, shaped like a xylophone, for choosing a pitch.
import widgets/list_keys
import ../music/notes { Pitch, all_pitches, letter, pitch_count, pitch_name }

// Tab stops at just one of the keys, and the arrows move along them.
pub view Keyboard(
  name: Str,
  label: Str,
  chosen: [Pitch] = [],
  dead_ends: [Pitch] = [],
  is_disabled: Bool = false,
  on.press: Pitch,
) {
  var tab_stop: Size = 0

  fn move_along(key: KeyEvent) {
    move = list_keys.move_for(key.key, :row) else return
    key.prevent_default()
    key.stop_propagation()
    next = list_keys.item_after(move, @tab_stop, pitch_count, :stop, _ => true) else return
    Window.focus("key-{name}-{next}")
  }

  <div
    class="keyboard keyboard-{name}"
    role="toolbar"
    aria-label={label}
    on.keydown={move_along(event)}
  >
    for pitch in all_pitches {
      <button
        class="plain"
        class.chosen={chosen.has(pitch)}
        class.dead-end={dead_ends.has(pitch)}
        id="key-{name}-{pitch}"
        style.--pitch={pitch}
        tabindex={if pitch == @tab_stop { 0 } else { -1 }}
        disabled={is_disabled}
        aria-label="{label}: {pitch_name(pitch)}"
        title={if dead_ends.has(pitch) { "No tune would qualify" } else { none }}
        on.focus={@tab_stop = pitch}
        on.click={on.press(pitch)}
      >
        {letter(pitch)}
      </button>
    }
  </div>
}
