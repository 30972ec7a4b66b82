// A piano roll, where time runs across and pitch runs up. It's laid out in percentages, so that it
// fills any box without stretching its letters.
import icons { Icon }
import ../music/notes { Note, Pitch, letter, pitch_count, total_eighths }

pub data Span { left: F64, width: F64 }

// Where `size` notes from `start` lie, on a roll that's `room` eighths wide.
pub fn span(tune: [Note], start: Size, size: Size, room: Int) -> Span {
  Span {
    left: F64(total_eighths(tune[..start]) * 100) / F64(room),
    width: F64(total_eighths(tune[start..start + size]) * 100) / F64(room),
  }
}

// The ruled paper, with a row for each chime.
pub view Paper(children: view(), ...div) {
  <div class="paper" ...>
    for pitch in reverse 0..pitch_count {
      <div class="rule" class.home={letter(pitch) == "C"} aria-hidden="true">
        <span>{letter(pitch)}</span>
      </div>
    }
    children()
  </div>
}

pub view Bar(pitch: Pitch, place: Span, is_lit: Bool = false, is_pinned: Bool = false, ...span) {
  <span
    class="bar"
    class.lit={is_lit}
    style.left="{place.left}%"
    style.width="{place.width}%"
    style.--pitch={pitch}
    ...
  >
    <b>{letter(pitch)}</b>
    if is_pinned { <Icon class="pin" name={icons.pin}/> }
  </span>
}
