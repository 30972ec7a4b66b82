// Finds the editor's notes by pixel: the column and the row that a pointer is in, and the note
// that a finger can reach.
import ../music/notes { Note, longest_note, pitch_count, total_eighths }
import ./roll { span }

// The roll is at least this many eighths wide, so that a short jingle doesn't shift as it grows.
const least_room = 28

// How many pixels from a note a finger can take hold of it.
const fingertip = 20.0

// How many eighths wide the roll is. There's always room for one more note.
pub fn room_for(tune: [Note]) -> Int { max(total_eighths(tune) + longest_note, least_room) }

// The note that the pointer is on, above or below, or else the position after the last.
pub fn column_at(tune: [Note], event: PointerEvent) -> Size {
  eighths = event.x / event.width * F64(room_for(tune))
  for at in 0..tune.size {
    if eighths < F64(total_eighths(tune[..at + 1])) { return at }
  }

  tune.size
}

// This goes by where the paper was at the start, so that scrolling it moves no note. It goes on
// counting rows when the pointer is dragged off the paper.
pub fn row_at(start: PointerEvent, now: PointerEvent) -> Int {
  y = start.y + (now.client_y - start.client_y)
  rows_up = (1.0 - y / start.height) * F64(pitch_count)
  rows_up.floor().to_int_clamped(-pitch_count, 2 * pitch_count)
}

// The note that a finger here would drag. That's its column's if it can be, as for the mouse.
pub fn note_in_reach(tune: [Note], event: PointerEvent) -> Size? {
  room = room_for(tune)
  gaps = List.filled_by(tune.size, at => gap_to(tune, at, room, event))
  column = column_at(tune, event)
  if gaps.get(column) is some(gap) and gap <= fingertip { return column }
  gaps.find(try gaps.filter(gap => gap <= fingertip).min())
}

// How many pixels the pointer is from a note, across or up, whichever is more.
//
// The points within a fingertip have to be just the box that `Grips` and reach.css draw round the
// note, since the browser goes by that box to decide whether to scroll. Where they differed, a
// finger would both scroll and drag, or do neither.
fn gap_to(tune: [Note], at: Size, room: Int, event: PointerEvent) -> F64 {
  place = span(tune, at, 1, room)
  left = event.width * place.left / 100.0
  right = left + event.width * place.width / 100.0
  row_height = event.height / F64(pitch_count)
  bottom = event.height - F64(tune[at].pitch) * row_height
  max(max(left - event.x, event.x - right), max(bottom - row_height - event.y, event.y - bottom))
}

// An unseen box round each note, in which a finger doesn't scroll.
pub view Grips(tune: [Note]) {
  live room = room_for(tune)

  <div class="grips" style.--fingertip="{fingertip}px">
    for at, note in tune key at {
      place = span(tune, at, 1, @room)
      <span
        style.left="{place.left}%"
        style.width="{place.width}%"
        style.--pitch={note.pitch}
      ></span>
    }
  </div>
}
