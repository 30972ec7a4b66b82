// Tells a tap on the editor's paper from a drag or a swipe, and writes what it asks for. A finger
// has to be near a note to drag it, and anywhere else it scrolls.
import ../music/notes { Note, Pitch, pitch_count }
import ../state/desk
import ./reach { column_at, note_in_reach, row_at }

// How many pixels a finger may slip in a tap.
const tap_slip = 10.0

// A finger has `landed` until it's known whether it will tap or slide. A gesture heeds only the
// pointer that began it.
pub type Gesture = idle | landed(PointerEvent) | dragging(Drag)

// A drag changes nothing until it's let go. A note moves by as many rows as the pointer does, so a
// click anywhere above or below it only selects it.
pub type Drag { start: PointerEvent, offset: Int, pitch: Pitch }

// Where the note that's being dragged has got to.
pub fn Gesture.held_pitch(self) -> Pitch? {
  if self is :dragging(drag) { drag.pitch } else { none }
}

pub fn Gesture.after_press(self, tune: [Note], event: PointerEvent, is_scrolling: Bool) -> Gesture {
  if event.button != 0 or self is not :idle { return self }
  is_finger = event.touch or event.pen

  // A finger that lands on moving paper is only there to stop it, or to push it on.
  if is_finger and is_scrolling { return :idle }

  // A tap goes by its column, but a slide drags the note in reach, or scrolls if there's none. So
  // unless those are the same note, what a finger means isn't known until it lifts or slides.
  column = column_at(tune, event)
  is_unclear = is_finger and note_in_reach(tune, event) != column
  if is_unclear { :landed(event) } else { grab(event, column) }
}

pub fn Gesture.after_move(self, tune: [Note], event: PointerEvent) -> Gesture {
  match self {
    :landed(start) if start.id == event.id and has_slid(start, event) => {
      position = note_in_reach(tune, start) else return :idle
      grab(start, position).after_move(tune, event)
    }
    :dragging(drag) if drag.start.id == event.id => {
      pitch = (row_at(drag.start, event) + drag.offset).clamp(0, pitch_count - 1)
      :dragging(Drag { ..drag, pitch })
    }
    else => self
  }
}

pub fn Gesture.after_release(self, tune: [Note], event: PointerEvent) -> Gesture {
  match self {
    // A tap is a drag that ends where it began.
    :landed(start) if start.id == event.id =>
      grab(start, column_at(tune, start)).after_release(tune, event)
    :dragging(drag) if drag.start.id == event.id => {
      desk.write(:pitch(drag.pitch))
      :idle
    }
    else => self
  }
}

// Selects a note and takes hold of it. Past the last one it holds a new note, if there's room.
fn grab(start: PointerEvent, position: Size) -> Gesture {
  desk.write(:select(position))
  if desk.sheet.is_full() and desk.sheet.selected() is none { return :idle }
  row = row_at(start, start)
  pitch = desk.sheet.selected()?.pitch else row.clamp(0, pitch_count - 1)
  :dragging(Drag { start, offset: pitch - row, pitch })
}

fn has_slid(start: PointerEvent, now: PointerEvent) -> Bool {
  max((now.client_x - start.client_x).abs(), (now.client_y - start.client_y).abs()) > tap_slip
}
