// The editor's piano roll, where notes are added by a click and moved by a drag. A finger has to be
// near a note to drag it, and anywhere else it scrolls.
import ../music/crossings { crossing_at }
import ../music/notes { Note, Pitch, pitch_count, total_eighths }
import ../music/setup { Jingle }
import ../state/desk
import ../state/owner
import ../state/player
import ./roll { Bar, Paper, span }

// The roll is at least this many eighths wide, so that a short jingle doesn't shift as it grows.
const least_room = 28

// In pixels, how far from a note a finger can take hold of it, and how far it may slip in a tap.
const fingertip = 20.0
const tap_slip = 10.0

// A drag changes nothing until it's let go. A note moves by as many rows as the pointer does, so a
// click anywhere above or below it only selects it.
data Drag { start: PointerEvent, offset: Int, pitch: Pitch }

pub view Manuscript(jingle: Jingle, is_scrolling: Bool) {
  var drag: Drag? = none

  // Where a finger came down, until it's known whether that's a tap or a swipe.
  var landing: PointerEvent? = none

  live cursor = desk.sheet.cursor
  live room = max(total_eighths(jingle.notes) + 4, least_room)

  // The last of these stands for the note that would be added next.
  live slots = jingle.notes + [Note { pitch: 0, eighths: desk.sheet.next_eighths }]
  live cursor_place = span(@slots, @cursor, 1, @room)

  fn column_at(event: PointerEvent) -> Size {
    position_at(jingle.notes, event.x / event.width * F64(@room))
  }

  // The note that a finger here would drag. That's its column's if it can be, as for the mouse.
  fn note_in_reach(event: PointerEvent) -> Size? {
    gaps = List.filled_by(jingle.notes.size, at => gap_to(jingle.notes, at, @room, event))
    column = column_at(event)
    if gaps.get(column) is some(gap) and gap <= fingertip { return column }
    gaps.find(try gaps.filter(gap => gap <= fingertip).min())
  }

  fn press(event: PointerEvent) {
    if event.button != 0 or @drag is not none or @landing is not none { return }
    is_finger = event.touch or event.pen

    // A finger that lands on moving paper is only there to stop it, or to push it on.
    if is_finger and is_scrolling { return }
    if is_finger and note_in_reach(event) != column_at(event) {
      @landing = event
    } else {
      grab(event, column_at(event))
    }
  }

  fn grab(start: PointerEvent, position: Size) {
    desk.write(:select(position))
    if desk.sheet.is_full() and desk.sheet.selected() is none { return }
    row = row_at(start, start)
    pitch = desk.sheet.selected()?.pitch else row.clamp(0, pitch_count - 1)
    @drag = Drag { start, offset: pitch - row, pitch }
  }

  fn follow(event: PointerEvent) {
    if @landing is some(start) and start.id == event.id and has_slid(start, event) {
      @landing = none
      if note_in_reach(start) is some(position) { grab(start, position) }
    }

    if edit @drag is some(held) and held.start.id == event.id {
      held.pitch = (row_at(held.start, event) + held.offset).clamp(0, pitch_count - 1)
    }
  }

  fn release(event: PointerEvent) {
    if @landing?.id == event.id and @landing.take() is some(start) { grab(start, column_at(start)) }
    if @drag?.start.id == event.id and @drag.take() is some(held) { desk.write(:pitch(held.pitch)) }
  }

  fn call_off() {
    @drag = none
    @landing = none
  }

  // A key may move the cursor or change the notes, so it calls off the drag.
  <Paper
    class="manuscript"
    role="application"
    aria-label="Notes"
    tabindex="0"
    autofocus
    on.pointerdown={press(event)}
    on.pointermove={follow(event)}
    on.pointerup={release(event)}
    on.pointercancel={call_off()}
    on.keydown={call_off()}
  >
    <div
      class="cursor"
      style.left="{@cursor_place.left}%"
      style.width="{@cursor_place.width}%"
    ></div>
    <div class="grips" style.--fingertip="{fingertip}px">
      for at, note in jingle.notes key at {
        place = span(jingle.notes, at, 1, @room)
        <span
          style.left="{place.left}%"
          style.width="{place.width}%"
          style.--pitch={note.pitch}
        ></span>
      }
    </div>
    for at, note in jingle.notes key at {
      second_ink = crossing_at(owner.setup, jingle, at)?.ink else jingle.ink
      <Bar
        pitch={note.pitch}
        place={span(jingle.notes, at, 1, @room)}
        is_lit={player.position_in(:jingle(jingle.ink)) == at}
        class="written then-{second_ink.name}"
        class.lifted={@drag is not none and at == @cursor}
      />
    }
    if @drag is some(held) {
      <Bar pitch={held.pitch} place={@cursor_place} is_lit={true} class="held"/>
    }
  </Paper>
}

// The note that's sounding at this time, or else the position after the last.
fn position_at(tune: [Note], eighths: F64) -> Size {
  for at in 0..tune.size {
    if eighths < F64(total_eighths(tune[..at + 1])) { return at }
  }

  tune.size
}

// How many pixels the pointer is from a note, across or up, whichever is more.
fn gap_to(tune: [Note], at: Size, room: Int, event: PointerEvent) -> F64 {
  place = span(tune, at, 1, room)
  left = event.width * place.left / 100.0
  right = left + event.width * place.width / 100.0
  row_height = event.height / F64(pitch_count)
  bottom = event.height - F64(tune[at].pitch) * row_height
  max(max(left - event.x, event.x - right), max(bottom - row_height - event.y, event.y - bottom))
}

fn has_slid(start: PointerEvent, now: PointerEvent) -> Bool {
  max((now.client_x - start.client_x).abs(), (now.client_y - start.client_y).abs()) > tap_slip
}

// This goes by where the paper was at the start, so that scrolling it moves no note. It goes on
// counting rows when the pointer is dragged off the paper.
fn row_at(start: PointerEvent, now: PointerEvent) -> Int {
  y = start.y + (now.client_y - start.client_y)
  rows_up = (1.0 - y / start.height) * F64(pitch_count)
  rows_up.floor().to_int_clamped(-pitch_count, 2 * pitch_count)
}
