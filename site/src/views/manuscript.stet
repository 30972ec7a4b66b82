// The editor's piano roll, where notes are added by a click and moved by a drag.
import ../music/notes { Note, Pitch, pitch_count, total_eighths }
import ../music/setup { Ink, Jingle }
import ../state/desk
import ../state/owner
import ../state/player
import ./roll { Bar, Paper, span }

// The roll is at least this many eighths wide, so that a short jingle doesn't shift as it grows.
const least_room = 28

// A drag changes nothing until it's let go. A note moves by as many rows as the pointer does, so a
// click anywhere above or below it only selects it.
data Drag { pointer: Int, offset: Int, pitch: Pitch }

pub view Manuscript(jingle: Jingle) {
  var drag: Drag? = none

  live cursor = desk.sheet.cursor
  live room = max(total_eighths(jingle.notes) + 4, least_room)

  // The last of these stands for the note that would be added next.
  live slots = jingle.notes + [Note { pitch: 0, eighths: desk.sheet.next_eighths }]
  live cursor_place = span(@slots, @cursor, 1, @room)

  fn grab(event: PointerEvent) {
    if event.button != 0 or @drag is not none { return }
    desk.write(:select(position_at(jingle.notes, event.x / event.width * F64(@room))))
    if desk.sheet.is_full() and desk.sheet.selected() is none { return }
    pitch = desk.sheet.selected()?.pitch else row_at(event).clamp(0, pitch_count - 1)
    @drag = Drag { pointer: event.id, offset: pitch - row_at(event), pitch }
  }

  fn follow(event: PointerEvent) {
    if edit @drag is some(held) and held.pointer == event.id {
      held.pitch = (row_at(event) + held.offset).clamp(0, pitch_count - 1)
    }
  }

  fn release(event: PointerEvent) {
    if @drag?.pointer == event.id and @drag.take() is some(held) { desk.write(:pitch(held.pitch)) }
  }

  // A key may move the cursor or change the notes, so it calls off the drag.
  <Paper
    class="manuscript"
    role="application"
    aria-label="Notes"
    tabindex="0"
    autofocus
    on.pointerdown={grab(event)}
    on.pointermove={follow(event)}
    on.pointerup={release(event)}
    on.pointercancel={@drag = none}
    on.keydown={@drag = none}
  >
    <div
      class="cursor"
      style.left="{@cursor_place.left}%"
      style.width="{@cursor_place.width}%"
    ></div>
    for at, note in jingle.notes key at {
      <Bar
        pitch={note.pitch}
        place={span(jingle.notes, at, 1, @room)}
        is_lit={player.position_in(:jingle(jingle.ink)) == at}
        class="written then-{shared_with(jingle, note).name}"
        class.lifted={@drag is not none and at == @cursor}
      />
    }
    if @drag is some(held) {
      <Bar pitch={held.pitch} place={@cursor_place} is_lit={true} class="held"/>
    }
  </Paper>
}

// The note that's sounding at this time, or else the position after the last.
fn position_at(tune: [Note], eighths: F64) -> Size {
  for at in 0..tune.size {
    if eighths < F64(total_eighths(tune[..at + 1])) { return at }
  }

  tune.size
}

// This goes on counting rows when the pointer is dragged off the paper.
fn row_at(event: PointerEvent) -> Int {
  rows_up = (1.0 - event.y / event.height) * F64(pitch_count)
  rows_up.floor().to_int_clamped(-pitch_count, 2 * pitch_count)
}

// The color of another jingle that teaches the same note, or else this jingle's own.
fn shared_with(jingle: Jingle, note: Note) -> Ink {
  others = owner.setup.teachers().filter(other => other.ink != jingle.ink)
  others.first_where(other => other.notes.has(note))?.ink else jingle.ink
}
