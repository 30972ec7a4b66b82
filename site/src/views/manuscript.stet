// The editor's piano roll, where notes are added by a click and moved by a drag.
import ../music/crossings { crossing_at }
import ../music/notes { Note }
import ../music/setup { Jingle }
import ../state/desk
import ../state/owner
import ../state/player
import ./gesture { Gesture }
import ./reach { Grips, room_for }
import ./roll { Bar, Paper, span }

pub view Manuscript(jingle: Jingle, is_scrolling: Bool) {
  var gesture = Gesture.idle

  live held = @gesture.held_pitch()
  live cursor = desk.sheet.cursor
  live room = room_for(jingle.notes)

  // The last of these stands for the note that would be added next.
  live slots = jingle.notes + [Note { pitch: 0, eighths: desk.sheet.next_eighths }]
  live cursor_place = span(@slots, @cursor, 1, @room)

  // A key may move the cursor or change the notes, so it calls off the gesture.
  <Paper
    class="manuscript"
    role="application"
    aria-label="Notes"
    tabindex="0"
    autofocus
    on.pointerdown={@gesture = @gesture.after_press(jingle.notes, event, is_scrolling)}
    on.pointermove={@gesture = @gesture.after_move(jingle.notes, event)}
    on.pointerup={@gesture = @gesture.after_release(jingle.notes, event)}
    on.pointercancel={@gesture = :idle}
    on.keydown={@gesture = :idle}
  >
    <div
      class="cursor"
      style.left="{@cursor_place.left}%"
      style.width="{@cursor_place.width}%"
    ></div>
    <Grips tune={jingle.notes}/>
    for at, note in jingle.notes key at {
      second_ink = crossing_at(owner.setup, jingle, at)?.ink else jingle.ink
      <Bar
        pitch={note.pitch}
        place={span(jingle.notes, at, 1, @room)}
        is_lit={player.position_in(:jingle(jingle.ink)) == at}
        class="written then-{second_ink.name}"
        class.lifted={@held is not none and at == @cursor}
      />
    }
    if @held is some(pitch) {
      <Bar pitch={pitch} place={@cursor_place} is_lit={true} class="held"/>
    }
  </Paper>
}
