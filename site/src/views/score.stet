// The bell's tune, with an underline for each fragment in the color of the jingle that taught it.
import ../music/fragments { Fragment }
import ../music/notes { total_eighths }
import ../music/piece { Piece }
import ../music/pinning
import ../music/rules { Pins }
import ../state/owner
import ../state/player
import ../state/spotlight
import ./roll { Bar, Paper, span }

pub view Score(shown: Piece) {
  live room = total_eighths(shown.notes)

  <div class="score">
    <Paper role="img" aria-label={describe(shown)}>
      <ColoredNotes shown={shown} pins={owner.wishes.pins} lit={spotlight.position_in_tune}/>
    </Paper>
    <ol class="underlines" aria-label="Where each fragment was learned">
      for at, fragment in shown.fragments key at {
        place = span(shown.notes, fragment.start, fragment.size, @room)
        <li
          class="ink-{fragment.jingle.ink.name}"
          style.left="{place.left}%"
          style.width="{place.width}%"
        >
          <Underline fragment={fragment} at={at}/>
        </li>
      }
    </ol>
  </div>
}

// An underline may be too short for its name. This has every jingle that could get one, so that it
// stays the same size from tune to tune.
pub view Legend() {
  <ul class="legend" aria-label="The jingle that each color stands for">
    for jingle in owner.setup.teachers() { <li class="ink-{jingle.ink.name}">{jingle.title()}</li> }
  </ul>
}

fn after_bar_lines(shown: Piece) -> List<Size> { shown.downbeats().filter(at => at > 0) }

fn describe(shown: Piece) -> Text {
  var parts = shown.notes.map(note => note.name())
  for at in reverse after_bar_lines(shown) { parts.insert(at, "bar line") }
  parts.join("; ")
}

pub view ColoredNotes(shown: Piece, pins: Pins = Pins {}, lit: Size?) {
  for at in after_bar_lines(shown) {
    <span
      class="bar-line"
      style.left="{span(shown.notes, at, 1, total_eighths(shown.notes)).left}%"
    ></span>
  }
  for at, note in shown.notes key at {
    inks = shown.fragments_at(at).map(fragment => fragment.jingle.ink)
    <Bar
      pitch={note.pitch}
      place={span(shown.notes, at, 1, total_eighths(shown.notes))}
      is_lit={lit == at}
      is_pinned={pinning.is_pinned(pins, shown.notes, at)}
      class="ink-{inks[0].name} then-{inks[inks.size - 1].name}"
    />
  }
}

// `at` is its place among the tune's underlines.
view Underline(fragment: Fragment, at: Size) {
  fn play() {
    (jingle, from) = (fragment.jingle, fragment.source_start)
    player.play(:jingle(jingle.ink), jingle.notes[from..from + fragment.size], first: from)
  }

  <button
    class="plain underline"
    aria-label="Hear {fragment.size} notes from {fragment.jingle.title()}"
    on.click={play()}
    on.pointerenter={spotlight.point_at(at)}
    on.focus={spotlight.point_at(at)}
    on.pointerleave={spotlight.point_at(none)}
    on.blur={spotlight.point_at(none)}
  >
    <span>{fragment.jingle.title()}</span>" "<small>{fragment.size}</small>
  </button>
}
