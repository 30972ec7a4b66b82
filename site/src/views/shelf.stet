// The jingles that teach the bell, with a card for each.
import icons { Icon }
import ../music/notes { total_eighths }
import ../music/setup { Jingle }
import ../state/owner
import ../state/player
import ../state/spotlight
import ./roll { Bar, span }

pub view Shelf() {
  <section class="shelf" aria-labelledby="shelf-title">
    <header><h2 id="shelf-title">"Jingles that teach it"</h2></header>
    <ul class="tiles">
      for jingle in owner.setup.jingles { <Card jingle={jingle}/> }
    </ul>
  </section>
}

view Card(jingle: Jingle) {
  <li class="panel jingle ink-{jingle.ink.name}" class.resting={not jingle.is_taught}>
    <header>
      <h3>{jingle.title()}</h3>
      <button
        class="ghost icon small"
        aria-label="Play {jingle.title()}"
        disabled={jingle.notes.is_empty()}
        on.click={player.play(:jingle(jingle.ink), jingle.notes)}
      >
        <Icon name={icons.play}/>
      </button>
    </header>
    <div class="miniature" aria-hidden="true">
      for at, note in jingle.notes key at {
        <Bar
          pitch={note.pitch}
          place={span(jingle.notes, at, 1, total_eighths(jingle.notes))}
          is_lit={spotlight.is_lit(jingle.ink, at)}
          class.dimmed={spotlight.is_dimmed(jingle.ink, at)}
        />
      }
    </div>
  </li>
}
