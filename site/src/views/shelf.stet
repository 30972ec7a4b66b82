// The jingles that teach the bell, with a card for each.
import ../music/notes { total_eighths }
import ../music/setup { Jingle }
import ../state/owner
import ./roll { Bar, span }

pub view Shelf() {
  <section class="shelf" aria-labelledby="shelf-title">
    <header><h2 id="shelf-title">"Jingles that teach it"</h2></header>
    <ul class="tiles">
      for jingle in owner.setup.jingles { <Card jingle={jingle}/> }
    </ul>
  </section>
}

view Card(jingle: Jingle) {
  <li class="panel jingle ink-{jingle.ink.name}" class.resting={not jingle.is_taught}>
    <header><h3>{jingle.title()}</h3></header>
    <div class="miniature" aria-hidden="true">
      for at, note in jingle.notes key at {
        <Bar pitch={note.pitch} place={span(jingle.notes, at, 1, total_eighths(jingle.notes))}/>
      }
    </div>
  </li>
}
