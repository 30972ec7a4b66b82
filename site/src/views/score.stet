// The bell's tune, with an underline for each fragment in the color of the jingle that taught it.
import ../music/notes { total_eighths }
import ../music/piece { Piece, Quote }
import ./roll { Bar, Paper, span }

pub view Score(shown: Piece) {
  live room = total_eighths(shown.notes)

  <div class="score">
    <Paper role="img" aria-label={shown.notes.map(note => note.name()).join("; ")}>
      <ColoredNotes shown={shown}/>
    </Paper>
    <ol class="underlines" aria-label="Where each fragment was learned">
      for at, quote in shown.quotes key at {
        place = span(shown.notes, quote.start, quote.size, @room)
        <li
          class="ink-{quote.jingle.ink.name}"
          style.left="{place.left}%"
          style.width="{place.width}%"
        >
          <Credit quote={quote}/>
        </li>
      }
    </ol>
  </div>
}

pub view ColoredNotes(shown: Piece) {
  for at, note in shown.notes key at {
    inks = shown.quotes_at(at).map(quote => quote.jingle.ink)
    <Bar
      pitch={note.pitch}
      place={span(shown.notes, at, 1, total_eighths(shown.notes))}
      class="ink-{inks[0].name} then-{inks[inks.size - 1].name}"
    />
  }
}

view Credit(quote: Quote) {
  <span class="credit"><span>{quote.jingle.title()}</span>" "<small>{quote.size}</small></span>
}
