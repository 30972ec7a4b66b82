// A piece is a new tune as the page shows it, with the credit for each of its fragments.
import ./composer
import ./meter { Meter }
import ./notes { Tune }
import ./quotes
import ./rules { is_new_if_possible, melody_of, occurs_at, qualifies, quotes_at_most }
import ./setup { Ink, Jingle, Setup }
import ./style { Style }

// The piece's `size` notes from `start` are the jingle's notes from `source_start`.
pub data Quote { start: Size, size: Size, jingle: Jingle, source_start: Size }

pub data Piece { notes: Tune, quotes: List<Quote>, meter: Meter }

// These notes are stressed, and each has a bar line before it unless it opens the tune.
pub fn Piece.downbeats(self) -> List<Size> { @meter.downbeats(@notes) }

// A piece has to keep every rule, and there may be none only if no tune at all would.
pub spec fn is_right_for(setup: Setup, answer: Piece?) -> Bool {
  match answer {
    some(piece) => {
      qualifies(setup.repertoire(), setup.wishes, piece.notes)
        and piece.meter == setup.wishes.meter
        and brings_no_jingle_back(piece, setup)
        and is_fully_credited(piece, setup)
    }
    none => every tune: Tune { not qualifies(setup.repertoire(), setup.wishes, tune) }
  }
}

// This looks at the owner's own jingles, on or off, and not at those that the composer was given.
spec fn brings_no_jingle_back(piece: Piece, setup: Setup) -> Bool {
  every jingle in setup.jingles {
    quotes_at_most([jingle.notes], setup.wishes.quote_limit, melody_of(piece.notes))
  }
}

// Learning takes longer than composing, so the caller keeps the style from one piece to the next.
pub fn compose(setup: Setup, style: Style, heard: [Tune], seed: Int) -> Piece? {
  require style.known == setup.repertoire() and style.limit == setup.wishes.quote_limit
  claim is_right_for(setup, result)
  claim if result is some(piece) {
    is_new_if_possible(setup.repertoire(), setup.wishes, heard, piece.notes)
  }

  claim never panics
  claim terminates

  with_credits(setup, try composer.compose(style, setup.wishes, heard, seed))
}

pub fn with_credits(setup: Setup, tune: Tune) -> Piece {
  proved require qualifies(setup.repertoire(), setup.wishes, tune)
  claim result.notes == tune
    and result.meter == setup.wishes.meter
    and is_fully_credited(result, setup)

  teachers = setup.teachers()
  credits = quotes.trace_fragments(setup.repertoire().lessons, tune).map(fragment => Quote {
    start: fragment.start,
    size: fragment.end - fragment.start,
    jingle: teachers[fragment.source.lesson],
    source_start: fragment.source.start,
  })

  Piece { notes: tune, quotes: credits, meter: setup.wishes.meter }
}

// The quotes are true, and run from the first note to the last, each sharing a note with the next.
spec fn is_fully_credited(piece: Piece, setup: Setup) -> Bool {
  all = piece.quotes
  all.first() is some(first)
    and first.start == 0
    and all.last() is some(last)
    and last.start + last.size == piece.notes.size
    and (every at in 1..all.size { all[at].start == all[at - 1].start + all[at - 1].size - 1 })
    and every quote in all { is_true(quote, piece, setup) }
}

spec fn is_true(quote: Quote, piece: Piece, setup: Setup) -> Bool {
  end = quote.start + quote.size
  setup.jingles.has(quote.jingle)
    and quote.jingle.is_taught
    and end <= piece.notes.size
    and occurs_at(piece.notes[quote.start..end], quote.jingle.notes, quote.source_start)
}

// The quotes that a note is in. There are two where the bell crosses from one to the next.
pub fn Piece.quotes_at(self, position: Int) -> List<Quote> {
  @quotes.filter(quote => quote.start <= position < quote.start + quote.size)
}
