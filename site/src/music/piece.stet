// A piece is a new tune as the page shows it, with its fragments and its time.
import ./composer
import ./fragments { Fragment, trace_fragments }
import ./meter { Meter }
import ./notes { Tune }
import ./rules { is_new_if_possible, melody_of, occurs_at, qualifies, quotes_at_most }
import ./setup { Setup }
import ./style { Style }

pub data Piece { notes: Tune, fragments: List<Fragment>, meter: Meter }

// These notes are stressed, and each has a bar line before it unless it opens the tune.
pub fn Piece.downbeats(self) -> List<Size> { @meter.downbeats(@notes) }

// A piece has to keep every rule, and there may be none only if no tune at all would.
pub spec fn is_right_for(setup: Setup, answer: Piece?) -> Bool {
  match answer {
    some(piece) => {
      qualifies(setup.repertoire(), setup.wishes, piece.notes)
        and piece.meter == setup.wishes.meter
        and brings_no_jingle_back(piece, setup)
        and is_fully_traced(piece, setup)
    }
    none => every tune: Tune { not qualifies(setup.repertoire(), setup.wishes, tune) }
  }
}

// This looks at the owner's own jingles, on or off, and not at those that the composer was given.
spec fn brings_no_jingle_back(piece: Piece, setup: Setup) -> Bool {
  every jingle in setup.jingles {
    quotes_at_most([jingle.notes], setup.wishes.quote_limit, melody_of(piece.notes))
  }
}

// Learning takes longer than composing, so the caller keeps the style from one piece to the next.
pub fn compose(setup: Setup, style: Style, heard: [Tune], seed: Int) -> Piece? {
  require style.known == setup.repertoire() and style.limit == setup.wishes.quote_limit
  claim is_right_for(setup, result)
  claim if result is some(piece) {
    is_new_if_possible(setup.repertoire(), setup.wishes, heard, piece.notes)
  }

  claim never panics
  claim terminates

  with_fragments(setup, try composer.compose(style, setup.wishes, heard, seed))
}

pub fn with_fragments(setup: Setup, tune: Tune) -> Piece {
  proved require qualifies(setup.repertoire(), setup.wishes, tune)
  claim result.notes == tune
    and result.meter == setup.wishes.meter
    and is_fully_traced(result, setup)

  Piece {
    notes: tune,
    fragments: trace_fragments(setup.teachers(), tune),
    meter: setup.wishes.meter,
  }
}

// The fragments are true, and run from the first note to the last, each sharing a note with the
// next.
spec fn is_fully_traced(piece: Piece, setup: Setup) -> Bool {
  all = piece.fragments
  all.first() is some(first)
    and first.start == 0
    and all.last() is some(last)
    and last.start + last.size == piece.notes.size
    and (every at in 1..all.size { all[at].start == all[at - 1].start + all[at - 1].size - 1 })
    and every fragment in all { is_true(fragment, piece, setup) }
}

spec fn is_true(fragment: Fragment, piece: Piece, setup: Setup) -> Bool {
  end = fragment.start + fragment.size
  setup.jingles.has(fragment.jingle)
    and fragment.jingle.is_taught
    and end <= piece.notes.size
    and occurs_at(piece.notes[fragment.start..end], fragment.jingle.notes, fragment.source_start)
}

// The fragments that a note is in. There are two where the bell crosses from one to the next.
pub fn Piece.fragments_at(self, position: Int) -> List<Fragment> {
  @fragments.filter(fragment => fragment.start <= position < fragment.start + fragment.size)
}
