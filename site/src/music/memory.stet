// What the bell remembers from one ring to the next, and so which tune it has on show.
import ./notes { Tune }
import ./piece { Piece, is_right_for }
import ./rules { Repertoire, Wishes, is_new_if_possible, qualifies }
import ./setup { Setup }
import ./style { Style }

const tunes_remembered = 1000

// A tune that was rung, and what it was written for.
type Ring { tune: Tune, known: Repertoire, wishes: Wishes, is_repeat: Bool }
  claim qualifies(@known, @wishes, @tune)

// `heard` has the oldest tune first, and `seed` is for the tune that will be rung next.
pub type Memory { heard: List<Tune>, seed: Int, latest: Ring? }
  claim @heard.size <= tunes_remembered and @heard.last() == @latest?.tune

pub fn Memory.new(seed: Int) -> Memory { Memory { heard: [], seed, latest: none } }

// The latest tune stays on show until the repertoire or the wishes change, and then the next one
// is.
pub fn Memory.on_show(self, setup: Setup, style: Style) -> Piece? {
  require style.known == setup.repertoire() and style.limit == setup.wishes.quote_limit
  claim is_right_for(setup, result)
  claim never panics
  claim terminates

  if @latest is some(ring) and ring.known == style.known and ring.wishes == setup.wishes {
    return piece.with_credits(setup, ring.tune)
  }

  piece.compose(setup, style, @heard, @seed)
}

pub fn Memory.has_just_rung(self, tune: Tune) -> Bool {
  claim result == (@heard.last() == tune)

  @latest?.tune == tune
}

pub fn Memory.is_repeat(self, tune: Tune) -> Bool {
  if @latest is some(ring) and ring.tune == tune { ring.is_repeat } else { @heard.has(tune) }
}

// Returns the piece for the next visitor.
pub fn Memory.ring(edit self, setup: Setup, style: Style, next_seed: Int) -> Piece? {
  require style.known == setup.repertoire() and style.limit == setup.wishes.quote_limit
  claim is_right_for(setup, result)
  claim never panics
  claim terminates

  // The visitor gets the piece that was on show, unless the last visitor had it.
  claim if (old self).on_show(setup, style) is some(shown) {
    result == shown or (old self).has_just_rung(shown.notes)
  }

  claim if result is some(rung) {
    is_new_if_possible(setup.repertoire(), setup.wishes, old @heard, rung.notes)
  }

  // The tune that's rung is then on show, and is remembered.
  claim match result {
    some(rung) => @on_show(setup, style)?.notes == rung.notes
      and @heard == (old @heard + [rung.notes])[max(old @heard.size + 1 - tunes_remembered, 0)..]
    none => identical(self, old self)
  }

  rung = try piece.compose(setup, style, @heard, @seed)
  is_repeat = @heard.has(rung.notes)
  @latest = Ring { tune: rung.notes, known: style.known, wishes: setup.wishes, is_repeat }
  @heard.push(rung.notes)
  if @heard.size > tunes_remembered { _ = @heard.remove(0) }
  @seed = next_seed
  rung
}
