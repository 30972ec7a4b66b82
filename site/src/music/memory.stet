// What the bell remembers from one ring to the next, and so which tune it has on show.
import ./composer
import ./hearings { last_different, tunes_remembered }
import ./notes { Tune }
import ./piece { Piece, is_right_for }
import ./rules { Repertoire, Wishes, is_new_if_possible, qualifies }
import ./setup { Setup }
import ./style { Style }

// A `repeat` is rung because no new tune is left, and a `kept` tune because it's the visitor's own.
type Reason = new_tune | repeat | kept

// A tune that was rung, and what it was written for.
type Ring { tune: Tune, known: Repertoire, wishes: Wishes, reason: Reason }
  claim qualifies(@known, @wishes, @tune)

// `heard` begins with the tune that was heard longest ago, and `seed` is for the tune that will be
// rung next.
pub type Memory { heard: List<Tune>, seed: Int, latest: Ring? }
  claim @heard.size <= tunes_remembered and @heard.last() == @latest?.tune
  claim @heard.all_distinct(tune => tune)

pub fn Memory.new(seed: Int) -> Memory {
  claim result.heard == last_different([])

  Memory { heard: [], seed, latest: none }
}

// The latest tune stays on show until the repertoire or the wishes change, and then the next one
// is. Here and below, `kept` is the tune that the next visitor keeps.
pub fn Memory.on_show(self, setup: Setup, style: Style, kept: Tune?) -> Piece? {
  require style.known == setup.repertoire() and style.limit == setup.wishes.quote_limit
  claim is_right_for(setup, result)
  claim never panics
  claim terminates

  if @latest is some(ring) and @shows_latest(style.known, setup.wishes) {
    return piece.with_credits(setup, ring.tune)
  }

  @next_piece(setup, style, kept)
}

pub fn Memory.shows_latest(self, known: Repertoire, wishes: Wishes) -> Bool {
  @latest is some(ring) and ring.known == known and ring.wishes == wishes
}

// A kept tune has to keep the rules like any other, so it waits while it doesn't qualify.
pub fn can_ring(setup: Setup, style: Style, tune: Tune) -> Bool {
  require style.known == setup.repertoire() and style.limit == setup.wishes.quote_limit
  claim result == qualifies(setup.repertoire(), setup.wishes, tune)

  composer.could_write(style, setup.wishes, tune)
}

fn Memory.next_piece(self, setup: Setup, style: Style, kept: Tune?) -> Piece? {
  proved require style.known == setup.repertoire() and style.limit == setup.wishes.quote_limit

  if kept is some(tune) and can_ring(setup, style, tune) { return piece.with_credits(setup, tune) }

  piece.compose(setup, style, @heard, @seed)
}

pub fn Memory.has_just_rung(self, tune: Tune) -> Bool {
  claim result == (@heard.last() == tune)

  @latest?.tune == tune
}

pub fn Memory.is_repeat(self, tune: Tune) -> Bool {
  if @latest is some(ring) and ring.tune == tune {
    ring.reason is :repeat
  } else {
    @heard.has(tune)
  }
}

pub fn Memory.has_just_rung_kept(self) -> Bool { @latest?.reason == Reason.kept }

// Returns the piece for the next visitor.
pub fn Memory.ring(edit self, setup: Setup, style: Style, kept: Tune?, next_seed: Int) -> Piece? {
  require style.known == setup.repertoire() and style.limit == setup.wishes.quote_limit
  claim is_right_for(setup, result)
  claim never panics
  claim terminates

  // The visitor gets the piece that was on show, unless the last visitor had it.
  claim if (old self).on_show(setup, style, kept) is some(shown) {
    result == shown or (old self).has_just_rung(shown.notes)
  }

  // A visitor gets their own tune whenever it qualifies, and otherwise a new one if there is one.
  spec is_due = kept is some(tune) and qualifies(setup.repertoire(), setup.wishes, tune)
  claim if is_due { result?.notes == kept }
  claim if not is_due and result is some(rung) {
    is_new_if_possible(setup.repertoire(), setup.wishes, old @heard, rung.notes)
  }

  // The tune that's rung is then on show, whoever is next, and is remembered.
  claim match result {
    some(rung) => (every next: Tune? { @on_show(setup, style, next)?.notes == rung.notes })
      and @heard == hearings.latest_of(hearings.heard_again(old @heard, rung.notes))
      and @has_just_rung_kept() == is_due
    none => identical(self, old self)
  }

  // So whatever has been rung, the bell remembers just the last 10,000 different tunes of it.
  claim if result is some(rung) {
    every rings: List<Tune> {
      if old @heard == last_different(rings) { @heard == last_different(rings + [rung.notes]) }
    }
  }

  // Hearing a tune again, kept or not, makes the bell forget no other.
  claim if result is some(rung) and (old @heard).has(rung.notes) {
    every tune in old @heard { @heard.has(tune) }
  }

  rung = try @next_piece(setup, style, kept)
  reason: Reason = if rung.notes == kept {
    :kept
  } else if @heard.has(rung.notes) {
    :repeat
  } else {
    :new_tune
  }

  @latest = Ring { tune: rung.notes, known: style.known, wishes: setup.wishes, reason }
  @heard.retain(tune => tune != rung.notes)
  @heard.push(rung.notes)
  if @heard.size > tunes_remembered { _ = @heard.remove(0) }
  @seed = next_seed
  prove every rings: List<Tune> {
    last_different(rings + [rung.notes])
      == hearings.latest_of(hearings.heard_again(last_different(rings), rung.notes))
  } by {
    hearings.memory_is_enough(rings, rung.notes)
  }

  rung
}
