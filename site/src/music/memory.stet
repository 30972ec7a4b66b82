// What the bell remembers from one ring to the next, and so which tune it has on show, and why.
import ./composer
import ./hearings { last_different, tunes_remembered }
import ./notes { Tune }
import ./piece { Piece, is_right_for }
import ./rules { Repertoire, Wishes, is_new_if_possible, qualifies }
import ./setup { Setup }
import ./style { Style }
import ./visitors { Regulars, Visitor, visitor }

// A `repeat` is rung because no new tune is left, and a `kept` tune because it's the visitor's own.
// One that was rung as theirs is `let_go` while they no longer keep it.
pub type Reason = new_tune | repeat | kept | let_go

// Why a tune is on show: whose it is, whether it has been rung for them yet, and why they get it.
pub data Occasion { who: Visitor, is_rung: Bool, reason: Reason }

// A tune that was rung, and what it was written for.
type Ring { tune: Tune, known: Repertoire, wishes: Wishes, reason: Reason }
  claim qualifies(@known, @wishes, @tune)

// `heard` begins with the tune that was heard longest ago, and `seed` is for the tune that will be
// rung next.
pub type Memory { heard: List<Tune>, seed: Int, latest: Ring? }
  claim @heard.size <= tunes_remembered and @heard.last() == @latest?.tune
  claim @heard.all_distinct(tune => tune)

pub fn Memory.new(seed: Int) -> Memory {
  claim result.heard == last_different([])

  Memory { heard: [], seed, latest: none }
}

// The latest tune stays on show until the repertoire or the wishes change, and then the next one
// is. Here and below, `kept` is the tune that the next visitor keeps.
pub fn Memory.on_show(self, setup: Setup, style: Style, kept: Tune?) -> Piece? {
  require style.known == setup.repertoire() and style.limit == setup.wishes.quote_limit
  claim is_right_for(setup, result)
  claim never panics
  claim terminates

  if @latest is some(ring) and @shows_latest(style.known, setup.wishes) {
    return piece.with_fragments(setup, ring.tune)
  }

  @next_piece(setup, style, kept)
}

// `shown` is the tune on show. This is apart from `on_show` so that a heart, which can change the
// occasion, doesn't make the bell compose again.
pub fn Memory.occasion(
  self,
  shown: Tune,
  setup: Setup,
  regulars: Regulars,
  ring_count: Size,
) -> Occasion {
  claim result.who == visitor(if result.is_rung { ring_count - 1 } else { ring_count })
  claim if result.is_rung { @heard.last() == shown }
  claim if not result.is_rung { @heard.last() != shown or result.reason is :kept }
  claim if result.reason is :kept { regulars.tune_of(result.who) == shown }

  // The next visitor's kept tune is shown as theirs, even if the last visitor happened to have it.
  next = visitor(ring_count)
  if regulars.tune_of(next) == shown and not @shows_latest(setup.repertoire(), setup.wishes) {
    return Occasion { who: next, is_rung: false, reason: :kept }
  }

  if @latest is some(ring) and ring.tune == shown {
    last = visitor(ring_count - 1)
    is_let_go = ring.reason is :kept and regulars.tune_of(last) != shown
    reason: Reason = if is_let_go { :let_go } else { ring.reason }
    return Occasion { who: last, is_rung: true, reason }
  }

  reason: Reason = if @heard.has(shown) { :repeat } else { :new_tune }
  Occasion { who: next, is_rung: false, reason }
}

fn Memory.shows_latest(self, known: Repertoire, wishes: Wishes) -> Bool {
  @latest is some(ring) and ring.known == known and ring.wishes == wishes
}

// A kept tune has to keep the rules like any other, so it waits while it doesn't qualify.
pub fn can_ring(setup: Setup, style: Style, tune: Tune) -> Bool {
  require style.known == setup.repertoire() and style.limit == setup.wishes.quote_limit
  claim result == qualifies(setup.repertoire(), setup.wishes, tune)

  composer.could_write(style, setup.wishes, tune)
}

fn Memory.next_piece(self, setup: Setup, style: Style, kept: Tune?) -> Piece? {
  proved require style.known == setup.repertoire() and style.limit == setup.wishes.quote_limit

  if kept is some(tune) and can_ring(setup, style, tune) {
    return piece.with_fragments(setup, tune)
  }

  piece.compose(setup, style, @heard, @seed)
}

// Returns the piece for the next visitor.
pub fn Memory.ring(edit self, setup: Setup, style: Style, kept: Tune?, next_seed: Int) -> Piece? {
  require style.known == setup.repertoire() and style.limit == setup.wishes.quote_limit
  claim is_right_for(setup, result)
  claim never panics
  claim terminates

  // The visitor gets the piece that was on show, unless the last visitor had it.
  claim if (old self).on_show(setup, style, kept) is some(shown) {
    result == shown or (old @heard).last() == shown.notes
  }

  // A visitor gets their own tune whenever it qualifies, and otherwise a new one if there is one.
  spec is_due = kept is some(tune) and qualifies(setup.repertoire(), setup.wishes, tune)
  claim if is_due { result?.notes == kept }
  claim if not is_due and result is some(rung) {
    is_new_if_possible(setup.repertoire(), setup.wishes, old @heard, rung.notes)
  }

  // The tune that's rung is then on show, whoever is next, and is remembered.
  claim match result {
    some(rung) => (every next: Tune? { @on_show(setup, style, next)?.notes == rung.notes })
      and @heard == hearings.latest_of(hearings.heard_again(old @heard, rung.notes))
      and (@latest?.reason == Reason.kept) == is_due
    none => identical(self, old self)
  }

  // So whatever has been rung, the bell remembers just the last 10,000 different tunes of it.
  claim if result is some(rung) {
    every rings: List<Tune> {
      if old @heard == last_different(rings) { @heard == last_different(rings + [rung.notes]) }
    }
  }

  // Hearing a tune again, kept or not, makes the bell forget no other.
  claim if result is some(rung) and (old @heard).has(rung.notes) {
    every tune in old @heard { @heard.has(tune) }
  }

  rung = try @next_piece(setup, style, kept)
  reason: Reason = if rung.notes == kept {
    :kept
  } else if @heard.has(rung.notes) {
    :repeat
  } else {
    :new_tune
  }

  @latest = Ring { tune: rung.notes, known: style.known, wishes: setup.wishes, reason }
  @heard.retain(tune => tune != rung.notes)
  @heard.push(rung.notes)
  if @heard.size > tunes_remembered { _ = @heard.remove(0) }
  @seed = next_seed
  prove every rings: List<Tune> {
    last_different(rings + [rung.notes])
      == hearings.latest_of(hearings.heard_again(last_different(rings), rung.notes))
  } by {
    hearings.memory_is_enough(rings, rung.notes)
  }

  rung
}
