// The tune on the bell. It's worked out from the setup, so it can't fall out of step with the
// jingles or the pins.
import ../music/endings
import ../music/memory { Memory }
import ../music/notes { Tune }
import ../music/piece { Piece }
import ../music/style { Style }
import ./owner
import ./visitors { Regulars, Visitor, visitor }

var remembered = Memory(new_seed())
pub var ring_count: Size = 0
pub var regulars = Regulars()

live known = owner.setup.repertoire()
live quote_limit = owner.wishes.quote_limit
live next_kept = @regulars.tune_of(visitor(@ring_count))
live shows_latest = @remembered.shows_latest(@known, owner.wishes)

pub live learned = Style.learn(@known, @quote_limit)
pub live tune_count = endings.count_tunes(@learned, owner.wishes)
pub live current = @remembered.on_show(owner.setup, @learned, @next_kept)
pub live is_repeating = @current is some(shown) and @remembered.is_repeat(shown.notes)

// The next visitor's kept tune is shown as theirs, even if the last visitor happened to have it.
live shows_next_kept = not @shows_latest and @current is some(shown) and @next_kept == shown.notes

pub live has_rung_current =
  @current is some(shown) and @remembered.has_just_rung(shown.notes) and not @shows_next_kept

// The visitor for whose sake the tune is on show, until they let it go.
pub live kept_for = find_keeper()

fn find_keeper() -> Visitor? {
  if @shows_next_kept { return visitor(@ring_count) }
  if not @has_rung_current or not @remembered.has_just_rung_kept() { return none }
  last = visitor(@ring_count - 1)
  if @regulars.tune_of(last) == @current?.notes { last } else { none }
}

// The piece for the next visitor. That's the one on show, unless the last visitor had it.
pub fn next_piece() -> Piece? {
  rung = try @remembered.ring(owner.setup, @learned, @next_kept, new_seed())
  @ring_count += 1
  rung
}

pub fn toggle_kept(who: Visitor, tune: Tune) { @regulars.toggle(who, tune) }

pub fn can_ring(tune: Tune) -> Bool { memory.can_ring(owner.setup, @learned, tune) }

fn new_seed() -> Int { Random.below(1_000_000_000) }
