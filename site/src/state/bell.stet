// The tune on the bell. It's worked out from the setup, so it can't fall out of step with the
// jingles or the pins.
import ../music/endings
import ../music/memory { Memory }
import ../music/notes { Tune }
import ../music/piece { Piece }
import ../music/style { Style }
import ../music/visitors { Regulars, Visitor, visitor }
import ./owner

var remembered = Memory(new_seed())
pub var ring_count: Size = 0
pub var regulars = Regulars()

live known = owner.setup.repertoire()
live quote_limit = owner.wishes.quote_limit
live next_kept = @regulars.tune_of(visitor(@ring_count))

pub live learned = Style.learn(@known, @quote_limit)
pub live tune_count = endings.count_tunes(@learned, owner.wishes)
pub live current = @remembered.on_show(owner.setup, @learned, @next_kept)

pub live occasion =
  @current.map(shown => @remembered.occasion(shown.notes, owner.setup, @regulars, @ring_count))

// The piece for the next visitor. That's the one on show, unless the last visitor had it.
pub fn next_piece() -> Piece? {
  rung = try @remembered.ring(owner.setup, @learned, @next_kept, new_seed())
  @ring_count += 1
  rung
}

pub fn toggle_kept(who: Visitor, tune: Tune) { @regulars.toggle(who, tune) }

pub fn can_ring(tune: Tune) -> Bool { memory.can_ring(owner.setup, @learned, tune) }

fn new_seed() -> Int { Random.below(1_000_000_000) }
