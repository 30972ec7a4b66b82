// The tune on the bell. It's worked out from the setup, so it can't fall out of step with the
// jingles or the pins.
import ../music/endings
import ../music/memory { Memory }
import ../music/notes { Tune }
import ../music/piece { Piece }
import ../music/style { Style }
import ./owner
import ./visitors { Regulars, Visitor }

var remembered = Memory(new_seed())
pub var regulars = Regulars()

live known = owner.setup.repertoire()
live quote_limit = owner.wishes.quote_limit

pub live learned = Style.learn(@known, @quote_limit)
pub live tune_count = endings.count_tunes(@learned, owner.wishes)
pub live current = @remembered.on_show(owner.setup, @learned)
pub live has_rung_current = @current is some(shown) and @remembered.has_just_rung(shown.notes)
pub live is_repeating = @current is some(shown) and @remembered.is_repeat(shown.notes)

// The piece for the next visitor. That's the one on show, unless the last visitor had it.
pub fn next_piece() -> Piece? { @remembered.ring(owner.setup, @learned, new_seed()) }

pub fn toggle_kept(who: Visitor, tune: Tune) { @regulars.toggle(who, tune) }

fn new_seed() -> Int { Random.below(1_000_000_000) }
