// The tune on the bell. It's worked out from the setup and never stored, so it can't fall out of
// step with the jingles or the pins.
import ../music/endings
import ../music/notes { Tune }
import ../music/piece { Piece }
import ../music/style { Style }
import ./owner

const tunes_remembered = 1000

var seed = new_seed()

// The latest tune joins `heard` only at the next ring, so that it stays on show until then.
var heard: List<Tune> = []
var latest: Tune? = none

live lessons = owner.setup.lessons()
live quote_limit = owner.wishes.quote_limit

pub live learned = Style.learn(@lessons, @quote_limit)
pub live tune_count = endings.count_tunes(@learned, owner.wishes)
pub live current = piece.compose(owner.setup, @learned, @heard, @seed)
pub live has_rung_current = @current is some(shown) and @latest == shown.notes
pub live is_repeating = @current is some(shown) and @heard.has(shown.notes)

// The piece for the next visitor. That's the one on show, unless the last visitor had it.
pub fn next_piece() -> Piece? {
  if @has_rung_current { @seed = new_seed() }
  if @latest is some(tune) { @heard.push(tune) }
  if @heard.size > tunes_remembered { _ = @heard.remove(0) }
  @latest = @current?.notes
  @current
}

fn new_seed() -> Int { Random.below(1_000_000_000) }
