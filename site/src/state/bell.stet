// The tune on the bell. It's worked out from the setup and never stored, so it can't fall out of
// step with the jingles or the pins.
import ../music/endings
import ../music/piece
import ../music/style { Style }
import ./owner

var seed = new_seed()

live lessons = owner.setup.lessons()
live quote_limit = owner.wishes.quote_limit

pub live learned = Style.learn(@lessons, @quote_limit)
pub live tune_count = endings.count_tunes(@learned, owner.wishes)
pub live current = piece.compose(owner.setup, @learned, [], @seed)

fn new_seed() -> Int { Random.below(1_000_000_000) }
