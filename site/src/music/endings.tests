import ../fixtures { all_on }
import ./model
import ./notes { Tune, spelled }
import ./rules { Pins }

// After C comes D or E, and after either of those comes C.
const seesaws: List<Tune> = [spelled("C2 D2 C2"), spelled("C2 E2 C2")]
const c = 3
const d = 4
const e = 5

fn count(limit: rules.QuoteLimit, pins: Pins) -> Int {
  count_tunes(Style.learn(all_on(seesaws), limit), Wishes {
    note_count: 8,
    quote_limit: limit,
    pins,
  })
}

test "counts that were worked out by hand" {
  // Four notes are free to be D or E, and they're in either the odd places or the even ones.
  expect count(3, Pins {}) == 32
  expect count(3, Pins { last: c }) == 16
  expect count(3, Pins { opening: [c, e] }) == 8
  expect count(3, Pins { high_point: d }) == 2
  expect count(3, Pins { high_point: e }) == 30
  expect count(2, Pins {}) == 0
}

test "pins that contradict each other leave no tune" {
  expect count(3, Pins { opening: [e], high_point: d }) == 0
  expect count(3, Pins { opening: [c], last: c }) == 0
}

test "the count is the number of tunes that the slow model lists" (seed: u32) {
  drawn = model.small_case(seed)
  style = Style.learn(drawn.repertoire(), drawn.wishes.quote_limit)
  expect count_tunes(style, drawn.wishes) == model.all_tunes(drawn).size
}
