import ../fixtures { all_on, in_meter, seesaws }
import ./meter { Meter }
import ./model
import ./rules { Pins }
import ./songbooks { Songbook }

const c = 3
const d = 4
const e = 5

fn count(limit: rules.QuoteLimit, pins: Pins) -> Int {
  count_tunes(Style.learn(all_on(seesaws), limit), Wishes {
    note_count: 8,
    quote_limit: limit,
    pins,
  })
}

test "counts that were worked out by hand" {
  // Four notes are free to be D or E, and they're in either the odd places or the even ones.
  expect count(3, Pins {}) == 32
  expect count(3, Pins { last: c }) == 16
  expect count(3, Pins { opening: [c, e] }) == 8
  expect count(3, Pins { high_point: d }) == 2
  expect count(3, Pins { high_point: e }) == 30
  expect count(2, Pins {}) == 0
}

test "pins that contradict each other leave no tune" {
  expect count(3, Pins { opening: [e], high_point: d }) == 0
  expect count(3, Pins { opening: [c], last: c }) == 0
}

test "the count is the number of tunes that the slow model lists" (seed: u32) {
  drawn = model.small_case(seed)
  style = Style.learn(drawn.repertoire(), drawn.wishes.quote_limit)
  expect count_tunes(style, drawn.wishes) == model.all_tunes(drawn).size
}

test "in every meter, the count is the number of tunes that the slow model lists" (seed: u32) {
  drawn = model.rhythmic_case(seed)
  style = Style.learn(drawn.repertoire(), drawn.wishes.quote_limit)
  in_free_time = model.all_tunes(drawn)
  for meter in model.all_meters() {
    timed = in_meter(drawn, meter)
    expect count_tunes(style, timed.wishes) == in_free_time.count(tune => model.obeys(timed, tune))
  }
}

test "Front porch has its exact count in each time" {
  (meter, expected) = each(
    (Meter {}, 59_787),
    (Meter { has_upbeat: true, bars: 4 }, 59_787),
    (Meter { time: :two }, 6505),
    (Meter { time: :three }, 3276),
    (Meter { time: :four }, 6970),
    (Meter { time: :four, has_upbeat: true }, 7246),
    (Meter { time: :four, bars: 4 }, 983),
  )

  porch = in_meter(Songbook.front_porch.setup(), meter)
  expect count_tunes(Style.learn(porch.repertoire(), 4), porch.wishes) == expected
}
