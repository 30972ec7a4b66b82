import ../fixtures { all_on, in_meter, only_jingle, round_in, seesaws }
import ./meter { Meter }
import ./model
import ./notes { spelled }
import ./rules { Pins }
import ./setup { Ink, Jingle, Setup }

const plain = Wishes { note_count: 8, quote_limit: 3 }

fn seesaw_tunes(wishes: Wishes) -> List<Tune> {
  jingles = List.filled_by(2, at => Jingle { ink: Ink.all[at], name: "", notes: seesaws[at] })
  model.all_tunes(Setup { jingles, wishes })
}

fn parade(style: Style, wishes: Wishes, take heard: List<Tune>, visitors: Int) -> List<Tune> {
  for seed in 0..visitors {
    heard.push(compose(style, wishes, heard, seed) else panic("a tune qualifies"))
  }

  heard
}

test "the bell writes one of the slow model's tunes, whenever it has any" (seed: u32) {
  drawn = model.small_case(seed)
  expected = model.all_tunes(drawn)
  match compose(Style.learn(drawn.repertoire(), drawn.wishes.quote_limit), drawn.wishes, [], seed) {
    some(tune) => expect expected.has(tune)
    none => expect expected.is_empty()
  }
}

test "in every meter, the bell writes a lawful tune, and a new one if it can" (seed: u32) {
  drawn = model.rhythmic_case(seed)
  learned = Style.learn(drawn.repertoire(), drawn.wishes.quote_limit)
  in_free_time = model.all_tunes(drawn)
  heard = in_free_time[..min(in_free_time.size / 2, 20)]
  for meter in model.all_meters() {
    timed = in_meter(drawn, meter)
    lawful = in_free_time.filter(tune => model.obeys(timed, tune))
    fresh = lawful.filter(tune => not heard.has(tune))
    match compose(learned, timed.wishes, heard, seed) {
      some(tune) => expect lawful.has(tune) and (fresh.is_empty() or fresh.has(tune))
      none => expect lawful.is_empty()
    }
  }
}

fn every_tune_rung(bell: Setup) -> Set<Tune> {
  Set.of(parade(Style.learn(bell.repertoire(), 7), bell.wishes, [], 4))
}

test "the round's tunes in two and in four, with an upbeat and without" {
  on_c = Set.of([spelled("C4 D2 E2 C4 D2 E2 C4 D2")])
  others = Set.of([spelled("E2 C4 D2 E2 C4 D2 E2 C4"), spelled("D2 E2 C4 D2 E2 C4 D2 E2")])
  expect every_tune_rung(round_in(Meter {})).size == 3
  expect every_tune_rung(round_in(Meter { time: :four })) == on_c
  expect every_tune_rung(round_in(Meter { time: :four, bars: 3 })) == on_c
  expect every_tune_rung(round_in(Meter { time: :two })) == on_c
  expect every_tune_rung(round_in(Meter { time: :two, bars: 6 })) == on_c
  expect every_tune_rung(round_in(Meter { time: :four, has_upbeat: true })) == others
  expect every_tune_rung(round_in(Meter { time: :four, has_upbeat: true, bars: 3 })) == others
}

test "the longest tune that there can be fills eight bars of four" {
  slow = only_jingle("C4 C4", 16, Meter { time: :four, bars: 8 })
  expect every_tune_rung(slow) == Set.of([spelled("C4 ".repeat(16))])
}

test "no tune comes again until all have been rung, and then the oldest does" {
  heard = parade(Style.learn(all_on(seesaws), 3), plain, [], 70)
  expect Set.of(heard[..32]).size == 32
  expect heard[32..] == heard[..38]
}

test "tunes that were rung under other pins don't crowd out the ones that are left" {
  learned = Style.learn(all_on(seesaws), 3)
  low = Wishes { ..plain, pins: Pins { high_point: 4 } }
  before: List<Tune> = [spelled("C2 D2 C2 D2 C2 D2 C2 D2"), spelled("D2 C2 D2 C2 D2 C2 E2 C2")]
  expect compose(learned, low, before, each(0..5)) == spelled("D2 C2 D2 C2 D2 C2 D2 C2")
}

test "after any history, the tune is a new one or else the one that was heard longest ago" (
  seed: u32,
  strays: List<Tune>,
) {
  few = Wishes { ..plain, pins: Pins { opening: [3, 4, 3, 5] } }
  all = seesaw_tunes(few)
  expect all.size == 4

  // These come in any order and more than once, among tunes that don't qualify.
  var heard = strays + seesaw_tunes(plain).filter(tune => not all.has(tune))
  var rng = random.new(seed)
  for _ in 0..rng.below(16) { heard.push(all[rng.below(4)]) }
  rng.shuffle(edit heard)

  tune = compose(Style.learn(all_on(seesaws), 3), few, heard, seed) else panic("a tune qualifies")
  last_hearings = all.map(other => heard.find_last_where(it => it == other) else -1)
  expect all.find(tune).map(at => last_hearings[at]) == last_hearings.min()
}

test "the only tune that qualifies is rung every time" {
  only = Wishes { ..plain, pins: Pins { high_point: 4, last: 3 } }
  expect Set.of(parade(Style.learn(all_on(seesaws), 3), only, [], 3)).size == 1
}

test "a pair that was taught three times as often is drafted about three times as often" {
  learned = Style.learn(all_on([seesaws[0], seesaws[0], seesaws[0], seesaws[1]]), 3)
  ways = Endings(learned, plain)
  var ds = 0, rng = random.new(1)
  for _ in 0..100 {
    tune = write_draft(learned, plain, ways, [], edit rng)
    ds += tune.count(note => note.pitch == 4)
  }

  expect 270 <= ds <= 330  // There are 400 notes that could be D or E.
}

test "a note that opens no lesson opens a fifth as many drafts as one that does" {
  learned = Style.learn(all_on([seesaws[0]]), 3)
  ways = Endings(learned, plain)
  var ds = 0, rng = random.new(1)
  for _ in 0..600 {
    if write_draft(learned, plain, ways, [], edit rng)[0].pitch == 4 { ds += 1 }
  }

  expect 70 <= ds <= 130
}

test "of two tunes that are as likely, the less awkward is nearly always kept" {
  lessons: List<Tune> = [
    spelled("C2 D2 E2 F2"), spelled("F2 G2 A2 B2"), spelled("B2 C'4"), spelled("B2 C'1"),
  ]
  learned = Style.learn(all_on(lessons), 4)
  wishes = Wishes { ..plain, quote_limit: 4 }
  kept = List.filled_by(50, seed => compose(learned, wishes, [], seed))

  // All eight drafts end on the short note once in 256 times.
  expect kept.count(tune => tune == spelled("C2 D2 E2 F2 G2 A2 B2 C'4")) >= 48
}

expect awkwardness(spelled("C1 D1 E2 C4")) == 0
expect awkwardness(spelled("C1 E2 C4")) == 2
expect awkwardness(spelled("C2 E2 C2 E2 C4")) == 1
expect awkwardness(spelled("C2 E2 C1")) == 6
