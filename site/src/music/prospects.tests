import ../fixtures { in_meter, only_jingle }
import ./endings { count_tunes }
import ./meter { Meter }
import ./model

test "in every meter, there's a tune just when the slow model lists one" (seed: u32) {
  drawn = each(model.small_case(seed), model.rhythmic_case(seed))
  style = Style.learn(drawn.repertoire(), drawn.wishes.quote_limit)
  in_free_time = model.all_tunes(drawn)
  for meter in model.all_meters() {
    timed = in_meter(drawn, meter)
    expect has_a_tune(style, timed.wishes) == in_free_time.any(tune => model.obeys(timed, tune))
  }
}

test "tunes that are too long for the slow model are found just when they're counted" {
  bell = only_jingle(each("C4 C4", "C4 D2 E2 C4", "C4 D3 E1 C4 F2 C4 C4"), each(8..=16), Meter {})
  style = Style.learn(bell.repertoire(), 7)
  for meter in model.all_meters() {
    wishes = in_meter(bell, meter).wishes
    expect has_a_tune(style, wishes) == (count_tunes(style, wishes) > 0)
  }
}
