import ../fixtures { hill, only_jingle, round_in }
import ./meter { Meter }
import ./songbooks { Songbook }

fn ring_for(
  edit memory: Memory,
  setup: Setup,
  visitors: Int,
  next_seed: Int = 0,
  kept: Tune? = none,
) -> List<Tune> {
  style = Style.learn(setup.repertoire(), setup.wishes.quote_limit)
  var rung = List<Tune>()
  for _ in 0..visitors {
    rung.push(memory.ring(setup, style, kept, next_seed)?.notes else panic("a tune qualifies"))
  }

  rung
}

test "the bell remembers its last 1,000 tunes, and no more" {
  var memory = Memory(0)
  first = ring_for(edit memory, hill(note_count: 8), 1)[0]
  _ = ring_for(edit memory, hill(), 999)
  expect memory.is_repeat(first)
  _ = ring_for(edit memory, hill(), 1)
  expect not memory.is_repeat(first)
}

test "a thousand rings of three tunes don't make the bell forget three others" {
  var memory = Memory(0)
  first = ring_for(edit memory, round_in(Meter {}), 3)
  _ = ring_for(edit memory, only_jingle("C4 D2 E2 C4", 9, Meter {}), 1000)
  expect first.all(tune => memory.is_repeat(tune))
  expect ring_for(edit memory, round_in(Meter {}), 3) == first
}

test "a kept tune doesn't crowd others out of the bell's memory" {
  var memory = Memory(0)
  first = ring_for(edit memory, hill(note_count: 8), 2)
  expect ring_for(edit memory, hill(note_count: 8), 1000, kept: first[1]).all(it => it == first[1])
  expect memory.heard == first
}

test "ringing a kept tune counts as its latest hearing" {
  var memory = Memory(0)
  round = ring_for(edit memory, round_in(Meter {}), 3)
  _ = ring_for(edit memory, round_in(Meter {}), 1, kept: round[0])
  expect ring_for(edit memory, round_in(Meter {}), 3) == [round[1], round[2], round[0]]
}

test "each ring brings fresh luck for the next tune" {
  var one = Memory(0), other = Memory(0)
  ones = ring_for(edit one, Songbook.front_porch.setup(), 2, next_seed: 1)
  others = ring_for(edit other, Songbook.front_porch.setup(), 2, next_seed: 2)
  expect ones[0] == others[0] and ones[1] != others[1]
}
