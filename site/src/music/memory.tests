import ../fixtures { hill }
import ./songbooks { Songbook }

fn ring_for(edit memory: Memory, setup: Setup, visitors: Int, next_seed: Int = 0) -> List<Tune> {
  style = Style.learn(setup.repertoire(), setup.wishes.quote_limit)
  var rung = List<Tune>()
  for _ in 0..visitors {
    rung.push(memory.ring(setup, style, next_seed)?.notes else panic("a tune qualifies"))
  }

  rung
}

test "the bell remembers its last 1,000 tunes, and no more" {
  var memory = Memory(0)
  first = ring_for(edit memory, hill(note_count: 8), 1)[0]
  _ = ring_for(edit memory, hill(), 999)
  expect memory.is_repeat(first)
  _ = ring_for(edit memory, hill(), 1)
  expect not memory.is_repeat(first)
}

test "each ring brings fresh luck for the next tune" {
  var one = Memory(0), other = Memory(0)
  ones = ring_for(edit one, Songbook.front_porch.setup(), 2, next_seed: 1)
  others = ring_for(edit other, Songbook.front_porch.setup(), 2, next_seed: 2)
  expect ones[0] == others[0] and ones[1] != others[1]
}
