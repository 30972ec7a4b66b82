import random
import ../fixtures { hill, only_jingle, round_in }
import ./meter { Meter }
import ./model
import ./notes { Note }
import ./songbooks { Songbook }

fn ring_for(
  edit memory: Memory,
  setup: Setup,
  visitors: Int,
  next_seed: Int = 0,
  kept: Tune? = none,
) -> List<Tune> {
  style = Style.learn(setup.repertoire(), setup.wishes.quote_limit)
  var rung = List<Tune>()
  for _ in 0..visitors {
    rung.push(memory.ring(setup, style, kept, next_seed)?.notes else panic("a tune qualifies"))
  }

  rung
}

// Whether the page would call this tune a repeat, if it were on show.
fn is_repeat(memory: Memory, tune: Tune) -> Bool {
  memory.occasion(tune, hill(), Regulars(), 1).reason is :repeat
}

// Different tunes, as if from other jingles, which are too short to qualify.
fn strays(count: Int) -> List<Tune> {
  List.filled_by(count, number => {
    [1, 12, 144, 1728].map(place => Note { pitch: number / place % 12, eighths: 1 })
  })
}

test "the bell remembers its last 10,000 different tunes, and no more" {
  var memory = Memory(0)
  _ = ring_for(edit memory, hill(), 1)
  memory.heard = strays(9999) + memory.heard
  _ = ring_for(edit memory, hill(), 3)
  expect is_repeat(memory, strays(1)[0])
  _ = ring_for(edit memory, hill(note_count: 8), 1)
  expect strays(2).map(tune => is_repeat(memory, tune)) == [false, true]
}

// The three tunes of eight notes are the oldest, and are forgotten unless they're rung in time.
test "with a full memory, any mix of rings gives the tunes that a plain model does" {
  var rng = random.new(each(0..8))
  var memory = Memory(0)
  var rings = ring_for(edit memory, round_in(Meter {}), 3)
  rings.extend(strays(9996))
  rings.extend(ring_for(edit memory, hill(), 1))
  memory.heard = rings
  for _ in 0..12 {
    var remembered = Set<Tune>()
    for tune in reverse rings {
      if remembered.size < 10_000 { remembered.add(tune) }
    }

    bell = only_jingle("C4 D2 E2 C4", rng.between(8, 10), Meter {})
    lawful = model.all_tunes(bell)
    kept: Tune? = if rng.chance(0.3) { lawful[rng.below(lawful.size)] } else { none }
    fresh = lawful.filter(tune => not remembered.has(tune))
    oldest = lawful.min_by(tune => rings.find_last_where(it => it == tune) else -1)
    rung = ring_for(edit memory, bell, 1, next_seed: rng.below(1000), kept: kept)[0]
    if kept is not none {
      expect rung == kept
    } else {
      expect if fresh.is_empty() { rung == oldest } else { fresh.has(rung) }
      expect is_repeat(memory, rung) == fresh.is_empty()
    }

    rings.push(rung)
  }
}

test "Front porch rings all its 1,447 tunes of ten notes, and then the first again" {
  set_time_limit(120s)
  var bell = Songbook.front_porch.setup(), memory = Memory(0)
  bell.wishes.note_count = 10
  rung = ring_for(edit memory, bell, 1448)
  expect Set.of(rung[..1447]).size == 1447 and rung[1447] == rung[0] and is_repeat(memory, rung[0])
}

test "a thousand rings of three tunes don't make the bell forget three others" {
  var memory = Memory(0)
  first = ring_for(edit memory, round_in(Meter {}), 3)
  _ = ring_for(edit memory, only_jingle("C4 D2 E2 C4", 9, Meter {}), 1000)
  expect first.all(tune => is_repeat(memory, tune))
  expect ring_for(edit memory, round_in(Meter {}), 3) == first
}

test "a kept tune doesn't crowd others out of the bell's memory" {
  var memory = Memory(0)
  first = ring_for(edit memory, hill(note_count: 8), 2)
  expect ring_for(edit memory, hill(note_count: 8), 1000, kept: first[1]).all(it => it == first[1])
  expect memory.heard == first
}

test "ringing a kept tune counts as its latest hearing" {
  var memory = Memory(0)
  round = ring_for(edit memory, round_in(Meter {}), 3)
  _ = ring_for(edit memory, round_in(Meter {}), 1, kept: round[0])
  expect ring_for(edit memory, round_in(Meter {}), 3) == [round[1], round[2], round[0]]
}

test "each ring brings fresh luck for the next tune" {
  var one = Memory(0), other = Memory(0)
  ones = ring_for(edit one, Songbook.front_porch.setup(), 2, next_seed: 1)
  others = ring_for(edit other, Songbook.front_porch.setup(), 2, next_seed: 2)
  expect ones[0] == others[0] and ones[1] != others[1]
}
