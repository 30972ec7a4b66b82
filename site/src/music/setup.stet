// Everything that the owner has told the bell.
import json { Json }
import ./notes { Tune }
import ./rules { Repertoire, Wishes }

// Each jingle has a color of its own, which also identifies it. So there can be six.
pub type Ink = amber | coral | mint | sky | lilac | lime

pub const most_jingles = 6
pub const longest_jingle = 16

pub fn fit_in_the_bell(tunes: [Tune]) -> Bool {
  tunes.size <= most_jingles and tunes.all(tune => tune.size <= longest_jingle)
}

pub fn can_hold(known: Repertoire) -> Bool {
  fit_in_the_bell(known.lessons) and fit_in_the_bell(known.jingles)
}

pub data Jingle { key ink: Ink, name: Text, notes: Tune = [], is_taught: Bool = true }
  where notes.size <= longest_jingle

pub fn Jingle.title(self) -> Text {
  if @name.is_blank() { "Untitled" } else { @name.trim() }
}

pub data Setup { jingles: List<Jingle>, wishes: Wishes } where has_distinct_inks(jingles)

pub Setup is Json

fn has_distinct_inks(jingles: [Jingle]) -> Bool {
  jingles.all(jingle => jingles.count(other => other.ink == jingle.ink) == 1)
}

pub fn Setup.jingle(self, ink: Ink) -> Jingle? { @jingles.first_where(it => it.ink == ink) }

pub fn Setup.teachers(self) -> List<Jingle> { @jingles.filter(jingle => jingle.is_taught) }

pub fn Setup.repertoire(self) -> Repertoire {
  claim every jingle in @jingles {
    if jingle.is_taught { result.lessons.has(jingle.notes) }
  }

  claim every lesson in result.lessons {
    any jingle in @jingles { jingle.is_taught and jingle.notes == lesson }
  }

  claim result.jingles.size == @jingles.size
  claim every at, jingle in @jingles { result.jingles[at] == jingle.notes }
  claim can_hold(result)

  proof inks_limit_the_jingles(@jingles)
  Repertoire {
    lessons: @teachers().map(jingle => jingle.notes),
    jingles: @jingles.map(jingle => jingle.notes),
  }
}

proof fn inks_limit_the_jingles(jingles: List<Jingle>) {
  require jingles.size <= Size.max_items() and has_distinct_inks(jingles)
  claim jingles.size <= most_jingles

  pigeonhole_in_range(jingles, jingle => Int(jingle.ink), 0, most_jingles)
}

pub fn Setup.free_ink(self) -> Ink? {
  // A new jingle never takes the place of an old one.
  claim every jingle in @jingles { result != jingle.ink }

  Ink.all.first_where(ink => @jingle(ink) is none)
}

// Replaces the jingle that has the same ink, or else adds this one.
pub fn Setup.put(edit self, jingle: Jingle) {
  claim @jingles.has(jingle) and @wishes == old @wishes
  claim every other in old @jingles { other.ink == jingle.ink or @jingles.has(other) }

  match @jingles.find_where(other => other.ink == jingle.ink) {
    some(at) => @jingles[at] = jingle
    none => @jingles.push(jingle)
  }
}

pub fn Setup.remove(edit self, ink: Ink) {
  claim @jingle(ink) is none and @wishes == old @wishes
  claim every other in old @jingles { other.ink == ink or @jingles.has(other) }

  @jingles.retain(jingle => jingle.ink != ink)
}

pub fn Setup.without(take self, ink: Ink) -> Setup {
  @remove(ink)
  self
}
