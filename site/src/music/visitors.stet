// Who comes to the door, in the order that they loop round, and the tunes that they keep.
import ./notes { Tune }

pub table Visitor | title: Str {
  postie          | "the postie"
  grandma         | "Grandma"
  goose           | "a goose"
  robot           | "the robot"
  kid             | "the kid next door"
  ghost           | "a polite ghost"
  chef            | "the pizza chef"
  snowman         | "a snowman"
  astronaut       | "a lost astronaut"
}

// The first visitor is number 0.
pub fn visitor(number: Size) -> Visitor { Visitor.all[number % Visitor.all.size] }

// Each visitor's own tune, if they keep one. A Map in a var made the bell's searches slower.
pub type Regulars { tunes: List<Tune?> }
  claim @tunes.size == Visitor.all.size

pub fn Regulars.new() -> Regulars {
  claim every who: Visitor { result.tune_of(who) is none }

  Regulars { tunes: List.filled(Visitor.all.size, none) }
}

pub fn Regulars.tune_of(self, who: Visitor) -> Tune? { @tunes[Int(who)] }

// Keeps this tune in place of any other, or lets it go if it's the one that's kept.
pub fn Regulars.toggle(edit self, who: Visitor, tune: Tune) {
  claim if (old self).tune_of(who) == tune { @tune_of(who) is none } else { @tune_of(who) == tune }
  claim every other: Visitor { other == who or @tune_of(other) == (old self).tune_of(other) }

  @tunes[Int(who)] = if @tune_of(who) == tune { none } else { tune }
}
