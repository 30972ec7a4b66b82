// Who comes to the door, in the order that they loop round.

pub table Visitor | title: Str {
  postie          | "the postie"
  grandma         | "Grandma"
  goose           | "a goose"
  robot           | "the robot"
  kid             | "the kid next door"
  ghost           | "a polite ghost"
  chef            | "the pizza chef"
  snowman         | "a snowman"
  astronaut       | "a lost astronaut"
}

// The first visitor is number 0.
pub fn visitor(number: Size) -> Visitor { Visitor.all[number % Visitor.all.size] }
