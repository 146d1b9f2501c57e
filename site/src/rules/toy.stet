// The toys, which are each out for one week.
import ./age { Age }

pub table Toy | age: Age  | title: Str        | color: Literal | memory: Str {
  ball        | :nine     | "The ball"        | "#b5d334"      | "It ran away, and now it knows better."
  rope        | :ten      | "The rope"        | "#c9548a"      | "It has two ends, and both are yours."
  duck        | :eleven   | "The rubber duck" | "#ffd83d"      | "It squeaks. Nobody will sleep tonight."
  slipper     | :twelve   | "The slipper"     | "#7a8fd9"      | "They can always hop."
  bone        | :thirteen | "The bone"        | "#f3e9d2"      | "Too good to chew. Too good not to."
}

// The toy that's out in this week.
pub fn toy_at(age: Age) -> Toy? {
  claim every toy: Toy { (result == toy) == (toy.age == age) }

  Toy.all.first_where(toy => toy.age == age)
}
