// Where the cushion can be taken in a house, and what can be reached from it.
import ./age { Age }
import ./cushion { carrying_opens_nothing, raised, with_cushion }
import ./distances { are_distances }
import ./house { House }
import ./layout { Layout, Spot, neighbors, obstacle, spot_count }
import ./survey { Survey, survey }
import ./walks { can_go_on, can_stay, can_walk, can_walk_too, cannot_leave }

// Whether something is so of each spot.
pub type Marks = List<Bool> where it.size == spot_count

// A perch is open floor that the puppy can carry the cushion to at this age.
pub spec fn is_perch(house: House, floor: Marks, age: Age, spot: Spot) -> Bool {
  age != :eight
    and floor[spot]
    and can_walk(with_cushion(house.layout, :carried), age, house.basket, spot)
}

// Whether there's a walk from the basket while the cushion lies on `perch`.
pub spec fn can_walk_by(house: House, age: Age, perch: Spot, goal: Spot) -> Bool {
  can_walk(with_cushion(house.layout, :lying(perch)), age, house.basket, goal)
}

// `reached` has what's open to the puppy alone, and what any perch adds to that.
data Week { perches: Marks, reached: Marks }

spec fn is_right(week: Week, house: House, floor: Marks, age: Age) -> Bool {
  every spot: Spot {
    week.perches[spot] == is_perch(house, floor, age, spot)
      and (not week.perches[spot] or can_walk_by(house, age, spot, spot))
      and week.reached[spot]
        == (house.is_open(age, spot)
          or any perch: Spot { week.perches[perch] and can_walk_by(house, age, perch, spot) })
  }
}

pub type Climbs {
  pub readonly house: Frozen<House>,
  pub readonly floor: Marks,
  // Where the cushion is on its first morning.
  pub readonly start: Spot,
  weeks: List<Week>,
}
  claim @weeks.size == Age.all.size
  claim every age: Age { is_right(@weeks[Int(age)], @house, @floor, age) }
  // A cushion that's left overnight can still be carried off in the morning.
  claim every age: Age {
    every spot: Spot {
      if age.next() is some(next) and is_perch(@house, @floor, age, spot) {
        is_perch(@house, @floor, next, spot)
      }
    }
  }
  // There's always somewhere to put it where it's in the way of nothing.
  claim every age: Age { age == :eight or is_perch(@house, @floor, age, @start) }
  claim every age: Age { age == :eight or blocks_nothing(@house.layout, age, @start) }
  claim not @floor[@house.basket]

// It's none if the cushion could ever strand the puppy, or be stranded itself.
pub fn Climbs.new(take house: Frozen<House>, take floor: Marks, start: Spot) -> Climbs? {
  claim if result is some(climbs) {
    identical(climbs.house, house) and climbs.floor == floor and climbs.start == start
  }

  var weeks = List<Week>()
  for age in Age.all { weeks.push(try explore(house, floor, age)) }

  if floor[house.basket] { return none }
  for at in 1..weeks.size {
    (tonight, tomorrow) = (weeks[at - 1].perches, weeks[at].perches)
    if not tomorrow[start] or not blocks_nothing(house.layout, Age.all[at], start) { return none }
    if not takes_in(tomorrow, tonight) { return none }
  }

  Climbs { house, floor, start, weeks }
}

fn takes_in(marks: Marks, others: Marks) -> Bool {
  claim result == every spot: Spot { marks[spot] or not others[spot] }

  for spot in 0..spot_count {
    if others[spot] and not marks[spot] { return false }
  }

  true
}

pub fn Climbs.is_perch(self, age: Age, spot: Spot) -> Bool {
  claim result == is_perch(@house, @floor, age, spot)

  // The harm: wherever the cushion has been put down, there's a walk between it and the basket.
  claim if result { can_walk_by(@house, age, spot, spot) }

  @weeks[Int(age)].perches[spot]
}

// Whether a spot can be reached at this age with the cushion, and not without.
pub fn Climbs.needs_cushion(self, age: Age, spot: Spot) -> Bool {
  claim result
    == (not can_walk(@house.layout, age, @house.basket, spot) and any perch: Spot {
      is_perch(@house, @floor, age, perch) and can_walk_by(@house, age, perch, spot)
    })

  @weeks[Int(age)].reached[spot] and not @house.is_open(age, spot)
}

// The ages at which only the cushion opens a spot, from the youngest. They're its dots.
pub fn Climbs.ages_needing_cushion(self, spot: Spot) -> List<Age> {
  claim every age: Age { result.has(age) == @needs_cushion(age, spot) }

  Age.all.filter(age => @needs_cushion(age, spot))
}

// With the cushion back where it started, all that's open to the puppy alone is still open.
pub proof fn starts_out_of_the_way(climbs: Climbs, age: Age, goal: Spot) {
  require age != :eight and climbs.house.is_open(age, goal)
  claim can_walk_by(climbs.house, age, climbs.start, goal)

  layout = climbs.house.layout
  can_walk_too(layout, with_cushion(layout, :lying(climbs.start)), age, climbs.house.basket, goal)
}

// Whether the puppy can get between a cushion on `perch` and a spot that's beside it.
fn can_step_off(layout: Layout, age: Age, perch: Spot, to: Spot) -> Bool {
  obstacle(age, raised(layout.spaces[perch]), layout.spaces[to]) is none
}

fn blocks_nothing(layout: Layout, age: Age, perch: Spot) -> Bool {
  claim if result {
    every to: Spot {
      if layout.can_step(age, perch, to) { can_step_off(layout, age, perch, to) }
    }
  }

  neighbors(perch)
    .all(to => not layout.can_step(age, perch, to) or can_step_off(layout, age, perch, to))
}

// It's none if the cushion could be put down where there'd be no walk from it to the basket.
fn explore(house: House, floor: Marks, age: Age) -> Week? {
  claim if result is some(week) { is_right(week, house, floor, age) }

  carrying = survey(with_cushion(house.layout, :carried), age, house.basket)
  perches =
    List.filled_by(spot_count, spot => age != :eight and floor[spot] and carrying.reaches(spot))
  var reached: Marks = List.filled_by(spot_count, spot => house.is_open(age, spot))
  prove every from: Spot {
    every to: Spot {
      if reached[from] and house.layout.can_step(age, from, to) { reached[to] }
    }
  } by {
    can_go_on(house.layout, age, house.basket, from, to)
  }

  for perch in 0..spot_count {
    invariant every tried in 0..perch {
      not perches[tried] or can_walk_by(house, age, tried, tried)
    }

    invariant every spot: Spot {
      reached[spot]
        == (house.is_open(age, spot)
          or any tried in 0..perch { perches[tried] and can_walk_by(house, age, tried, spot) })
    }

    if perches[perch] and not try_perch(house, age, carrying, perch, edit reached) { return none }
  }

  Week { perches, reached }
}

// The marks take in all that's open to the puppy alone, and none of its steps leads out of them.
spec fn goes_all_the_way(house: House, age: Age, reached: Marks) -> Bool {
  every from: Spot {
    (reached[from] or not house.is_open(age, from)) and every to: Spot {
      if reached[from] and house.layout.can_step(age, from, to) { reached[to] }
    }
  }
}

spec fn is_carrying(carrying: Survey, house: House, age: Age) -> Bool {
  are_distances(with_cushion(house.layout, :carried), age, house.basket, carrying.distances)
}

// Marks all that can be reached while the cushion lies on `perch`, if the cushion itself can be.
fn try_perch(house: House, age: Age, carrying: Survey, perch: Spot, edit reached: Marks) -> Bool {
  proved require is_carrying(carrying, house, age) and goes_all_the_way(house, age, reached)
  proved require can_walk(with_cushion(house.layout, :carried), age, house.basket, perch)
  claim result == can_walk_by(house, age, perch, perch)
  claim if result { goes_all_the_way(house, age, reached) }
  claim if result {
    every spot: Spot {
      reached[spot] == ((old reached)[spot] or can_walk_by(house, age, perch, spot))
    }
  }

  proof carrying_opens_nothing(house.layout, age, house.basket, perch)

  // A house has thousands of perches, and most need no survey of their own. The puppy can step off
  // them toward its basket, and to nowhere that hasn't been reached already.
  steps = neighbors(perch).filter(to => can_step_off(house.layout, age, perch, to))
  if carrying.distances[perch] is some(feet)
      and steps.first_where(to => carrying.distances[to] == feet - 1) is some(nearer)
      and steps.all(to => reached[to]) {
    proof comes_first(house, age, carrying, perch, nearer, feet - 1)
    proof can_go_on(with_cushion(house.layout, :lying(perch)), age, house.basket, nearer, perch)
    prove every spot: Spot {
      if can_walk_by(house, age, perch, spot) { reached[spot] }
    } by {
      adds_nothing(house, age, reached, perch, spot)
    }

    return true
  }

  around = survey(with_cushion(house.layout, :lying(perch)), age, house.basket)
  if not around.reaches(perch) { return false }
  spec before = reached
  reached = List.filled_by(spot_count, spot => reached[spot] or around.reaches(spot))
  proof still_goes_all_the_way(house, age, perch, before, reached)
  true
}

// The cushion isn't on the shortest way to anywhere that's nearer to the basket than it is.
proof fn comes_first(house: House, age: Age, carrying: Survey, perch: Spot, spot: Spot, feet: Int) {
  require is_carrying(carrying, house, age) and carrying.distances[spot] == feet
  require carrying.distances[perch] is some(further) and feet < further
  claim can_walk_by(house, age, perch, spot)
  decreases feet

  if feet == 0 {
    can_stay(with_cushion(house.layout, :lying(perch)), age, spot)
  } else {
    prove every via: Spot {
      if with_cushion(house.layout, :carried).can_step(age, spot, via)
          and carrying.distances[via] == feet - 1 {
        can_walk_by(house, age, perch, spot)
      }
    } by {
      comes_first(house, age, carrying, perch, via, feet - 1)
      can_go_on(with_cushion(house.layout, :lying(perch)), age, house.basket, via, spot)
    }
  }
}

// If no step off the cushion leaves the marks, no walk does.
proof fn adds_nothing(house: House, age: Age, reached: Marks, perch: Spot, spot: Spot) {
  require goes_all_the_way(house, age, reached) and reached[perch]
  require every to in neighbors(perch) {
    reached[to] or not can_step_off(house.layout, age, perch, to)
  }

  claim if can_walk_by(house, age, perch, spot) { reached[spot] }

  can_stay(house.layout, age, house.basket)
  marks: [Int?] = reached.map(is_marked => if is_marked { some(0) } else { none })
  cannot_leave(with_cushion(house.layout, :lying(perch)), age, marks, house.basket, spot)
}

// A step that doesn't touch the cushion is the same with it as without.
proof fn still_goes_all_the_way(house: House, age: Age, perch: Spot, before: Marks, after: Marks) {
  require goes_all_the_way(house, age, before) and before[perch]
  require every spot: Spot {
    after[spot] == (before[spot] or can_walk_by(house, age, perch, spot))
  }

  claim goes_all_the_way(house, age, after)

  prove every from: Spot {
    every to: Spot {
      if not before[from] and after[from] and to != perch and house.layout.can_step(age, from, to) {
        after[to]
      }
    }
  } by {
    can_go_on(with_cushion(house.layout, :lying(perch)), age, house.basket, from, to)
  }
}
