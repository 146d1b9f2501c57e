// Where the cushion can be taken in a house, and what can be reached from it.
import ./age { Age }
import ./cushion { raised, with_cushion }
import ./house { House }
import ./layout { Layout, Spot, neighbors, obstacle, spot_count }
import ./survey { Survey, survey }
import ./walks { can_walk }

// Whether something is so of each spot.
pub type Marks = List<Bool> where it.size == spot_count

// A perch is open floor that the puppy can carry the cushion to at this age.
pub spec fn is_perch(house: House, floor: Marks, age: Age, spot: Spot) -> Bool {
  age != :eight
    and floor[spot]
    and can_walk(with_cushion(house.layout, :carried), age, house.basket, spot)
}

// Whether there's a walk from the basket while the cushion lies on `perch`.
pub spec fn can_walk_by(house: House, age: Age, perch: Spot, goal: Spot) -> Bool {
  can_walk(with_cushion(house.layout, :lying(perch)), age, house.basket, goal)
}

// `reached` has what's open to the puppy alone, and what any perch adds to that.
data Week { perches: Marks, reached: Marks }

spec fn is_right(week: Week, house: House, floor: Marks, age: Age) -> Bool {
  every spot: Spot {
    week.perches[spot] == is_perch(house, floor, age, spot)
      and (not week.perches[spot] or can_walk_by(house, age, spot, spot))
      and week.reached[spot]
        == (house.is_open(age, spot)
          or any perch: Spot { week.perches[perch] and can_walk_by(house, age, perch, spot) })
  }
}

pub type Climbs {
  pub readonly house: Frozen<House>,
  pub readonly floor: Marks,
  // Where the cushion is on its first morning.
  pub readonly start: Spot,
  weeks: List<Week>,
}
  claim @weeks.size == Age.all.size
  claim every age: Age { is_right(@weeks[Int(age)], @house, @floor, age) }
  // A cushion that's left overnight can still be carried off in the morning.
  claim every age: Age {
    every spot: Spot {
      if age.next() is some(next) and is_perch(@house, @floor, age, spot) {
        is_perch(@house, @floor, next, spot)
      }
    }
  }
  // There's always somewhere to put it where it's in the way of nothing.
  claim every age: Age { age == :eight or is_perch(@house, @floor, age, @start) }
  claim every age: Age { age == :eight or blocks_nothing(@house.layout, age, @start) }
  claim not @floor[@house.basket]

// It's none if the cushion could ever strand the puppy, or be stranded itself.
pub fn Climbs.new(take house: Frozen<House>, take floor: Marks, start: Spot) -> Climbs? {
  claim if result is some(climbs) {
    identical(climbs.house, house) and climbs.floor == floor and climbs.start == start
  }

  var weeks = List<Week>()
  for age in Age.all { weeks.push(try explore(house, floor, age)) }
  for age in Age.all {
    next = age.next() else continue
    (tonight, tomorrow) = (weeks[Int(age)].perches, weeks[Int(next)].perches)
    if not tomorrow[start] or not blocks_nothing(house.layout, next, start) { return none }
    for spot in 0..spot_count {
      if tonight[spot] and not tomorrow[spot] { return none }
    }
  }

  if floor[house.basket] { return none }
  Climbs { house, floor, start, weeks }
}

pub fn Climbs.is_perch(self, age: Age, spot: Spot) -> Bool {
  claim result == is_perch(@house, @floor, age, spot)

  // The harm: wherever the cushion has been put down, there's a walk between it and the basket.
  claim if result { can_walk_by(@house, age, spot, spot) }

  @weeks[Int(age)].perches[spot]
}

// Whether a spot can be reached at this age with the cushion, and not without.
pub fn Climbs.needs_cushion(self, age: Age, spot: Spot) -> Bool {
  claim result
    == (not can_walk(@house.layout, age, @house.basket, spot) and any perch: Spot {
      is_perch(@house, @floor, age, perch) and can_walk_by(@house, age, perch, spot)
    })

  @weeks[Int(age)].reached[spot] and not @house.is_open(age, spot)
}

// The ages at which only the cushion opens a spot, from the youngest.
pub fn Climbs.ages_at(self, spot: Spot) -> List<Age> {
  claim every age: Age { result.has(age) == @needs_cushion(age, spot) }

  Age.all.filter(age => @needs_cushion(age, spot))
}

// Whether the puppy can get between a cushion on `perch` and a spot that's beside it.
fn can_step_off(layout: Layout, age: Age, perch: Spot, to: Spot) -> Bool {
  obstacle(age, raised(layout.spaces[perch]), layout.spaces[to]) is none
}

fn blocks_nothing(layout: Layout, age: Age, perch: Spot) -> Bool {
  neighbors(perch)
    .all(to => not layout.can_step(age, perch, to) or can_step_off(layout, age, perch, to))
}

// It's none if the cushion could be put down where there'd be no walk from it to the basket.
fn explore(house: House, floor: Marks, age: Age) -> Week? {
  claim if result is some(week) { is_right(week, house, floor, age) }

  carrying = survey(with_cushion(house.layout, :carried), age, house.basket)
  perches =
    List.filled_by(spot_count, spot => age != :eight and floor[spot] and carrying.reaches(spot))
  var reached = List.filled_by(spot_count, spot => house.is_open(age, spot))
  for perch in 0..spot_count {
    if not perches[perch] or is_plain(house.layout, age, carrying, reached, perch) { continue }
    around = survey(with_cushion(house.layout, :lying(perch)), age, house.basket)
    if not around.reaches(perch) { return none }
    for spot in 0..spot_count {
      if around.reaches(spot) { reached[spot] = true }
    }
  }

  Week { perches, reached }
}

// A house has thousands of perches, and most need no survey of their own. The puppy can step off
// them toward its basket, and to nowhere that hasn't been reached already.
fn is_plain(layout: Layout, age: Age, carrying: Survey, reached: [Bool], perch: Spot) -> Bool {
  feet = carrying.distances[perch] else return false
  steps = neighbors(perch).filter(to => can_step_off(layout, age, perch, to))
  steps.any(to => carrying.distances[to] == feet - 1) and steps.all(to => reached[to])
}
