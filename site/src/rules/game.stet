// One puppy's time in a house: where it is, how old it is, and what it has found.
import ./age { Age }
import ./house { House }
import ./keepsake { Keepsake }
import ./layout { Spot, fits }
import ./walks { can_cross, can_go_back, can_go_on, can_stay, can_walk, ends_with_room }

pub type Game {
  pub readonly house: Frozen<House>,
  pub readonly age: Age,
  pub readonly spot: Spot,
  // The age at which each keepsake was found, in the order of finding.
  pub readonly finds: Map<Keepsake, Age>,
}
  // The puppy is always somewhere that it could have walked to at its present size.
  claim can_walk(@house.layout, @age, @house.basket, @spot)
  // It never stands on a keepsake that it hasn't found, so there's always a step that finds one.
  claim every keepsake: Keepsake {
    if @house.spot_of(keepsake) == @spot { @finds.has(keepsake) }
  }

// The puppy is never trapped. It fits where it is, and can walk to its basket and to everywhere
// that the plan shows as open, which always takes in some hiding spot.
pub proof fn is_never_trapped(game: Game, goal: Spot) {
  claim fits(game.age, game.house.layout.spaces[game.spot])
  claim can_walk(game.house.layout, game.age, game.spot, game.house.basket)
  claim if game.house.is_open(game.age, goal) {
    can_walk(game.house.layout, game.age, game.spot, goal)
  }

  ends_with_room(game.house.layout, game.age, game.house.basket, game.spot)

  // It came from its basket, so it can retrace its steps and set out again from there.
  can_go_back(game.house.layout, game.age, game.house.basket, game.spot)
  if game.house.is_open(game.age, goal) {
    can_cross(game.house.layout, game.age, game.house.basket, game.spot, goal)
  }
}

// Nor can it walk to anywhere that the plan shows as shut.
pub proof fn reaches_just_what_is_open(game: Game, goal: Spot) {
  claim can_walk(game.house.layout, game.age, game.spot, goal) == game.house.is_open(game.age, goal)

  // That gives one direction. For the other, walk from the basket by way of where the puppy is.
  is_never_trapped(game, goal)
  if can_walk(game.house.layout, game.age, game.spot, goal) {
    can_cross(game.house.layout, game.age, game.spot, game.house.basket, goal)
  }
}

pub fn Game.new(take house: Frozen<House>) -> Game {
  claim result.age == :eight and result.spot == house.basket and result.finds.size == 0
  claim identical(result.house, house)

  proof can_stay(house.layout, :eight, house.basket)
  Game { spot: house.basket, house, age: :eight, finds: Map() }
}

// Picks up a saved game. What was saved may be wrong, so a spot that's out of reach won't do, and
// a keepsake that's underfoot is found.
pub fn Game.resume(
  take house: Frozen<House>,
  age: Age,
  spot: Spot,
  take finds: Map<Keepsake, Age>,
) -> Game {
  claim result.age == age and identical(result.house, house)
  claim result.spot == if house.is_open(age, spot) { spot } else { house.basket }
  claim has_picked_up(house, age, result.spot, finds, result.finds)

  proof can_stay(house.layout, age, house.basket)
  start = if house.is_open(age, spot) { spot } else { house.basket }
  pick_up(house, age, start, edit finds)
  Game { house, age, spot: start, finds }
}

// Takes one step if the puppy can, and picks up whatever is there.
pub fn Game.step(edit self, to: Spot) -> Bool {
  claim result == (old @house).layout.can_step(old @age, old @spot, to)
  claim if result { @spot == to } else { identical(self, old self) }
  claim @age == old @age and identical(@house, old @house)
  claim if result { has_picked_up(@house, @age, to, old @finds, @finds) }

  if not @house.layout.can_step(@age, @spot, to) { return false }
  proof can_go_on(@house.layout, @age, @house.basket, @spot, to)
  @spot = to
  pick_up(@house, @age, to, edit @finds)
  true
}

// What's at the spot is found at this age, and nothing else is. The earlier finds keep their ages
// and their order, and stay first, which is how the page tells a new one.
spec fn has_picked_up(
  house: House,
  age: Age,
  spot: Spot,
  before: Map<Keepsake, Age>,
  after: Map<Keepsake, Age>,
) -> Bool {
  after.size >= before.size
    and after.keys()[..before.size] == before.keys()
    and every keepsake: Keepsake {
      is_new = house.spot_of(keepsake) == spot and not before.has(keepsake)
      after.get(keepsake) == if is_new { some(age) } else { before.get(keepsake) }
    }
}

fn pick_up(house: House, age: Age, spot: Spot, edit finds: Map<Keepsake, Age>) {
  claim has_picked_up(house, age, spot, old finds, finds)

  for at, keepsake in Keepsake.all {
    invariant finds.size >= old finds.size and finds.keys()[..old finds.size] == (old finds).keys()
    invariant every other: Keepsake {
      is_new = Int(other) < at and house.spot_of(other) == spot and not (old finds).has(other)
      finds.get(other) == if is_new { some(age) } else { (old finds).get(other) }
    }

    if house.spot_of(keepsake) == spot and not finds.has(keepsake) { finds[keepsake] = age }
  }
}

// `last_chance` is in reach only until the next sleep, and `later` is out of reach until that age.
pub type Prospect = found(Age) | in_reach | last_chance | later(Age) | outgrown

pub fn Game.prospect(self, keepsake: Keepsake) -> Prospect {
  spec spot = @house.spot_of(keepsake)
  spec is_unfound = not @finds.has(keepsake)
  claim every age: Age { (result == :found(age)) == (@finds.get(keepsake) == age) }
  claim (result is :in_reach | :last_chance)
    == (is_unfound and can_walk(@house.layout, @age, @house.basket, spot))
  claim if @age != :fourteen {
    (result is :in_reach | :later(_)) == (is_unfound and @house.is_open_after(@age, spot))
  }

  claim if result is :later(age) {
    age.weeks > @age.weeks and @house.next_opening(@age, spot) == age
  }

  // The harm: the player is never told to give up on a keepsake that can still be had, or to wait
  // for one that can't.
  claim (result == :outgrown) == not can_still_have(self, keepsake)

  // Nor is the player hurried, unless a week is coming in which the keepsake is out of reach.
  claim if result == :last_chance {
    any age: Age { age.weeks > @age.weeks and not @house.is_open(age, spot) }
  }

  if @finds.get(keepsake) is some(age) { return :found(age) }
  hiding_spot = @house.spot_of(keepsake)
  match @house.next_opening(@age, hiding_spot) {
    none => :outgrown
    some(age) if age != @age => :later(age)
    some(_) if @age == :fourteen or @house.is_open_after(@age, hiding_spot) => :in_reach
    some(_) => :last_chance
  }
}

// Whether the keepsake is found, or the puppy can get to it this week or in one that's to come.
spec fn can_still_have(game: Game, keepsake: Keepsake) -> Bool {
  house = game.house
  game.finds.has(keepsake) or any age: Age {
    age.weeks >= game.age.weeks
      and can_walk(house.layout, age, house.basket, house.spot_of(keepsake))
  }
}

// The unfound keepsakes that the puppy would outgrow by sleeping now.
pub fn Game.last_chances(self) -> List<Keepsake> {
  claim every keepsake: Keepsake {
    result.has(keepsake)
      == (@age != :fourteen
        and not @finds.has(keepsake)
        and @house.is_open(@age, @house.spot_of(keepsake))
        and not @house.is_open_after(@age, @house.spot_of(keepsake)))
  }

  Keepsake.all.filter(keepsake => @prospect(keepsake) == :last_chance)
}

// The unfound keepsakes that the puppy can walk to this week.
pub fn Game.within_reach(self) -> List<Keepsake> {
  claim every keepsake: Keepsake {
    result.has(keepsake)
      == (not @finds.has(keepsake) and @house.is_open(@age, @house.spot_of(keepsake)))
  }

  Keepsake.all.filter(keepsake => @prospect(keepsake) is :in_reach | :last_chance)
}

pub type Night = woke_in_place | woke_in_basket | needs_warning | fully_grown

// Grows by a week, but only if `warned_of` has every keepsake that this would put out of reach for
// good. A puppy that would wake up cut off from its basket is carried there in the night.
pub fn Game.sleep(edit self, warned_of: [Keepsake]) -> Night {
  spec slept = result is :woke_in_place | :woke_in_basket
  claim slept
    == (old @age != :fourteen
      and every keepsake in (old self).last_chances() { warned_of.has(keepsake) })
  claim if slept { @age.weeks == old @age.weeks + 1 } else { identical(self, old self) }
  claim identical(@finds, old @finds) and identical(@house, old @house)
  claim if slept {
    @spot == if @house.is_open(@age, old @spot) { old @spot } else { @house.basket }
  }

  // The morning says that the puppy was carried just when it has moved.
  claim (result == :woke_in_basket) == (@spot != old @spot)
  claim (result == :fully_grown) == (old @age == :fourteen)

  // The harm: nothing is ever lost without a warning.
  claim every keepsake: Keepsake {
    if can_still_have(old self, keepsake) and not warned_of.has(keepsake) {
      can_still_have(self, keepsake)
    }
  }

  next = @age.next() else return :fully_grown
  if not @last_chances().all(keepsake => warned_of.has(keepsake)) { return :needs_warning }
  proof can_stay(@house.layout, next, @house.basket)
  can_stay_put = @house.is_open(next, @spot)
  @age = next
  if can_stay_put { return :woke_in_place }
  @spot = @house.basket
  :woke_in_basket
}
