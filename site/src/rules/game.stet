// One puppy's time in a house: where it is, how old it is, and what it has found.
import ./age { Age }
import ./cushion { Cushion, with_cushion }
import ./house { House }
import ./keepsake { Keepsake }
import ./layout { Layout, Spot, fits }
import ./playground { Playground }
import ./survey { Survey, survey }
import ./toy { Toy, toy_at }
import ./treasure { Treasure, treasures }
import ./walks { can_cross, can_go_back, can_go_on, can_stay, can_walk, ends_with_room }

pub type Game {
  pub readonly playground: Frozen<Playground>,
  // The playground's own house, shared and not copied. It's kept at hand for the many rules that go
  // by the puppy alone.
  pub readonly house: Frozen<House>,
  pub readonly age: Age,
  pub readonly spot: Spot,
  pub readonly cushion: Cushion,
  // The age at which each keepsake was found, in the order of finding.
  pub readonly finds: Map<Keepsake, Age>,
  // The toys that have been found.
  pub readonly toys: Set<Toy>,
  // The house as things stand, and what can be walked to in it.
  pub readonly layout: Frozen<Layout>,
  reach: Frozen<Survey>,
}
  claim identical(@house, @playground.climbs.house)
  claim is_sound(@playground, @age, @cushion)
  claim identical(@layout, with_cushion(@house.layout, @cushion))
  claim every spot: Spot {
    @reach.reaches(spot) == can_walk(@layout, @age, @house.basket, spot)
  }
  // The puppy is always somewhere that it could walk to from its basket, as things stand.
  claim can_walk(@layout, @age, @house.basket, @spot)
  // It never stands on a keepsake that it hasn't found, so there's always a step that finds one.
  claim has_all_at(@house, @spot, @finds)
  claim every toy: Toy {
    if toy.age == @age and @playground.spot_of(toy) == @spot { @toys.has(toy) }
  }

// There's a cushion from nine weeks on, which only lies on open floor that it can be carried to.
fn is_sound(playground: Playground, age: Age, cushion: Cushion) -> Bool {
  match cushion {
    :not_yet => age == :eight
    :carried => age != :eight
    :lying(perch) => playground.climbs.is_perch(age, perch)
  }
}

// The puppy is never trapped. It fits where it is, and can walk to its basket and to its cushion.
pub proof fn is_never_trapped(game: Game) {
  claim fits(game.age, game.layout.spaces[game.spot])
  claim can_walk(game.layout, game.age, game.spot, game.house.basket)
  claim if game.cushion is :lying(perch) { can_walk(game.layout, game.age, game.spot, perch) }

  ends_with_room(game.layout, game.age, game.house.basket, game.spot)

  // It came from its basket, so it can retrace its steps and set out again from there.
  can_go_back(game.layout, game.age, game.house.basket, game.spot)
  if game.cushion is :lying(perch) {
    can_cross(game.layout, game.age, game.house.basket, game.spot, perch)
  }
}

// Whether the puppy can walk to a spot as things stand.
pub fn Game.can_walk_to(self, goal: Spot) -> Bool {
  claim result == can_walk(@layout, @age, @spot, goal)
  claim result == can_walk(@layout, @age, @house.basket, goal)

  // Either walk can be made from the other, by way of the walk between the puppy and its basket.
  prove if @reach.reaches(goal) { can_walk(@layout, @age, @spot, goal) } by {
    can_cross(@layout, @age, @house.basket, @spot, goal)
  }

  prove if can_walk(@layout, @age, @spot, goal) { @reach.reaches(goal) } by {
    can_go_back(@layout, @age, @house.basket, @spot)
    can_cross(@layout, @age, @spot, @house.basket, goal)
  }

  @reach.reaches(goal)
}

pub fn Game.new(take playground: Frozen<Playground>) -> Game {
  claim result.age == :eight and result.spot == result.house.basket and result.finds.size == 0
  claim identical(result.playground, playground) and every toy: Toy { not result.toys.has(toy) }

  settle(playground, :eight, playground.climbs.house.basket, :not_yet, Map(), Set())
}

// Goes on with a saved game. What was saved may be wrong, so a spot that's out of reach won't do,
// nor a cushion that's where it can't be, and whatever is underfoot is found.
pub fn Game.resume(
  take playground: Frozen<Playground>,
  age: Age,
  spot: Spot,
  take finds: Map<Keepsake, Age>,
  cushion: Cushion = :not_yet,
  take toys: Set<Toy> = Set(),
) -> Game {
  claim result.age == age and identical(result.playground, playground)
  claim result.cushion
    == if is_sound(playground, age, cushion) {
      cushion
    } else if age == :eight {
      :not_yet
    } else {
      :lying(playground.climbs.start)
    }

  claim is_settled(result, spot)
  claim finds_keepsakes_at(result.house, age, result.spot, finds, result.finds)
  claim finds_toy_underfoot(result, toys)

  fresh: Cushion = if age == :eight { :not_yet } else { :lying(playground.climbs.start) }
  sound = if is_sound(playground, age, cushion) { cushion } else { fresh }
  settle(playground, age, spot, sound, finds, toys)
}

// The puppy is at `spot` if it can walk from there to its basket as things stand, and otherwise in
// its basket.
spec fn is_settled(game: Game, spot: Spot) -> Bool {
  basket = game.house.basket
  game.spot == if can_walk(game.layout, game.age, basket, spot) { spot } else { basket }
}

// Works out how things stand, whenever the puppy's age or its cushion changes.
fn settle(
  take playground: Frozen<Playground>,
  age: Age,
  spot: Spot,
  cushion: Cushion,
  take finds: Map<Keepsake, Age>,
  take toys: Set<Toy>,
) -> Game {
  proved require is_sound(playground, age, cushion)
  claim identical(result.playground, playground) and result.age == age and result.cushion == cushion
  claim is_settled(result, spot)
  claim finds_keepsakes_at(result.house, age, result.spot, finds, result.finds)
  claim if has_all_at(result.house, result.spot, finds) { identical(result.finds, finds) }
  claim finds_toy_underfoot(result, toys)

  house = copy playground.climbs.house
  layout = Frozen.of(with_cushion(house.layout, cushion))
  reach = Frozen.of(survey(layout, age, house.basket))
  proof can_stay(layout, age, house.basket)
  start = if reach.reaches(spot) { spot } else { house.basket }
  find_keepsakes(house, age, start, edit finds)
  find_toy(playground, age, start, edit toys)
  Game { playground, house, age, spot: start, cushion, finds, toys, layout, reach }
}

// Takes one step if the puppy can, and finds whatever is there.
pub fn Game.step(edit self, to: Spot) -> Bool {
  claim result == (old @layout).can_step(old @age, old @spot, to)
  claim if result { @spot == to } else { identical(self, old self) }
  claim @age == old @age and @cushion == old @cushion and identical(@playground, old @playground)
  claim if result { finds_keepsakes_at(@house, @age, to, old @finds, @finds) }
  claim finds_toy_underfoot(self, old @toys)

  if not @layout.can_step(@age, @spot, to) { return false }
  proof can_go_on(@layout, @age, @house.basket, @spot, to)
  @spot = to
  find_keepsakes(@house, @age, to, edit @finds)
  find_toy(@playground, @age, to, edit @toys)
  true
}

pub fn Game.is_on_cushion(self) -> Bool { @cushion == :lying(@spot) }

// Where the cushion is, even if that's in the puppy's mouth.
pub fn Game.cushion_spot(self) -> Spot? {
  match @cushion {
    :not_yet => none
    :carried => @spot
    :lying(perch) => perch
  }
}

// Picks the cushion up if the puppy is on it, or puts it down if that's on open floor.
pub fn Game.move_cushion(edit self) -> Bool {
  claim @cushion == match old @cushion {
    :lying(perch) if perch == old @spot => :carried
    :carried if (old @playground).climbs.floor[old @spot] => :lying(old @spot)
    else => old @cushion
  }

  claim result == (@cushion != old @cushion)
  claim @spot == old @spot and @age == old @age and identical(@playground, old @playground)
  claim identical(@finds, old @finds) and finds_toy_underfoot(self, old @toys)

  is_laid = @cushion == :carried and @playground.climbs.floor[@spot]
  if not is_laid and not @is_on_cushion() { return false }
  cushion: Cushion = if is_laid { :lying(@spot) } else { :carried }
  self = settle(@playground, @age, @spot, cushion, @finds, @toys)
  true
}

// Puts the cushion in the puppy's mouth from wherever it lies, unless that would trap the puppy.
pub fn Game.fetch_cushion(edit self) -> Bool {
  claim result
    == (old @cushion is :lying(_)
      and can_walk(with_cushion(@house.layout, :carried), @age, @house.basket, old @spot))
  claim if result { @cushion == :carried } else { identical(self, old self) }

  // The harm: fetching never moves the puppy, and never finds anything.
  claim @spot == old @spot and @age == old @age and identical(@playground, old @playground)
  claim identical(@finds, old @finds)
  claim every toy: Toy { @toys.has(toy) == (old @toys).has(toy) }

  if @cushion is not :lying(_) { return false }
  carrying = settle(@playground, @age, @spot, :carried, @finds, @toys)
  if not carrying.can_walk_to(@spot) { return false }
  self = carrying
  true
}

// What's at the spot is found at this age, and nothing else is. The earlier finds keep their ages
// and their order, and stay first, so the ending and the poster show them as they were found.
spec fn finds_keepsakes_at(
  house: House,
  age: Age,
  spot: Spot,
  before: Map<Keepsake, Age>,
  after: Map<Keepsake, Age>,
) -> Bool {
  after.size >= before.size
    and after.keys()[..before.size] == before.keys()
    and every keepsake: Keepsake {
      is_new = house.spot_of(keepsake) == spot and not before.has(keepsake)
      after.get(keepsake) == if is_new { some(age) } else { before.get(keepsake) }
    }
}

spec fn has_all_at(house: House, spot: Spot, finds: Map<Keepsake, Age>) -> Bool {
  every keepsake: Keepsake { house.spot_of(keepsake) != spot or finds.has(keepsake) }
}

fn find_keepsakes(house: House, age: Age, spot: Spot, edit finds: Map<Keepsake, Age>) {
  claim finds_keepsakes_at(house, age, spot, old finds, finds)
  claim if has_all_at(house, spot, old finds) { identical(finds, old finds) }

  for at, keepsake in Keepsake.all {
    invariant finds.size >= old finds.size and finds.keys()[..old finds.size] == (old finds).keys()
    invariant every other: Keepsake {
      is_new = Int(other) < at and house.spot_of(other) == spot and not (old finds).has(other)
      finds.get(other) == if is_new { some(age) } else { (old finds).get(other) }
    }

    if house.spot_of(keepsake) == spot and not finds.has(keepsake) { finds[keepsake] = age }
  }
}

// The week's toy is found if it's where the puppy is. No other is, and none is lost.
spec fn finds_toy_underfoot(game: Game, before: Set<Toy>) -> Bool {
  every toy: Toy {
    game.toys.has(toy)
      == (before.has(toy) or (toy.age == game.age and game.playground.spot_of(toy) == game.spot))
  }
}

fn find_toy(playground: Playground, age: Age, spot: Spot, edit toys: Set<Toy>) {
  if toy_at(age) is some(toy) and playground.spot_of(toy) == spot { toys.add(toy) }
}

// This week's toy, until it's found.
pub fn Game.toy_out(self) -> Toy? {
  claim every toy: Toy { (result == toy) == (toy.age == @age and not @toys.has(toy)) }

  toy = try toy_at(@age)
  if @toys.has(toy) { none } else { toy }
}

pub fn Game.has_found(self, treasure: Treasure) -> Bool {
  match treasure {
    :keepsake(keepsake) => @finds.has(keepsake)
    :toy(toy) => @toys.has(toy)
  }
}

// The keepsakes in the order of finding, and then the toys.
pub fn Game.found(self) -> List<Treasure> {
  claim every treasure: Treasure { result.has(treasure) == @has_found(treasure) }

  treasures(@finds.keys(), @found_toys())
}

// In the order of their weeks.
pub fn Game.found_toys(self) -> List<Toy> {
  claim every toy: Toy { result.has(toy) == @toys.has(toy) }

  Toy.all.filter(toy => @toys.has(toy))
}

// Whether it lies in the house, waiting to be found.
pub spec fn is_about(game: Game, treasure: Treasure) -> Bool {
  match treasure {
    :keepsake(keepsake) => not game.finds.has(keepsake)
    :toy(toy) => toy.age == game.age and not game.toys.has(toy)
  }
}

pub fn Game.unfound(self) -> List<Treasure> {
  claim every treasure: Treasure { result.has(treasure) == is_about(self, treasure) }

  @with_toy_out(Keepsake.all.filter(keepsake => not @finds.has(keepsake)))
}

fn Game.with_toy_out(self, keepsakes: [Keepsake]) -> List<Treasure> {
  treasures(keepsakes, if @toy_out() is some(toy) { [toy] } else { [] })
}

// All that's unfound and can be walked to as things stand.
pub fn Game.smelled(self) -> List<Treasure> {
  claim every treasure: Treasure {
    result.has(treasure)
      == (is_about(self, treasure) and @can_walk_to(@playground.hiding_spot(treasure)))
  }

  @unfound().filter(treasure => @can_walk_to(@playground.hiding_spot(treasure)))
}

// `last_chance` is in reach only until the next sleep, and `later` is out of reach until that age.
pub type Prospect = found(Age) | in_reach | last_chance | later(Age) | outgrown

pub fn Game.prospect(self, treasure: Treasure) -> Prospect {
  match treasure {
    :keepsake(keepsake) => @keepsake_prospect(keepsake)
    :toy(toy) => @toy_prospect(toy)
  }
}

fn Game.keepsake_prospect(self, keepsake: Keepsake) -> Prospect {
  spec spot = @house.spot_of(keepsake)
  spec is_unfound = not @finds.has(keepsake)
  claim every age: Age { (result == :found(age)) == (@finds.get(keepsake) == age) }
  claim (result is :in_reach | :last_chance)
    == (is_unfound and can_walk(@house.layout, @age, @house.basket, spot))
  claim if @age != :fourteen {
    (result is :in_reach | :later(_)) == (is_unfound and @house.is_open_after(@age, spot))
  }

  claim if result is :later(age) {
    age.weeks > @age.weeks and @house.next_opening(@age, spot) == age
  }

  // The harm: the player is never told to give up on a keepsake that can still be had, or to wait
  // for one that can't.
  claim (result == :outgrown) == not can_still_have(self, :keepsake(keepsake))

  // Nor is the player hurried, unless a week is coming in which the keepsake is out of reach.
  claim if result == :last_chance {
    any age: Age { age.weeks > @age.weeks and not @house.is_open(age, spot) }
  }

  if @finds.get(keepsake) is some(age) { return :found(age) }
  hiding_spot = @house.spot_of(keepsake)
  match @house.next_opening(@age, hiding_spot) {
    none => :outgrown
    some(age) if age != @age => :later(age)
    some(_) if @age == :fourteen or @house.is_open_after(@age, hiding_spot) => :in_reach
    some(_) => :last_chance
  }
}

// A toy has just the one chance, and after that it's put away.
fn Game.toy_prospect(self, toy: Toy) -> Prospect {
  claim (result == :found(toy.age)) == @toys.has(toy)
  claim (result == :last_chance) == (@toy_out() == toy)
  claim (result == :later(toy.age)) == (not @toys.has(toy) and toy.age.weeks > @age.weeks)
  claim (result == :outgrown) == not can_still_have(self, :toy(toy))

  if @toys.has(toy) { return :found(toy.age) }
  if toy.age == @age { return :last_chance }
  if toy.age.weeks > @age.weeks { :later(toy.age) } else { :outgrown }
}

// Whether it's found, or the puppy can get to it this week or in one that's to come.
spec fn can_still_have(game: Game, treasure: Treasure) -> Bool {
  spot = game.playground.hiding_spot(treasure)
  match treasure {
    :keepsake(keepsake) => game.finds.has(keepsake) or any age: Age {
      age.weeks >= game.age.weeks and can_get_to(game.playground, age, spot)
    }
    :toy(toy) => game.toys.has(toy)
      or (toy.age.weeks >= game.age.weeks and can_get_to(game.playground, toy.age, spot))
  }
}

// With the cushion or without.
pub spec fn can_get_to(playground: Playground, age: Age, spot: Spot) -> Bool {
  playground.climbs.house.is_open(age, spot) or playground.climbs.needs_cushion(age, spot)
}

// What sleeping now would lose: the unfound keepsakes that the puppy would outgrow, and an unfound
// toy. Where the cushion is makes no difference.
pub fn Game.last_chances(self) -> List<Treasure> {
  claim every toy: Toy {
    result.has(:toy(toy)) == (toy.age == @age and not @toys.has(toy))
  }

  claim every keepsake: Keepsake {
    result.has(:keepsake(keepsake))
      == (@age != :fourteen
        and not @finds.has(keepsake)
        and @house.is_open(@age, @house.spot_of(keepsake))
        and not @house.is_open_after(@age, @house.spot_of(keepsake)))
  }

  @with_toy_out(Keepsake.all.filter(keepsake => @keepsake_prospect(keepsake) == :last_chance))
}

// The unfound keepsakes that the puppy can walk to this week, with the cushion out of its way.
pub fn Game.in_reach_alone(self) -> List<Keepsake> {
  claim every keepsake: Keepsake {
    result.has(keepsake)
      == (not @finds.has(keepsake) and @house.is_open(@age, @house.spot_of(keepsake)))
  }

  Keepsake.all.filter(keepsake => @keepsake_prospect(keepsake) is :in_reach | :last_chance)
}

pub type Night = woke_in_place | woke_in_basket | needs_warning | fully_grown

// Grows by a week, but only if `warned_of` has everything that this would put out of reach for
// good. A puppy that would wake up cut off from its basket is carried there in the night.
pub fn Game.sleep(edit self, warned_of: [Treasure]) -> Night {
  spec slept = result is :woke_in_place | :woke_in_basket
  claim slept
    == (old @age != :fourteen
      and every treasure in (old self).last_chances() { warned_of.has(treasure) })
  claim if slept { @age.weeks == old @age.weeks + 1 } else { identical(self, old self) }
  claim identical(@finds, old @finds) and identical(@playground, old @playground)
  claim if slept { is_settled(self, old @spot) }
  claim finds_toy_underfoot(self, old @toys)

  // The cushion comes on the first morning, and after that it stays where it was left.
  claim @cushion
    == if slept and old @age == :eight { :lying(@playground.climbs.start) } else { old @cushion }

  // The morning says that the puppy was carried just when it has moved.
  claim (result == :woke_in_basket) == (@spot != old @spot)
  claim (result == :fully_grown) == (old @age == :fourteen)

  // The harm: nothing is ever lost without a warning.
  claim every treasure: Treasure {
    if can_still_have(old self, treasure) and not warned_of.has(treasure) {
      can_still_have(self, treasure)
    }
  }

  next = @age.next() else return :fully_grown
  if not @last_chances().all(treasure => warned_of.has(treasure)) { return :needs_warning }
  dozed_at = @spot
  cushion: Cushion = if @cushion == :not_yet { :lying(@playground.climbs.start) } else { @cushion }
  self = settle(@playground, next, dozed_at, cushion, @finds, @toys)
  if @spot == dozed_at { :woke_in_place } else { :woke_in_basket }
}
