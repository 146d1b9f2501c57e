import ../rules/age { Age }
import ../rules/game { Game }
import ../rules/layout { Space, column_of, fits, row_of, spot_count }
import ../rules/survey { survey }
import ../rules/treasure { treasures }

fn weeks_in(home: Home, name: Str) -> List<Int> {
  spot = home.place_of.find_where(place => place is some(at) and home.places[at].name == name)
    else panic("there's no place called {name}")
  home.house.ages_open_alone(spot).map(age => age.weeks)
}

// What the brief and the page promise of a house, beyond what `House` itself claims.
fn expect_good_house(home: Home) {
  expect weeks_in(home, "Under the dresser") == [8]
  expect weeks_in(home, "On the stairs") == [10, 11, 12, 13, 14]
  expect weeks_in(home, "The living room").size == 7 and weeks_in(home, "The kitchen").size == 7

  // All of a place opens and closes together, and no place is always shut.
  var ages_of = Map<Int, List<Age>>()
  for spot in 0..spot_count {
    place = home.place_of[spot] else continue
    ages = home.house.ages_open_alone(spot)
    expect not ages.is_empty() and ages_of.get_or_insert(place, ages) == ages
  }

  // A place that has shut stays shut, so it's right to call it outgrown.
  for _, ages in ages_of {
    expect ages[ages.size - 1].weeks - ages[0].weeks == ages.size - 1
  }

  // The plan has room for two dots on a tile, and words them as a run of weeks.
  for spot in 0..spot_count {
    dots = home.playground.ages_needing_cushion(spot)
    expect dots.size <= 1 or (dots.size == 2 and dots[0].next() == dots[1])
  }

  // Every night shuts some place, and every morning brings a new keepsake into reach.
  first_ages =
    Keepsake.all.map(keepsake => home.house.ages_open_alone(home.house.spot_of(keepsake))[0])
  for age in Age.all {
    next = age.next() else continue
    expect ages_of.any((_, ages) => ages.has(age) and not ages.has(next))
    expect first_ages.has(next)
  }
}

// Where the warning says that each keepsake is, in the order of `Keepsake.all`.
const directions: List<Text> = [
  "Under the dresser (hall)",
  "Under the potting bench (porch)",
  "Under the stairs (hall)",
  "Under the bed (bedroom)",
  "On the laundry (bedroom)",
  "Beside the wardrobe (bedroom)",
  "Under the crib (nursery)",
  "Under the kitchen table (kitchen)",
  "Under the sofa (living room)",
  "Beside the fridge (kitchen)",
  "Under the high chair (kitchen)",
  "On the coffee table (living room)",
  "On the toy box (nursery)",
  "On the kitchen table (kitchen)",
  "In the living room",
  "On the hearth (living room)",
  "On the seed tray (porch)",
  "Behind the sofa (living room)",
  "On the window seat (landing)",
  "On the sofa (living room)",
  "On the bed (bedroom)",
]

// What the page takes for granted when it puts a house into words.
fn expect_true_words(home: Home) {
  expect Keepsake.all.map(keepsake => home.whereabouts(:keepsake(keepsake))) == directions

  // No keepsake hides another, and the page looks a place up by its name.
  expect Set.of(Keepsake.all.map(keepsake => home.house.spot_of(keepsake))).size == 21
  expect Set.of(home.places.map(place => place.name)).size == home.places.size

  // The warning is laid out so that five and a toy fit on a phone.
  last_ages =
    Keepsake.all.map(keepsake => home.house.ages_open_alone(home.house.spot_of(keepsake)).last())
  for age in Age.all[..6] { expect last_ages.count(last => last == age) <= 5 }

  // Just the spots that aren't solid have a place, whose inches are the ones that the rules go by.
  for spot in 0..spot_count {
    space = home.house.layout.spaces[spot]
    expect (home.place_of[spot] is none) == (space == Space {})
    place = home.place_at(spot) else continue
    height = space.level - home.plan.room(place.room).level
    match place.fit {
      :roomy => expect height == 0 and fits(:fourteen, space)
      :width(inches) => expect inches == space.width

      // The stairs are known by their first tread, and their den by its way in.
      :height(inches) if place.name == "On the stairs" => expect height % inches == 0
      :headroom(inches) if place.name == "Under the stairs" => expect inches <= space.ceiling
      :height(inches) => expect inches == height
      :headroom(inches) => expect inches == space.ceiling - space.level
    }
  }
}

test "every house that there is can be built, and is a good one" {
  set_time_limit(5m)
  for number in 1..=last_number {
    home = build(number)
    expect_good_house(home)
    expect_true_words(home)
  }
}

fn walk_to(edit game: Game, goal: Spot) {
  for spot in survey(game.layout, game.age, goal).way_from(game.layout, game.age, game.spot) {
    expect game.step(spot)
  }

  expect game.spot == goal
}

fn go_and_pick_up_cushion(edit game: Game) {
  if game.cushion is :lying(spot) {
    walk_to(edit game, spot)
    expect game.move_cushion()
  }
}

fn lay_cushion(edit game: Game, perch: Spot) {
  go_and_pick_up_cushion(edit game)
  walk_to(edit game, perch)
  expect game.move_cushion()
}

// The floor that's at most `feet` from a spot, and that the cushion can be put on this week.
fn perches_near(game: Game, goal: Spot, feet: Int) -> List<Spot> {
  List.filled_by(spot_count, spot => Spot(spot)).filter(spot => {
    game.playground.climbs.is_perch(game.age, spot)
      and (column_of(spot) - column_of(goal)).abs() + (row_of(spot) - row_of(goal)).abs() <= feet
  })
}

// Tries the cushion here and there until there's a way to the goal.
fn get_to(edit game: Game, goal: Spot) {
  if game.age != :eight and not game.can_walk_to(goal) {
    lay_cushion(edit game, game.playground.climbs.start)
  }

  for perch in perches_near(game, goal, 7) {
    if not game.can_walk_to(goal) { lay_cushion(edit game, perch) }
  }

  walk_to(edit game, goal)
}

// Puts the cushion by a keepsake, where it's likeliest to be in the way, and wanders off.
fn play_about(edit game: Game, edit dice: Dice) {
  keepsake = dice.choice(Keepsake.all) else panic("there are 21")
  perch = dice.choice(perches_near(game, game.house.spot_of(keepsake), 3)) else return
  lay_cushion(edit game, perch)
  if dice.toss() { go_and_pick_up_cushion(edit game) }
  open = List.filled_by(spot_count, spot => Spot(spot)).filter(spot => game.can_walk_to(spot))
  nooks = open.filter(spot => not game.playground.climbs.floor[spot])
  walk_to(edit game, dice.choice(nooks) else panic("the basket is one"))
}

test "a puppy that heeds each warning can end up with everything, wherever it leaves the cushion" (
  number: HouseNumber,
  seed: u32,
  is_playful: Bool,
) {
  set_time_limit(2m)
  var game = Game(build(number).playground), dice = Dice(seed)
  for age in Age.all {
    // A grown puppy gets no warning, and goes for whatever is left.
    wanted = if age == :fourteen {
      treasures(game.in_reach_alone(), [])
    } else {
      game.last_chances()
    }

    for treasure in wanted { get_to(edit game, game.playground.hiding_spot(treasure)) }
    if is_playful { play_about(edit game, edit dice) }
    expect game.sleep([]) != :needs_warning
  }

  expect game.finds.size == 21 and game.toys.size == 5
}

test "a number always gives the same house, and the next number another" {
  expect build(27).pieces == build(27).pieces and build(27).pieces != build(28).pieces
}
