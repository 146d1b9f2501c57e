// What the cushion opens in real houses, compared with a slow model of the rules.
import ../rules/age { Age }
import ../rules/cushion { Cushion }
import ../rules/game { Game }
import ../rules/layout { Layer, Spot, column_of, row_of, spot_at, spot_count }
import ../rules/samples { at }
import ../rules/toy { Toy }
import ./geometry { Side }
import ./home { Home, HouseNumber, build }

// Everywhere that there's a walk to from a spot, for a puppy that needs `width` inches.
fn walk_about(home: Home, age: Age, from: Spot, width: Int, cushion: Spot?) -> Set<Spot> {
  spaces = home.house.layout.spaces
  var seen = Set.of([from]), edge: List<Spot> = [from]
  while edge.pop() is some(here) {
    for side in Side.all {
      for layer in Layer.all {
        there = spot_at(column_of(here) + side.dx, row_of(here) + side.dy, layer) else continue
        start = spaces[here].level + if here == cushion { 5 } else { 0 }
        end = spaces[there].level + if there == cushion { 5 } else { 0 }
        if (end - start).abs() <= age.jump
            and width <= spaces[there].width
            and max(start, end) + age.height <= min(spaces[here].ceiling, spaces[there].ceiling)
            and not seen.has(there) {
          seen.add(there)
          edge.push(there)
        }
      }
    }
  }

  seen
}

fn is_open_floor(home: Home, spot: Spot) -> Bool {
  home.place_at(spot) is some(place)
    and place.name.starts_with("The ")
    and place.name != "The cat flap"
}

test "trying the cushion on every tile opens just what the house says, and never traps the puppy" {
  set_time_limit(5m)
  (home, age) = (build(each(27, 3, 500, 999)), each(Age.all[1..]))
  basket = home.house.basket
  alone = walk_about(home, age, basket, age.width, none)
  carrying = walk_about(home, age, basket, max(age.width, 9), none)
  var opened = Set<Spot>()
  for perch in 0..spot_count {
    is_perch = carrying.has(perch) and is_open_floor(home, perch)
    expect home.playground.climbs.is_perch(age, perch) == is_perch
    if not is_perch { continue }
    around = walk_about(home, age, perch, age.width, perch)
    expect around.has(basket)
    for spot in around {
      if not alone.has(spot) { opened.add(spot) }
    }
  }

  for spot in 0..spot_count {
    expect home.playground.needs_cushion(age, spot) == opened.has(spot)
  }
}

test "the cushion is fetched to just the spots from which it can be carried to the basket" {
  set_time_limit(5m)
  (home, age) = (build(each(27, 500)), each(Age.all[1..6]))
  (basket, goal) = (home.house.basket, home.playground.spot_of(Toy.all[Int(age) - 1]))
  carrying = walk_about(home, age, basket, max(age.width, 9), none)

  // It lies where it leads to the week's toy, so some spots depend on it.
  perch = carrying.keys().first_where(
    it => is_open_floor(home, it) and walk_about(home, age, it, age.width, it).has(goal)
  ) else panic("the toy can be had")
  for spot in walk_about(home, age, perch, age.width, perch) {
    var game = Game.resume(home.playground, age, spot, Map(), cushion: :lying(perch))
    expect game.fetch_cushion() == carrying.has(spot) and game.spot == spot
    expect game.cushion == if carrying.has(spot) { Cushion.carried } else { :lying(perch) }
  }
}

test "the cushion starts on the floor beside the basket" (number: HouseNumber) {
  home = build(number)
  (start, basket) = (home.playground.climbs.start, home.house.basket)
  expect home.place_at(start)?.name == "The hall"
  expect (column_of(start) - column_of(basket)).abs() == 1 and row_of(start) == row_of(basket)
}

// The different lists of weeks that the tiles of a place have, from north to south.
fn weeks_with_cushion(home: Home, name: Str) -> List<List<Int>> {
  var lists = Set<List<Int>>()
  for spot in 0..spot_count {
    if home.place_at(spot)?.name == name {
      lists.add(home.playground.ages_needing_cushion(spot).map(age => age.weeks))
    }
  }

  lists.keys()
}

test "in house 27, the cushion opens each seat a week or two early, and one stair" {
  home = build(27)
  expect weeks_with_cushion(home, "On the sofa") == [[12]]
  expect weeks_with_cushion(home, "On the footstool") == [[9, 10]]
  expect weeks_with_cushion(home, "On the kitchen table") == [[12, 13]]
  expect weeks_with_cushion(home, "On the seed tray") == [[]]
  column = each(17..20)
  for row in 12..=19 {
    ages = home.playground.ages_needing_cushion(at(column, row, layer: :high))
    expect ages == if row == 19 { [Age.nine] } else { [] }
  }
}
