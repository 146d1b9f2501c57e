import ../rules/age { Age }
import ../rules/game { Game }
import ../rules/layout { spot_count }
import ../rules/survey { survey }

fn weeks_in(home: Home, name: Str) -> List<Int> {
  spot = home.place_of.find_where(place => place is some(at) and home.places[at].name == name)
    else panic("there's no place called {name}")
  home.house.ages_at(spot).map(age => age.weeks)
}

// What the brief and the page promise of a house, beyond what `House` itself claims.
fn expect_good_house(home: Home) {
  expect weeks_in(home, "Under the dresser") == [8]
  expect weeks_in(home, "On the stairs") == [10, 11, 12, 13, 14]
  expect weeks_in(home, "The living room").size == 7 and weeks_in(home, "The kitchen").size == 7

  // All of a place opens and closes together, and no place is always shut.
  var ages_of = Map<Int, List<Age>>()
  for spot in 0..spot_count {
    place = home.place_of[spot] else continue
    ages = home.house.ages_at(spot)
    expect not ages.is_empty() and ages_of.get_or_insert(place, ages) == ages
  }

  // A place that has shut stays shut, so it's right to call it outgrown.
  for _, ages in ages_of {
    expect ages[ages.size - 1].weeks - ages[0].weeks == ages.size - 1
  }

  // Every night shuts some place, and every morning brings a new keepsake into reach.
  first_ages = Keepsake.all.map(keepsake => home.house.ages_at(home.house.spot_of(keepsake))[0])
  for age in Age.all {
    next = age.next() else continue
    expect ages_of.any((_, ages) => ages.has(age) and not ages.has(next))
    expect first_ages.has(next)
  }
}

test "every house that there is can be built, and is a good one" {
  set_time_limit(5m)
  for number in 1..=last_number { expect_good_house(build(number)) }
}

test "a puppy that heeds each warning, and otherwise just sleeps, can end up with everything" (
  number: HouseNumber,
) {
  var game = Game(build(number).house)
  for age in Age.all {
    for keepsake in game.last_chances() {
      layout = game.house.layout
      way = survey(layout, age, game.house.spot_of(keepsake)).way_from(layout, age, game.spot)
      for spot in way { expect game.step(spot) }
    }

    expect game.sleep([]) != :needs_warning
  }

  expect game.finds.size == 21
}

test "a number always gives the same house, and the next number another" {
  expect build(27).pieces == build(27).pieces and build(27).pieces != build(28).pieces
}
