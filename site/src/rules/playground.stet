// A house with its cushion and its toys. Whatever proposes one, it has to get through
// `Playground.new`.
import ./age { Age }
import ./climbs { Climbs, can_walk_by }
import ./house { House }
import ./keepsake { Keepsake }
import ./layout { Spot }
import ./toy { Toy }
import ./treasure { Treasure }

// Where each toy is in its week, in the order of `Toy.all`.
pub type ToySpots = List<Spot> where it.size == Toy.all.size

pub type Playground { pub readonly climbs: Climbs, toy_spots: ToySpots }
  // Each toy can be reached in its week with the cushion, and not without.
  claim every toy: Toy { @climbs.needs_cushion(toy.age, @toy_spots[Int(toy)]) }
  claim only_hurries_keepsakes(@climbs)

// The cushion may open a keepsake early, but that's never the last chance of it. So the warning
// about keepsakes can leave the cushion out.
fn only_hurries_keepsakes(climbs: Climbs) -> Bool {
  claim result == every keepsake: Keepsake {
    spot = climbs.house.spot_of(keepsake)
    every age: Age {
      if climbs.needs_cushion(age, spot) { climbs.house.is_open_after(age, spot) }
    }
  }

  Keepsake.all.all(keepsake => {
    spot = climbs.house.spot_of(keepsake)
    Age.all.all(age => not climbs.needs_cushion(age, spot) or climbs.house.is_open_after(age, spot))
  })
}

pub fn Playground.new(take climbs: Climbs, take toy_spots: ToySpots) -> Playground? {
  claim (result is not none)
    == (only_hurries_keepsakes(climbs)
      and every toy: Toy { climbs.needs_cushion(toy.age, toy_spots[Int(toy)]) })
  claim if result is some(playground) {
    identical(playground.climbs, climbs)
      and every toy: Toy { playground.spot_of(toy) == toy_spots[Int(toy)] }
  }

  if not Toy.all.all(toy => climbs.needs_cushion(toy.age, toy_spots[Int(toy)])) { return none }
  if not only_hurries_keepsakes(climbs) { return none }
  Playground { climbs, toy_spots }
}

pub fn Playground.house(self) -> read House {
  claim identical(result, @climbs.house)

  @climbs.house
}

// Whether a spot can be reached at this age with the cushion, and not without.
pub fn Playground.needs_cushion(self, age: Age, spot: Spot) -> Bool {
  claim result
    == (not @climbs.house.is_open(age, spot) and any perch: Spot {
      @climbs.is_perch(age, perch) and can_walk_by(@climbs.house, age, perch, spot)
    })

  @climbs.needs_cushion(age, spot)
}

pub fn Playground.ages_needing_cushion(self, spot: Spot) -> List<Age> {
  claim every age: Age { result.has(age) == @needs_cushion(age, spot) }

  @climbs.ages_needing_cushion(spot)
}

pub fn Playground.spot_of(self, toy: Toy) -> Spot {
  claim @climbs.needs_cushion(toy.age, result)

  @toy_spots[Int(toy)]
}

pub fn Playground.hiding_spot(self, treasure: Treasure) -> Spot {
  match treasure {
    :keepsake(keepsake) => @climbs.house.spot_of(keepsake)
    :toy(toy) => @spot_of(toy)
  }
}
