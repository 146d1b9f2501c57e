import ./keepsake { Keepsake }
import ./layout { Space }
import ./samples { at, floor_of, sketch }

// The basket is in the corner, and the cushion starts just south of it.
fn climbs_in(layout: Layout) -> Climbs? {
  house = House(layout, at(0, 0), List.filled(Keepsake.all.size, at(0, 1))) else panic("it's sound")
  Climbs(Frozen.of(house), floor_of(layout), at(0, 1))
}

fn weeks_climbing(row: Str, spot: Spot) -> List<Int> {
  climbs = climbs_in(sketch([row, "."])) else panic("it's safe")
  climbs.ages_needing_cushion(spot).map(age => age.weeks)
}

test "the cushion opens a stair and a seat a week early" {
  expect weeks_climbing("n.s", at(2, 0)) == [9]
  expect weeks_climbing("n.S", at(2, 0, layer: :high)) == [12]
  expect weeks_climbing("n.S", at(2, 0)) == []
}

test "the cushion opens nothing where it can't be taken, or can't be put down" {
  expect weeks_climbing("ng.s", at(3, 0)) == []
  expect weeks_climbing("ns", at(1, 0)) == []
}

test "a house is refused if the cushion could cut the puppy off from its basket" {
  // It could carry the cushion under the dresser, and have no headroom to get back from on top.
  var layout = sketch(["n.d.", "."])
  layout.spaces[at(2, 0)].ceiling = 23
  expect climbs_in(layout) is none
  layout.spaces[at(2, 0)].ceiling = 24
  expect climbs_in(layout) is not none
}

test "a house is refused if the puppy could outgrow the way to its cushion" {
  var layout = sketch(["n.g.", "."])
  layout.spaces[at(2, 0)].width = 10
  expect climbs_in(layout) is none
  layout.spaces[at(2, 0)].width = 11
  expect climbs_in(layout) is not none
}

test "a house is refused if the cushion would start in the way, or off the floor" {
  expect climbs_in(sketch(["n", ".S"])) is none
  expect climbs_in(sketch(["n", "n"])) is none
}
