import ./samples { at, floor_of, sketch, toy_spots, yard }

fn playground_with(keepsake: Spot, toys: ToySpots) -> Playground? {
  layout = sketch(yard + ["n"])
  house = House(layout, at(0, 3), List.filled(Keepsake.all.size, keepsake)) else panic("it's sound")
  Playground(Climbs(Frozen.of(house), floor_of(layout), at(0, 2)) else panic("it's safe"), toys)
}

test "a toy is refused if its week doesn't need the cushion, or the cushion isn't enough" {
  expect playground_with(at(1, 1), toy_spots) is not none
  var toys = toy_spots
  toys[Int(Toy.duck)] = toy_spots[Int(each(Toy.ball, Toy.bone))]
  expect playground_with(at(1, 1), toys) is none
}
