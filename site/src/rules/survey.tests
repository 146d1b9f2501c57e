import ./samples { at, sketch }

fn weeks_reaching(layout: Layout, spot: Spot) -> List<Int> {
  Age.all.filter(age => survey(layout, age, at(0, 0)).reaches(spot)).map(age => age.weeks)
}

test "the gap under a sofa closes, and later its seat opens" {
  layout = sketch([".S"])
  expect weeks_reaching(layout, at(1, 0)) == [8, 9]
  expect weeks_reaching(layout, at(1, 0, layer: :high)) == [13, 14]
}

test "the floor behind a sofa is reached under it, then not at all, then over it" {
  expect weeks_reaching(sketch([".S."]), at(2, 0)) == [8, 9, 13, 14]
}

test "a stair behind a narrow gap is never reached" {
  expect weeks_reaching(sketch([".g.s"]), at(3, 0)) == []
}

test "corners can't be cut" { expect weeks_reaching(sketch([".#", "#."]), at(1, 1)) == [] }

test "the way goes under the dresser while it can, and then around" {
  layout = sketch([".d.", "..."])
  expect survey(layout, :eight, at(2, 0)).way_from(layout, :eight, at(0, 0)) == [at(1, 0), at(2, 0)]
  expect survey(layout, :nine, at(2, 0)).way_from(layout, :nine, at(0, 0))
    == [at(0, 1), at(1, 1), at(2, 1), at(2, 0)]
}
