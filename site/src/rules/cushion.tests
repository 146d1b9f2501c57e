import ./samples { at, sketch }

// The weeks in which the puppy can step from the first tile to the second, and back.
fn weeks_stepping(layout: Layout, cushion: Cushion, to: Spot) -> List<Int> {
  changed = with_cushion(layout, cushion)
  ages = Age.all.filter(age => changed.can_step(age, at(0, 0), to))
  expect ages == Age.all.filter(age => changed.can_step(age, to, at(0, 0)))
  ages.map(age => age.weeks)
}

test "the cushion is 5 inches up, so a seat at 16 opens a week early" {
  seat = at(1, 0, layer: :high)
  expect weeks_stepping(sketch([".S"]), :not_yet, seat) == [13, 14]
  expect weeks_stepping(sketch([".S"]), :lying(at(0, 0)), seat) == [12, 13, 14]
  expect weeks_stepping(sketch([".."]), :lying(at(1, 0)), at(1, 0)) == [9, 10, 11, 12, 13, 14]
}

test "a step on or off the cushion needs headroom over it" {
  var layout = sketch([".S"])
  expect weeks_stepping(layout, :lying(at(0, 0)), at(1, 0)) == []
  layout.spaces[at(1, 0)].ceiling = 14
  expect weeks_stepping(layout, :lying(at(0, 0)), at(1, 0)) == [9]
}

test "carried, the cushion needs 9 inches of width and no more height" {
  var layout = sketch([".S"])
  for (width, weeks) in [(12, 2), (9, 2), (8, 0)] {
    layout.spaces[at(1, 0)].width = width
    expect weeks_stepping(layout, :carried, at(1, 0)) == [8, 9][..weeks]
  }
}
