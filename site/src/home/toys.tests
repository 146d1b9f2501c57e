import ../rules/layout { layer_of }
import ./home { Home, build, last_number }

fn place_name(home: Home, toy: Toy) -> Text {
  home.place_at(home.playground.spot_of(toy))?.name else panic("it's inside something solid")
}

test "in house 27, each toy is on a piece that needs the cushion in its week" {
  home = build(27)
  choices: List<List<Str>> = [
    ["footstool", "armchair"],
    ["footstool", "armchair", "laundry", "window seat"],
    ["coffee table", "shoe bench", "toy box", "window seat"],
    ["sofa", "coffee table", "bed", "kitchen chair", "kitchen table"],
    ["bed", "kitchen chair", "kitchen table"],
  ]
  expect Toy.all.map(toy => toy.age.weeks) == [9, 10, 11, 12, 13]
  for toy in Toy.all {
    expect choices[Int(toy)].any(piece => place_name(home, toy) == "On the {piece}")
  }
}

test "every house has its toys on five pieces, off the stairs and the keepsakes' tiles" {
  set_time_limit(5m)
  var seen = List.filled(Toy.all.size, Set<Text>())
  for number in 1..=last_number {
    home = build(number)
    expect Set.of(Toy.all.map(toy => place_name(home, toy))).size == 5
    for toy in Toy.all {
      (spot, name) = (home.playground.spot_of(toy), place_name(home, toy))
      expect layer_of(spot) == :high and name.starts_with("On the ") and name != "On the stairs"

      // A tile's two spots are numbered together.
      expect Keepsake.all.all(keepsake => home.house.spot_of(keepsake) / 2 != spot / 2)
      seen[Int(toy)].add(name)
    }
  }

  expect seen.all(names => names.size >= 2)
}

test "a toy's clue has its room and its height above that room's floor, but not its piece" {
  home = build(27)
  expect Toy.all.map(toy => home.clue(toy)) == [
    "Somebody left the ball in the living room, 9 in up.",

    // The window seat is 12 inches above a floor that's at 63.
    "Somebody left the rope on the landing, 12 in up.",
    "Somebody left the rubber duck in the hall, 13 in up.",
    "Somebody left the slipper in the kitchen, 18 in up.",
    "Somebody left the bone in the kitchen, 29 in up.",
  ]
}
