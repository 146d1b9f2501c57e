import ./samples { at, sketch }

// The red sock is under a dresser, the toast is behind a sofa, and the rest are up a stair.
fn small_game() -> Game {
  var spots: List<Spot> = List.filled(Keepsake.all.size, at(0, 2))
  spots[Int(Keepsake.red_sock)] = at(1, 0)
  spots[Int(Keepsake.toast)] = at(2, 1)
  house = House(sketch([".d#", ".S.", "s##"]), at(0, 0), spots) else panic("a sound house")
  Game(Frozen.of(house))
}

test "a house with a keepsake that no age can reach is refused" {
  var spots: List<Spot> = List.filled(Keepsake.all.size, at(0, 1))
  expect House(sketch([".g.s", "."]), at(0, 0), spots) is not none
  spots[Int(Keepsake.toast)] = at(3, 0)
  expect House(sketch([".g.s", "."]), at(0, 0), spots) is none
}

test "a house whose basket would be outgrown is refused" {
  expect House(sketch(["d."]), at(0, 0), List.filled(Keepsake.all.size, at(1, 0))) is none
}

test "a house in which the puppy would wake up walled in with its basket is refused" {
  // From ten weeks on, it's too wide for the gap.
  expect House(sketch(["..g."]), at(0, 0), List.filled(Keepsake.all.size, at(3, 0))) is none
}

test "a house with a keepsake in the basket is refused" {
  expect House(sketch([".."]), at(0, 0), List.filled(Keepsake.all.size, at(0, 0))) is none
}

test "a game that's resumed on a keepsake finds it then, unless it was found before" {
  house = small_game().house
  expect Game.resume(house, :nine, at(2, 1), Map()).prospect(:toast) == :found(:nine)
  earlier = Map.of([Keepsake.toast], keepsake => (keepsake, Age.eight))
  expect Game.resume(house, :nine, at(2, 1), earlier).prospect(:toast) == :found(:eight)

  // At nine weeks the sock is out of reach, so a save can't put the puppy on it.
  expect Game.resume(house, :nine, at(1, 0), Map()).prospect(:red_sock) == :outgrown
}

test "the puppy can't outgrow the sock without a warning about that sock" {
  var game = small_game()
  expect game.last_chances() == [:red_sock]
  expect game.sleep([]) == :needs_warning
  expect game.sleep([:toast]) == :needs_warning and game.age == :eight
  expect game.sleep([:red_sock]) == :woke_in_place and game.age == :nine
  expect game.prospect(:red_sock) == :outgrown
}

test "a puppy that falls asleep under the dresser wakes up in its basket, with the sock" {
  var game = small_game()
  expect game.step(at(1, 0))
  expect game.sleep([]) == :woke_in_basket
  expect game.spot == at(0, 0) and game.prospect(:red_sock) == :found(:eight)
}

test "a puppy that would still fit, but be cut off, is carried to its basket too" {
  var game = small_game()
  _ = game.sleep([:red_sock])
  expect game.step(at(0, 1)) and game.step(at(1, 1)) and game.step(at(2, 1))
  expect game.sleep([]) == :woke_in_basket
}

test "there's no warning about a keepsake that comes back into reach" {
  var game = small_game()
  _ = game.sleep([:red_sock])
  expect game.prospect(:toast) == :in_reach
  expect game.sleep([]) == :woke_in_place
  expect game.prospect(:toast) == :later(:thirteen) and not game.within_reach().has(:toast)
}

test "growing stops at fourteen weeks" {
  var game = small_game()
  for _ in 0..6 { expect game.sleep([:red_sock]) == :woke_in_place }
  expect game.sleep(Keepsake.all) == :fully_grown and game.age == :fourteen
}
