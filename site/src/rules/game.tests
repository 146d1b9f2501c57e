import ./layout { Layer }
import ./samples { at, playground_in, sketch }

// A spot in a sketch that has the yard above it.
fn here(column: Int, row: Int, layer: Layer = :low) -> Spot { at(column, row + 3, layer: layer) }

// The red sock is under a dresser, the toast is behind a sofa, and the rest are up a stair.
fn small_game() -> Game {
  var spots: List<Spot> = List.filled(Keepsake.all.size, here(0, 2))
  spots[Int(Keepsake.red_sock)] = here(1, 0)
  spots[Int(Keepsake.toast)] = here(2, 1)
  Game(playground_in(["nd#", ".Sn", "s##"], spots))
}

test "a house with a keepsake that no age can reach is refused" {
  var spots: List<Spot> = List.filled(Keepsake.all.size, at(0, 1))
  expect House(sketch([".g.s", "."]), at(0, 0), spots) is not none
  spots[Int(Keepsake.toast)] = at(3, 0)
  expect House(sketch([".g.s", "."]), at(0, 0), spots) is none
}

test "a house whose basket would be outgrown is refused" {
  expect House(sketch(["d."]), at(0, 0), List.filled(Keepsake.all.size, at(1, 0))) is none
}

test "a house in which the puppy would wake up walled in with its basket is refused" {
  // From ten weeks on, it's too wide for the gap.
  expect House(sketch(["..g."]), at(0, 0), List.filled(Keepsake.all.size, at(3, 0))) is none
}

test "a house with a keepsake in the basket is refused" {
  expect House(sketch([".."]), at(0, 0), List.filled(Keepsake.all.size, at(0, 0))) is none
}

test "a game that's resumed on a keepsake finds it then, unless it was found before" {
  playground = small_game().playground
  expect Game.resume(playground, :nine, here(2, 1), Map()).keepsake_prospect(:toast)
    == :found(:nine)
  earlier = Map.of([Keepsake.toast], keepsake => (keepsake, Age.eight))
  expect Game.resume(playground, :nine, here(2, 1), earlier).keepsake_prospect(:toast)
    == :found(:eight)

  // At nine weeks the sock is out of reach, so a save can't put the puppy on it.
  expect Game.resume(playground, :nine, here(1, 0), Map()).keepsake_prospect(:red_sock) == :outgrown
}

test "the puppy can't outgrow the sock without a warning about that sock" {
  var game = small_game()
  expect game.last_chances() == [:keepsake(:red_sock)]
  expect game.sleep([]) == :needs_warning
  expect game.sleep([:keepsake(:toast)]) == :needs_warning and game.age == :eight
  expect game.sleep([:keepsake(:red_sock)]) == :woke_in_place and game.age == :nine
  expect game.keepsake_prospect(:red_sock) == :outgrown
}

test "a puppy that falls asleep under the dresser wakes up in its basket, with the sock" {
  var game = small_game()
  expect game.step(here(1, 0))
  expect game.sleep([]) == :woke_in_basket
  expect game.spot == here(0, 0) and game.keepsake_prospect(:red_sock) == :found(:eight)
}

test "a puppy that would still fit, but be cut off, is carried to its basket too" {
  var game = small_game()
  _ = game.sleep([:keepsake(:red_sock)])
  expect game.step(here(0, 1)) and game.step(here(1, 1)) and game.step(here(2, 1))
  expect game.sleep([:toy(:ball)]) == :woke_in_basket
}

test "there's no warning about a keepsake that comes back into reach" {
  var game = small_game()
  _ = game.sleep([:keepsake(:red_sock)])
  expect game.keepsake_prospect(:toast) == :in_reach
  expect game.sleep([:toy(:ball)]) == :woke_in_place
  expect game.keepsake_prospect(:toast) == :later(:thirteen)
    and not game.in_reach_alone().has(:toast)
}

test "growing stops at fourteen weeks" {
  var game = small_game()
  for _ in 0..6 {
    expect game.sleep(treasures([:red_sock], Toy.all)) == :woke_in_place
  }

  expect game.sleep(treasures(Keepsake.all, Toy.all)) == :fully_grown and game.age == :fourteen
}

fn small_game_at(age: Age, spot: Spot, cushion: Cushion) -> Game {
  game = Game.resume(small_game().playground, age, spot, Map(), cushion: cushion)
  expect game.spot == spot and game.cushion == cushion
  game
}

test "there's no cushion until the first morning, and then it's beside the basket" {
  var game = small_game()
  expect game.cushion == :not_yet and game.step(at(0, 2)) and not game.move_cushion()
  expect game.sleep([:keepsake(:red_sock)]) == :woke_in_place and game.is_on_cushion()
}

test "the cushion is picked up from on top of it, and only put down on open floor" {
  var game = small_game_at(:nine, here(0, 0), :lying(at(0, 2)))
  expect not game.move_cushion()
  expect game.step(at(0, 2)) and game.move_cushion() and game.cushion == :carried
  expect game.step(here(0, 0)) and not game.move_cushion()
  expect game.step(here(0, 1)) and game.step(here(1, 1)) and not game.move_cushion()
  expect game.step(here(0, 1)) and game.move_cushion() and game.cushion == :lying(here(0, 1))

  // Now there's no room to get under the sofa, but the stair is only two inches up.
  expect not game.step(here(1, 1)) and game.step(here(0, 2))
}

test "the cushion is fetched from afar, but not before there is one, nor from the mouth" {
  var game = small_game_at(:nine, here(1, 1), :lying(at(5, 1)))
  expect game.fetch_cushion() and game.cushion == :carried and game.spot == here(1, 1)
  expect not game.fetch_cushion() and game.cushion == :carried

  var young = small_game()
  expect not young.fetch_cushion() and young.cushion == :not_yet
}

test "the cushion isn't fetched onto the sofa until the puppy can get down without it" {
  (age, seat) = (each(Age.twelve, Age.thirteen), here(1, 1, layer: :high))
  var game = small_game_at(age, seat, :lying(here(0, 1)))
  expect game.fetch_cushion() == (age == :thirteen) and game.spot == seat
  expect game.cushion == if age == :thirteen { Cushion.carried } else { :lying(here(0, 1)) }
}

test "the cushion isn't fetched into a gap that's too narrow for it, nor to the far side of one" {
  playground = playground_in(["ng.", "."], List.filled(Keepsake.all.size, here(0, 1)))
  spot = each(here(1, 0), here(2, 0))
  var game = Game.resume(playground, :nine, spot, Map())
  expect not game.fetch_cushion() and game.spot == spot and game.cushion == :lying(at(0, 2))
}

test "a puppy is only ever on the sofa at twelve weeks with the cushion there to get down by" {
  seat = here(1, 1, layer: :high)
  var game = small_game_at(:twelve, seat, :lying(here(0, 1)))
  expect game.sleep(game.last_chances()) == :woke_in_place and game.cushion == :lying(here(0, 1))
  for cushion in [Cushion.carried, Cushion.lying(at(0, 2))] {
    expect Game.resume(game.playground, :twelve, seat, Map(), cushion: cushion).spot == here(0, 0)
  }
}

test "a puppy that's carried to its basket still has the cushion in its mouth" {
  var game = small_game_at(:nine, here(1, 1), :carried)
  expect game.sleep(game.last_chances()) == :woke_in_basket and game.cushion == :carried
}

test "a save can't put the puppy in a gap that the cushion in its mouth wouldn't fit" {
  playground = playground_in(["ng", "."], List.filled(Keepsake.all.size, here(0, 1)))
  expect Game.resume(playground, :nine, here(1, 0), Map()).spot == here(1, 0)
  expect Game.resume(playground, :nine, here(1, 0), Map(), cushion: :carried).spot == here(0, 0)
}

test "a cushion that's saved where it can't be is put back beside the basket" {
  playground = small_game().playground
  cushion =
    each(Cushion.not_yet, :lying(here(0, 0)), :lying(here(1, 1)), :lying(here(2, 1)), :lying(0))
  expect Game.resume(playground, :ten, 0, Map(), cushion: cushion).cushion == :lying(at(0, 2))
  expect Game.resume(playground, :eight, 0, Map(), cushion: :carried).cushion == :not_yet
}

test "a toy is found by standing on it in its own week" {
  // The ball and the rope are on the same box, in turn.
  var game = small_game_at(:nine, at(1, 1), :lying(at(1, 1)))
  expect game.toy_out() == :ball and game.step(at(1, 0))
  expect game.toys == Set.of([Toy.ball]) and game.toy_out() is none

  var late = small_game_at(:eleven, at(1, 1), :carried)
  expect late.step(at(1, 0)) and late.toys.size == 0 and late.toy_out() == :duck
}

test "a toy is found by waking on it, but not by a save that has no way up to it" {
  var game = small_game_at(:nine, at(1, 0), :lying(at(1, 1)))
  expect game.sleep(game.last_chances()) == :woke_in_place
    and game.toys == Set.of([Toy.ball, Toy.rope])
  expect Game.resume(game.playground, :ten, at(1, 0), Map(), cushion: :carried).toys.size == 0
}

test "a toy isn't put away without a warning about that toy, wherever the cushion is" {
  var game = small_game_at(:nine, here(0, 0), each(Cushion.carried, :lying(at(1, 1))))
  expect game.last_chances() == [:toy(:ball)]
  expect game.sleep(treasures(Keepsake.all, [:rope])) == :needs_warning
  expect game.sleep([:toy(:ball)]) == :woke_in_place and game.toy_out() == :rope
}
