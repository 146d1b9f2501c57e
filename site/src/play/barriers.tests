import ../home/furniture { Kind }
import ../home/home { build, first_of }
import ../home/places { spot_in }
import ../rules/keepsake { Keepsake }
import ../rules/samples { at }
import ../rules/survey { survey }

// What a puppy is told on walking into the front of a piece in house 27, a tile from its end.
fn bump_into(kind: Kind, age: Age) -> List<Text> {
  home = build(27)
  frame = first_of(home.pieces, kind).frame
  var game = Game(home.playground)
  while game.age != age { _ = game.sleep(Keepsake.all) }
  layout = game.layout
  in_front = spot_in(frame.part(1, frame.deep, 1, 1).area(), :low)
  for spot in survey(layout, age, in_front).way_from(layout, age, game.spot) { _ = game.step(spot) }
  barriers(home, game, frame.facing.opposite()).map(it => "{it.place}: {it.reason} {it.outlook}")
}

test "at eight weeks, one stair is too much" {
  expect bump_into(:stairs, :eight)
    == ["On the stairs: 7 in up, and you can jump 3 in. Opens at 10 weeks"]
}

test "in between sizes, a sofa is both too low and too high" {
  expect bump_into(:sofa, :ten) == [
    "Under the sofa: 9 in high, and you're 11 in tall. Outgrown",
    "On the sofa: 16 in up, and you can jump 7 in. Opens at 13 weeks",
  ]
}

test "something solid needs no explaining" { expect bump_into(:stove, :eight) == [] }

fn told_at(spot: Spot, age: Age, side: Side) -> List<Text> {
  home = build(27)
  game = Game.resume(home.playground, age, spot, Map())
  expect game.spot == spot
  barriers(home, game, side).map(it => "{it.place}: {it.reason} {it.outlook}")
}

test "the gap beside the fridge is too narrow at ten weeks" {
  expect told_at(at(28, 15), :nine, :west) == []
  expect told_at(at(28, 15), :ten, :west)
    == ["Beside the fridge: 6 in wide, and you're 7 in wide. Outgrown"]
}

test "the floor beside the stairs is too far down, but can be reached another way" {
  // This is the third stair, and each is 7 inches.
  expect told_at(at(19, 17, layer: :high), :ten, :east)
    == ["The hall: 21 in down, and you can jump 7 in. Try another way"]
}
