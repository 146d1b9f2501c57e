import ../home/furniture { Kind }
import ../home/home { build, first_of }
import ../home/places { spot_in }
import ../rules/keepsake { Keepsake }
import ../rules/survey { survey }

// What a puppy is told on walking into the front of a piece in house 27, a tile from its end.
fn bump_into(kind: Kind, age: Age) -> List<Text> {
  home = build(27)
  frame = first_of(home.pieces, kind).frame
  var game = Game(home.house)
  while game.age != age { _ = game.sleep(Keepsake.all) }
  layout = home.house.layout
  in_front = spot_in(frame.part(1, frame.deep, 1, 1).area(), :low)
  for spot in survey(layout, age, in_front).way_from(layout, age, game.spot) { _ = game.step(spot) }
  barriers(home, game, frame.facing.opposite()).map(it => "{it.place}: {it.reason} {it.outlook}")
}

test "at eight weeks, one stair is too much" {
  expect bump_into(:stairs, :eight)
    == ["On the stairs: 7 in up, and you can jump 3 in. Opens at 10 weeks"]
}

test "in between sizes, a sofa is both too low and too high" {
  expect bump_into(:sofa, :ten) == [
    "Under the sofa: 9 in high, and you're 11 in tall. Outgrown",
    "On the sofa: 16 in up, and you can jump 7 in. Opens at 13 weeks",
  ]
}

test "something solid needs no explaining" { expect bump_into(:stove, :eight) == [] }
