import ../home/furniture { Kind }
import ../home/home { build, first_of }
import ../home/places { spot_in }
import ../rules/cushion { Cushion }
import ../rules/samples { at }

// What a puppy is told on walking into one side of its tile, in house 27.
fn told_at(spot: Spot, age: Age, side: Side, cushion: Cushion = :not_yet) -> List<Text> {
  home = build(27)
  game = Game.resume(home.playground, age, spot, Map(), cushion: cushion)
  expect game.spot == spot
  barriers(home, game, side).map(it => "{it.place}: {it.reason} {it.outlook}")
}

// The same, for the front of a piece, a tile from its end.
fn bump_into(kind: Kind, age: Age) -> List<Text> {
  frame = first_of(build(27).pieces, kind).frame
  told_at(spot_in(frame.part(1, frame.deep, 1, 1).area(), :low), age, frame.facing.opposite())
}

test "at eight weeks, one stair is too much" {
  expect bump_into(:stairs, :eight)
    == ["On the stairs: 7 in up, and you can jump 3 in. Opens at 10 weeks"]
}

test "in between sizes, a sofa is both too low and too high" {
  expect bump_into(:sofa, :ten) == [
    "Under the sofa: 9 in high, and you're 11 in tall. Outgrown",
    "On the sofa: 16 in up, and you can jump 7 in. Opens at 13 weeks",
  ]
}

test "something solid needs no explaining" { expect bump_into(:stove, :eight) == [] }

test "the gap beside the fridge is too narrow at ten weeks" {
  expect told_at(at(28, 15), :nine, :west) == []
  expect told_at(at(28, 15), :ten, :west)
    == ["Beside the fridge: 6 in wide, and you're 7 in wide. Outgrown"]
}

test "the floor beside the stairs is too far down, but can be reached another way" {
  // This is the third stair, and each is 7 inches.
  expect told_at(at(19, 17, layer: :high), :ten, :east)
    == ["The hall: 21 in down, and you can jump 7 in. Try another way"]
}

test "a place that needs the cushion this week says so, unless the puppy is on it already" {
  expect told_at(at(12, 16), :nine, :north, cushion: each(Cushion.carried, :lying(at(12, 17))))
    == ["On the footstool: 9 in up, and you can jump 5 in. Try the cushion"]
  expect told_at(at(12, 16), :eight, :north)
    == ["On the footstool: 9 in up, and you can jump 3 in. Opens at 11 weeks"]
  expect told_at(at(6, 21), :eleven, :south, cushion: :carried)[1]
    == "On the coffee table: 15 in up, and you can jump 10 in. Try the cushion"

  // The kitchen table's top is only reached by way of the chair.
  expect told_at(at(30, 19), :twelve, :east, cushion: :lying(at(30, 19)))
    == ["On the kitchen table: 24 in up, and you can jump 13 in. Try another way"]
}

test "inches are measured from the top of the cushion" {
  expect told_at(at(5, 23), :eleven, :west, cushion: :lying(at(5, 23))) == [
    "Under the sofa: 4 in high, and you're 13 in tall. Outgrown",
    "On the sofa: 11 in up, and you can jump 10 in. Opens at 13 weeks",
  ]
  expect told_at(at(4, 23), :nine, :east, cushion: :lying(at(5, 23)))
    == ["On the cushion: 4 in high, and you're 9 in tall. Try another way"]
}

test "a carried cushion is named just where it alone stops the puppy" {
  expect told_at(at(28, 15), :nine, :west, cushion: :carried)
    == ["Beside the fridge: 6 in wide, and the cushion is 9 in wide. Try another way"]
  expect told_at(at(28, 15), :ten, :west, cushion: :carried)
    == ["Beside the fridge: 6 in wide, and you're 7 in wide. Outgrown"]
  expect told_at(at(29, 24), :eleven, :south, cushion: :carried)
    == ["The cat flap: 11 in high, and you're 13 in tall. Outgrown"]

  // The gap beside the wardrobe is just 9 inches wide.
  expect told_at(at(33, 3), :ten, :north, cushion: :carried) == []
}
