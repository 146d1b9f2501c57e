// A saved game holds only its house's number, so each number has to go on giving the same house.
import fnv
import ../rules/keepsake { Keepsake }
import ../rules/layout { spot_count }
import ../rules/toy { Toy }
import ./home { Home, build, last_number }

// All that a saved game depends on, and where the furniture stands. It's spelled out, so that
// adding a field to one of these types doesn't change it.
fn fingerprint(home: Home, earlier: u32) -> u32 {
  var bytes = List<u8>()
  for spot in 0..spot_count {
    space = home.house.layout.spaces[spot]
    for inches in [space.level, space.ceiling, space.width] { bytes.put_le16(u16(inches)) }
  }

  bytes.extend("basket {home.house.basket};")
  for keepsake in Keepsake.all {
    bytes.extend("{keepsake.name} {home.house.spot_of(keepsake)};")
  }

  for piece in home.pieces {
    frame = piece.frame
    bytes.extend(
      "{piece.kind.name} {frame.column} {frame.row} {frame.along.name} {frame.facing.name};"
    )
  }

  fnv.hash_32(bytes, earlier: earlier)
}

// If this fails, people's saved houses would be rearranged around them.
test "every number gives the house that it gave when the game came out" {
  set_time_limit(5m)
  var by_hundreds = List.filled(10, u32(0))
  for number in 1..=last_number {
    by_hundreds[number / 100] = fingerprint(build(number), by_hundreds[number / 100])
  }

  expect by_hundreds == [
    3343118432, 3073287200, 666190954, 1004481899, 409753483, 774066632, 3685425937, 1239065436,
    3088165947, 2939450733,
  ]
}

test "every number gives the toys, and the cushion's first tile, that it gave when they came out" {
  set_time_limit(5m)
  var hash = u32(0)
  for number in 1..=last_number {
    playground = build(number).playground
    spots = Toy.all.map(toy => "{toy.name} {playground.spot_of(toy)}")
    hash = fnv.hash_32("{spots.join(";")};cushion {playground.climbs.start}", earlier: hash)
  }

  expect hash == 1171935929
}
