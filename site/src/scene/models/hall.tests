import math { pi }
import ../../home/home { Home, HouseNumber, build, first_of, last_number }
import ../../play/body { Body, Controls, longest_tick }
import ../../rules/age { Age }
import ../../rules/cushion { raised }
import ../../rules/game { Game }
import ../../rules/layout { Layer, obstacle }
import ../../rules/samples { at }
import ../shapes { Face, Point, middle_of }
import ../things { bounds }

// Whether a point is on a face whose edges run along the walls, as seen from above.
fn is_on(point: Point, face: Face) -> Bool {
  (low, high) = bounds(face.corners)
  (a, b) = (face.corners[1] - face.corners[0], face.corners[2] - face.corners[0])
  normal = Point { x: a.y * b.z - a.z * b.y, y: a.z * b.x - a.x * b.z, z: a.x * b.y - a.y * b.x }
  normal.dot(point - face.corners[0]).is_near(0.0, 0.001)
    and low.x <= point.x <= high.x
    and low.y <= point.y <= high.y
    and low.z <= point.z <= high.z
}

test "every post of the banister ends on the handrail" (number: HouseNumber) {
  var kit = Kit(first_of(build(number).pieces, :stairs), 0)
  banister(edit kit, 24.0, 42.0)

  // The posts stand on the tread, and the rail is whatever is longer than a post is thick.
  faces = kit.things.flat_map(thing => thing.faces)
  posts = faces.filter(face => face.corners.any(corner => corner.z == 42.0))
  rail =
    faces.filter(face => face.corners.any(corner => (corner.y - face.corners[0].y).abs() > 2.0))
  tops = Set.of(
    posts
      .flat_map(face => face.corners)
      .filter(corner => corner.z > 42.0)
      .map(it => "{it.x} {it.y}")
  )
  expect tops.size == 2 * 4
  for post in posts {
    for corner in post.corners {
      expect corner.z == 42.0 or rail.any(face => is_on(corner, face))
    }
  }
}

// Whatever of the staircase rises above the stair that it's on.
fn banister_in(home: Home) -> List<Thing> {
  piece = first_of(home.pieces, :stairs)
  var kit = Kit(piece, 0)
  stairs(edit kit, white)
  kit.things.filter(thing => {
    middle = (thing.low + thing.high) * 0.5
    stair = at((middle.x / tile).to_int_clamped(), (middle.y / tile).to_int_clamped(), layer: :high)
    thing.high.z > middle_of(home.house.layout, stair).z + 0.01
  })
}

// Whether a puppy that goes east or west between two points is clear of it, at its whole width.
fn is_clear(banister: [Thing], age: Age, from: Point, to: Point) -> Bool {
  (low, high) = bounds([from, to])
  half = F64(age.width) / 2.0
  banister.all(thing => {
    thing.high.x < low.x
      or high.x < thing.low.x
      or thing.high.y <= low.y - half
      or high.y + half <= thing.low.y
  })
}

test "the grown puppy gets between the cushion and the fourth stair, and the floor and the third" {
  home = build(1)
  (third, fourth) = (at(22, 17, layer: :high), at(22, 16, layer: :high))
  (from, heading, to) =
    each((at(21, 16), 0.0, fourth), (fourth, pi, at(21, 16)), (at(21, 17), 0.0, third))
  var game = Game.resume(home.playground, :fourteen, from, Map(), cushion: :lying(at(21, 16)))
  var body = Body(game, heading)
  start = body.position
  for _ in 0..80 {
    if game.spot != from and body.hop is none { break }
    _ = body.steer(edit game, [], Controls { forward: 1.0 }, longest_tick)
  }

  expect game.spot == to and is_clear(banister_in(home), :fourteen, start, body.position)
}

test "in every house, the stairs have a banister just where no puppy can jump on or off them" {
  set_time_limit(5m)
  for number in 1..=last_number {
    home = build(number)
    (layout, drawn) = (home.house.layout, banister_in(home))
    area = first_of(home.pieces, :stairs).frame.area()
    inner = if home.plan.stair_side == :west { area.right - 1 } else { area.left }
    for row in area.top..area.bottom {
      stair = at(inner, row, layer: :high)
      beside = Layer.all.map(layer => at(inner - home.plan.stair_side.dx, row, layer: layer))
      spaces = beside.map(spot => layout.spaces[spot])
        + beside.filter(it => home.playground.climbs.floor[it]).map(it => raised(layout.spaces[it]))
      can_jump =
        Age.all.any(age => spaces.any(space => obstacle(age, space, layout.spaces[stair]) is none))
      is_open = is_clear(drawn, :fourteen, middle_of(layout, stair), middle_of(layout, beside[0]))
      expect (number, row, is_open) == (number, row, can_jump)
    }
  }
}
