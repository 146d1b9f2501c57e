import ../home/home { HouseNumber, build }
import ../rules/age { Age }
import ../rules/cushion { raised }
import ../rules/layout { Space, column_of, neighbors, obstacle, row_of, spot_count }
import ./things { bounds }

test "there's always a right order in which to paint the furniture" (number: HouseNumber) {
  for cell in Scene(build(number)).cells {
    expect cell.order.tangles()
        .map(group => group.map(i => (cell.things[i].low, cell.things[i].high)))
      == []
  }
}

// The nearest solid things below and above a point, and the clear width across it at the least.
fn measured_at(scene: Scene, point: Point, floor: F64) -> (F64, F64, F64) {
  cell = scene.cells[scene.cell_at(point) else panic("outside the house")]
  var below = floor, above = 999.0
  var west = -999.0, east = 999.0, north = -999.0, south = 999.0
  for thing in cell.things {
    if not thing.is_solid { continue }
    (low, high) = (thing.low, thing.high)
    (in_x, in_y) = (low.x <= point.x <= high.x, low.y <= point.y <= high.y)
    expect not (in_x and in_y and low.z <= point.z <= high.z)
    if in_x and in_y and high.z < point.z { below = max(below, high.z) }
    if in_x and in_y and low.z > point.z { above = min(above, low.z) }
    if high.z < point.z or low.z > point.z + 10.0 { continue }
    if in_y and high.x < point.x { west = max(west, high.x) }
    if in_y and low.x > point.x { east = min(east, low.x) }
    if in_x and high.y < point.y { north = max(north, high.y) }
    if in_x and low.y > point.y { south = min(south, low.y) }
  }

  (below, above, min(east - west, south - north))
}

// The cat flap is no furniture, but a hole through a wall that runs east and west. Its lining, and
// its opening as it's seen from inside and from each room, have to be just the size of the space.
fn expect_hole(scene: Scene, middle: Point, space: Space) {
  at = scene.cell_at(middle) else panic("outside the house")
  openings = scene.cells[at].openings
    + scene.cells.flat_map(cell => cell.openings.filter(it => it.into == at))
  expect openings.size == 4
  outlines = openings.map(it => it.corners) + scene.cells[at].shell.map(face => face.corners)
  (west, east) = (middle.x - F64(space.width) / 2.0, middle.x + F64(space.width) / 2.0)
  for corners in outlines {
    expect corners.all(corner => corner.x == west or corner.x == east)
    expect corners.all(corner => corner.z == F64(space.level) or corner.z == F64(space.ceiling))
  }

  for opening in openings {
    (low, high) = bounds(opening.corners)
    expect high.x - low.x == F64(space.width) and high.z - low.z == F64(space.ceiling - space.level)
  }
}

test "the furniture that's drawn has the very inches that the rules go by" (number: HouseNumber) {
  home = build(number)
  scene = Scene(home)
  for spot in 0..spot_count {
    place = home.place_at(spot) else continue
    space = home.house.layout.spaces[spot]
    (x, y) = ((F64(column_of(spot)) + 0.5) * tile, (F64(row_of(spot)) + 0.5) * tile)
    room_level = F64(home.plan.room(place.room).level)
    (below, above, width) =
      measured_at(scene, Point { x, y, z: F64(space.level) + 3.0 }, room_level)
    expect below.is_near(F64(space.level), 0.01)
    match place.fit {
      :headroom(_) => expect above.is_near(F64(space.ceiling), 0.01)
      :width(_) if place.name == "The cat flap" => expect_hole(scene, Point { x, y }, space)
      :width(inches) => expect width.is_near(F64(inches), 0.01)
      else => expect above >= F64(space.level) + 19.0
    }
  }
}

test "each treasure is drawn once, standing on the spot where it's found" (number: HouseNumber) {
  home = build(number)
  things = Scene(home).cells.flat_map(cell => cell.things)
  for treasure in treasures(Keepsake.all, Toy.all) {
    spot = home.playground.hiding_spot(treasure)
    feet = things
      .filter(thing => thing.treasure == treasure)
      .map(thing => Point { ..(thing.low + thing.high) * 0.5, z: thing.low.z })
    (x, y) = (F64(column_of(spot) * 12 + 6), F64(row_of(spot) * 12 + 6))
    expect feet == [Point { x, y, z: F64(home.house.layout.spaces[spot].level) }]
  }
}

test "wherever the cushion lies, it's 5 inches high, and there's a right order in which to paint" {
  set_time_limit(5m)
  home = build(each(27, 3, 500))
  bare = Scene(home)
  for spot in 0..spot_count {
    if not home.playground.climbs.is_perch(:fourteen, spot) { continue }
    middle = middle_of(home.house.layout, spot)
    scene = bare.with_cushion(middle)
    expect measured_at(scene, middle + Point { z: 6.0 }, middle.z).0 == middle.z + 5.0

    // A keepsake has always been found, and so has gone, before the cushion is put on its tile.
    cell = scene.cells[scene.cell_at(middle) else panic("outside the house")]
    tangles = cell.order.tangles().map(group => group.count(i => cell.things[i].is_solid))
    expect (spot, tangles.all(count => count <= 1)) == (spot, true)
  }
}

test "no step takes the puppy's eye through anything that's drawn, wherever the cushion is" (
  number: HouseNumber,
) {
  home = build(number)
  (layout, scene) = (home.house.layout, Scene(home))
  for to in 0..spot_count {
    if home.place_of[to] is none { continue }
    end = middle_of(layout, to)
    things = scene.cells[scene.cell_at(end) else panic("outside the house")].things
      .filter(it => it.is_solid and it.low.x <= end.x + tile and end.x - tile <= it.high.x)
      .filter(it => it.low.y <= end.y + tile and end.y - tile <= it.high.y)
    for from in neighbors(to) {
      (low, high) = bounds([middle_of(layout, from), end])
      crossed = things.filter(it => {
        it.low.x <= high.x and low.x <= it.high.x and it.low.y <= high.y and low.y <= it.high.y
      })

      for age in Age.all {
        (bare, is_perch) = (layout.spaces[from], home.playground.climbs.is_perch(age, from))
        for space in [bare, if is_perch { raised(bare) } else { bare }] {
          if obstacle(age, space, layout.spaces[to]) is not none { continue }
          eye = max(F64(space.level), end.z) + F64(age.height) - 1.5
          expect (from, to, crossed.count(it => it.low.z <= eye <= it.high.z)) == (from, to, 0)
        }
      }
    }
  }
}
