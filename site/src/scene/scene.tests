import ../home/home { HouseNumber, build }
import ../rules/layout { column_of, row_of, spot_count }

test "there's always a right order in which to paint the furniture" (number: HouseNumber) {
  for cell in Scene(build(number)).cells {
    expect cell.order.tangles()
        .map(group => group.map(i => (cell.things[i].low, cell.things[i].high)))
      == []
  }
}

// The nearest solid things below and above a point, and the clear width across it at the least.
fn measured_at(scene: Scene, point: Point, floor: F64) -> (F64, F64, F64) {
  cell = scene.cells[scene.cell_at(point) else panic("outside the house")]
  var below = floor, above = 999.0
  var west = -999.0, east = 999.0, north = -999.0, south = 999.0
  for thing in cell.things {
    if not thing.is_solid { continue }
    (low, high) = (thing.low, thing.high)
    (in_x, in_y) = (low.x <= point.x <= high.x, low.y <= point.y <= high.y)
    expect not (in_x and in_y and low.z <= point.z <= high.z)
    if in_x and in_y and high.z < point.z { below = max(below, high.z) }
    if in_x and in_y and low.z > point.z { above = min(above, low.z) }
    if high.z < point.z or low.z > point.z + 10.0 { continue }
    if in_y and high.x < point.x { west = max(west, high.x) }
    if in_y and low.x > point.x { east = min(east, low.x) }
    if in_x and high.y < point.y { north = max(north, high.y) }
    if in_x and low.y > point.y { south = min(south, low.y) }
  }

  (below, above, min(east - west, south - north))
}

test "the furniture that's drawn has the very inches that the rules go by" (number: HouseNumber) {
  home = build(number)
  scene = Scene(home)
  for spot in 0..spot_count {
    place = home.place_at(spot) else continue
    space = home.house.layout.spaces[spot]
    (x, y) = ((F64(column_of(spot)) + 0.5) * tile, (F64(row_of(spot)) + 0.5) * tile)
    room_level = F64(home.plan.room(place.room).level)
    (below, above, width) =
      measured_at(scene, Point { x, y, z: F64(space.level) + 3.0 }, room_level)
    expect below.is_near(F64(space.level), 0.01)
    match place.fit {
      :headroom(_) => expect above.is_near(F64(space.ceiling), 0.01)
      :width(inches) if place.name != "The cat flap" => expect width.is_near(F64(inches), 0.01)
      else => expect above >= F64(space.level) + 19.0
    }
  }
}
