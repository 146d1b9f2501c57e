// The floor, walls and ceiling of a room or a doorway.
import ../home/geometry { Area, Side }
import ../home/rooms { Doorway, Room }
import ./color { Color, rgb, shadow }
import ./decor { Decor, grain, oak, terracotta, white }
import ./shapes { Axes, Face, Point, Span, glowing, lit, strips, tile, up }

const board_width = 6.0
const board_length = 54.0
const rail_height = 30.0

pub fn floor(room: Room, decor: Decor) -> List<Face> {
  axes = Axes(room.area.from_wall(:north), room.level)
  match room.kind {
    :kitchen => tiles(axes, white, decor.wall(:kitchen).darker(0.22))
    :porch => tiles(axes, terracotta.lighter(0.3), terracotta.lighter(0.12))
    :bedroom | :nursery => boards(axes, oak.lighter(0.35))
    else => boards(axes, oak)
  }
}

fn on_floor(axes: Axes, u: Span, v: Span, color: Color) -> Face {
  lit(axes.level_corners(u, v, 0.0), up, color)
}

fn tiles(axes: Axes, light: Color, dark: Color) -> List<Face> {
  var faces: List<Face> = [on_floor(axes, (0.0, axes.wide), (0.0, axes.deep), light)]
  for row, v in strips(axes.deep, tile) {
    for column, u in strips(axes.wide, tile) {
      if (row + column) % 2 == 0 {
        faces.push(on_floor(axes, u, v, dark.lighter(grain(row, column) * 0.1)))
      }
    }
  }

  faces
}

// The boards are laid on a darker floor, which shows through their joints.
fn boards(axes: Axes, wood: Color) -> List<Face> {
  var faces: List<Face> = [on_floor(axes, (0.0, axes.wide), (0.0, axes.deep), wood.darker(0.3))]
  for column, u in strips(axes.wide, board_width) {
    for row, v in strips(axes.deep, board_length, first: 8.0 + grain(column, 0) * 44.0) {
      color = wood.mixed(rgb(0xa8693c), grain(column, row + 1) * 0.3)
      faces.push(on_floor(axes, (u.0 + 0.06, u.1 - 0.06), (v.0 + 0.1, v.1 - 0.1), color))
    }
  }

  faces
}

pub fn walls(room: Room, decor: Decor) -> List<Face> {
  height = F64(room.ceiling - room.level)
  axes = Axes(room.area.from_wall(:north), room.level)
  var faces: List<Face> = [
    glowing(axes.level_corners((0.0, axes.wide), (0.0, axes.deep), height), rgb(0xf1e4d2)),
  ]
  for side in Side.all {
    wall = Axes(room.area.from_wall(side), room.level)
    faces.append(papered_wall(wall, height, decor.wall(room.kind)))
  }

  faces
}

fn on_wall(wall: Axes, u: Span, z: Span, color: Color) -> Face {
  lit(wall.upright_corners(u, 0.0, z), wall.forward, color)
}

// Striped paper above a rail, and painted panels below it, where a puppy does most of its looking.
fn papered_wall(wall: Axes, height: F64, paper: Color) -> List<Face> {
  whole = (0.0, wall.wide)
  paint = paper.lighter(0.55)
  var faces: List<Face> = [on_wall(wall, whole, (0.0, height), paper)]
  for u in strips(wall.wide, tile) {
    faces.push(on_wall(wall, (u.0 + 4.0, u.0 + 8.0), (rail_height, height), paper.lighter(0.22)))
  }

  faces.push(on_wall(wall, whole, (0.0, rail_height), paint))
  for u in strips(wall.wide, 2.0 * tile) {
    faces.push(on_wall(wall, (u.0 + 2.5, u.1 - 2.5), (8.0, rail_height - 4.0), paint.darker(0.14)))
    faces.push(on_wall(wall, (u.0 + 3.1, u.1 - 3.1), (8.3, rail_height - 4.8), paint.darker(0.04)))
  }

  for (z, color) in [
    ((0.0, 5.0), white),
    ((0.0, 0.4), paint.darker(0.45)),
    ((rail_height - 0.6, rail_height), paint.darker(0.2)),
    ((rail_height, rail_height + 2.0), white),
    ((height - 4.0, height), white),
  ] {
    faces.push(on_wall(wall, whole, z, color))
  }

  faces
}

// A doorway as it's seen from one end, where `v` is 0.
pub fn door_axes(door: Doorway, end: Side) -> Axes { Axes(door.area.from_wall(end), door.level) }

fn door_span(door: Doorway, axes: Axes, margin: F64 = 0.0) -> Span {
  half = F64(door.width) / 2.0 + margin
  (axes.wide / 2.0 - half, axes.wide / 2.0 + half)
}

pub fn opening(door: Doorway, end: Side) -> List<Point> {
  axes = door_axes(door, end)
  axes.upright_corners(door_span(door, axes), 0.0, (0.0, F64(door.height)))
}

pub fn doorway_lining(door: Doorway) -> List<Face> {
  axes = door_axes(door, door.direction)
  u = door_span(door, axes)
  height = F64(door.height)
  jamb = [Point {}, axes.forward * tile, axes.forward * tile + up * height, up * height]
  [
    on_floor(axes, u, (0.0, tile), oak.darker(0.12)),
    lit(axes.level_corners(u, (0.0, tile), height), -up, white),
    lit(jamb.map(corner => corner + axes.at(u.0, 0.0, 0.0)), axes.along, white.darker(0.06)),
    lit(jamb.map(corner => corner + axes.at(u.1, 0.0, 0.0)), -axes.along, white.darker(0.06)),
  ]
}

// What's on the wall around one end of a doorway. The cat flap is in a door that stays shut.
pub fn door_surround(door: Doorway, end: Side, decor: Decor) -> List<Face> {
  axes = door_axes(door, end)
  height = F64(door.height)
  var layers = List<(Span, Span, Color)>()
  if door.is_cat_flap() {
    layers.push(((-11.0, 23.0), (0.0, 79.0), white))
    layers.push(((-8.0, 20.0), (0.0, 76.0), decor.accent(2)))
    layers.push(((-4.0, 16.0), (20.0, 36.0), decor.accent(2).darker(0.12)))
    layers.push(((-4.0, 16.0), (42.0, 71.0), rgb(0xd6eef2)))
  }

  trim = if door.is_cat_flap() { 1.2 } else { 3.5 }
  layers.push(
    (door_span(door, axes, margin: trim + 0.4), (0.0, height + trim + 0.4), shadow.faded(0.2))
  )
  layers.push((door_span(door, axes, margin: trim), (0.0, height + trim), white))
  layers.map(((u, z, color)) => lit(axes.upright_corners(u, 0.0, z), -axes.forward, color))
}
