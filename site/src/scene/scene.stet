// A house as it's drawn: one cell for each room and doorway, with openings into its neighbors.
import ../art/figures { cushion_pink }
import ../home/geometry { Area, Side }
import ../home/home { Home }
import ../home/rooms { Doorway, Room, RoomKind }
import ../rules/cushion { cushion_height }
import ../rules/keepsake { Keepsake }
import ../rules/layout { column_of, row_of }
import ../rules/toy { Toy }
import ../rules/treasure { Treasure, treasures }
import ./color { rgb, shadow }
import ./decor { Decor, white }
import ./kit { Kit, circle }
import ./models/daylight { glass_wall }
import ./models/models { model }
import ./shapes { Axes, Face, Point, glowing, middle_of, tile }
import ./shell
import ./things { Order, Thing, sort_out }

// `into` is the index of the cell on the other side.
pub data Opening { corners: List<Point>, into: Int }

// The shell's faces never hide anything that's in the cell, so they're drawn first, in order.
pub data Cell {
  area: Area,
  shell: List<Face>,
  openings: List<Opening> = [],
  things: List<Thing> = [],
  order: Order = :leaf([]),
}

// The rooms come first, in the order of `RoomKind.all`, and then the doorways.
pub data Scene { cells: List<Cell> }

pub fn Scene.new(home: Home) -> Scene {
  decor = Decor(home.number)
  var scene = Scene { cells: home.plan.rooms.map(room => furnished_cell(home, room, decor)) }
  for door in home.plan.doorways {
    scene.cells.push(Cell { area: door.area, shell: shell.doorway_lining(door) })
    scene.join_last_doorway(door, door.from, door.direction.opposite(), decor)
    scene.join_last_doorway(door, door.to, door.direction, decor)
  }

  scene
}

// The same scene, with the cushion on the floor around a point in the middle of a tile.
pub fn Scene.with_cushion(self, middle: Point) -> Scene {
  var scene = self
  edit cell = scene.cells[@cell_at(middle) else panic("the cushion is in the house")]
  cell.things.push(cushion_at(middle))
  cell.order = sort_out(cell.things)
  scene
}

pub fn cushion_at(middle: Point) -> Thing {
  origin = middle - Point { x: tile / 2.0, y: tile / 2.0 }
  axes = Axes { origin, along: Point { x: 1.0 }, forward: Point { y: 1.0 }, wide: tile, deep: tile }
  var kit = Kit { axes }
  kit.cushion(kit.across(), kit.through(), (0, F64(cushion_height)), rgb(cushion_pink))
  for (u, v) in [(4.0, 4.0), (8.0, 4.0), (4.0, 8.0), (8.0, 8.0)] {
    kit.paint_top(circle(u, v, 0.7), white)
  }

  kit.things[0]
}

fn furnished_cell(home: Home, room: Room, decor: Decor) -> Cell {
  var floor = shell.floor(room, decor), shadows = List<Face>(), walls = shell.walls(room, decor)
  var things = List<Thing>()
  for side in room.outside {
    if room.kind != :porch { continue }
    var wall = Kit { axes: Axes(room.area.from_wall(side), room.level) }
    glass_wall(edit wall)
    walls.extend(wall.on_wall)
  }

  for piece in home.pieces {
    if piece.room != room.kind { continue }
    kit = model(piece, room.level, decor)
    floor.extend(kit.on_floor)
    walls.extend(kit.on_wall)
    things.extend(kit.things)
    if piece.kind.shape != :flat { shadows.append(shadow_under(kit.axes)) }
  }

  for treasure in treasures(Keepsake.all, Toy.all) {
    spot = home.playground.hiding_spot(treasure)
    if room.area.has(column_of(spot), row_of(spot)) {
      things.push(treasure_at(middle_of(home.house.layout, spot), treasure))
    }
  }

  Cell { area: room.area, shell: floor + shadows + walls, order: sort_out(things), things }
}

fn treasure_at(point: Point, treasure: Treasure) -> Thing {
  (low, high) = (point - Point { x: 2.5, y: 2.5 }, point + Point { x: 2.5, y: 2.5, z: 5.0 })
  Thing { low, high, faces: [], is_solid: false, treasure }
}

// A few faint layers give the shadow a soft edge.
fn shadow_under(axes: Axes) -> List<Face> {
  [-2.0, -0.5, 1.0, 3.0].map(inset => {
    corners = axes.level_corners((inset, axes.wide - inset), (inset, axes.deep - inset), 0.0)
    glowing(corners, shadow.faded(0.08))
  })
}

fn Scene.join_last_doorway(edit self, door: Doorway, room: RoomKind, end: Side, decor: Decor) {
  doorway = @cells.size - 1
  corners = shell.opening(door, end)
  @cells[doorway].openings.push(Opening { corners, into: Int(room) })
  @cells[Int(room)].openings.push(Opening { corners, into: doorway })
  @cells[Int(room)].shell.append(shell.door_surround(door, end, decor))
}

pub fn Scene.cell_at(self, point: Point) -> Int? {
  column = (point.x / tile).floor().to_int_clamped()
  row = (point.y / tile).floor().to_int_clamped()
  @cells.find_where(cell => cell.area.has(column, row))
}
