// A house as it's drawn: one cell for each room and doorway, with openings into its neighbors.
import ../home/geometry { Area, Side }
import ../home/home { Home }
import ../home/rooms { Doorway, RoomKind }
import ./decor { Decor }
import ./shapes { Face, Point, tile }
import ./shell

// `into` is the index of the cell on the other side.
pub data Opening { corners: List<Point>, into: Int }

// The shell's faces never hide anything that's in the cell, so they're drawn first, in order.
pub data Cell { area: Area, shell: List<Face>, openings: List<Opening> = [] }

// The rooms come first, in the order of `RoomKind.all`, and then the doorways.
pub data Scene { cells: List<Cell> }

pub fn Scene.new(home: Home) -> Scene {
  decor = Decor(home.number)
  var scene = Scene {
    cells: home.plan.rooms.map(room => Cell {
      area: room.area,
      shell: shell.floor(room, decor) + shell.walls(room, decor),
    }),
  }

  for door in home.plan.doorways {
    scene.cells.push(Cell { area: door.area, shell: shell.doorway_lining(door) })
    scene.join_last_doorway(door, door.from, door.direction.opposite(), decor)
    scene.join_last_doorway(door, door.to, door.direction, decor)
  }

  scene
}

fn Scene.join_last_doorway(edit self, door: Doorway, room: RoomKind, end: Side, decor: Decor) {
  doorway = @cells.size - 1
  corners = shell.opening(door, end)
  @cells[doorway].openings.push(Opening { corners, into: Int(room) })
  @cells[Int(room)].openings.push(Opening { corners, into: doorway })
  @cells[Int(room)].shell.append(shell.door_surround(door, end, decor))
}

pub fn Scene.cell_at(self, point: Point) -> Int? {
  column = (point.x / tile).floor().to_int_clamped()
  row = (point.y / tile).floor().to_int_clamped()
  @cells.find_where(cell => cell.area.has(column, row))
}
