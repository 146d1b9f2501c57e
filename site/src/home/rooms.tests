import ../rules/layout { columns, rows }

test "rooms are on the grid with a wall between them, and doorways join them" (seed: u32) {
  var dice = Dice(seed)
  plan = draft(edit dice)
  expect plan.rooms.map(room => room.kind) == RoomKind.all
  for room in plan.rooms {
    walls = room.area.grown(1)
    expect walls.left >= 0 and walls.top >= 0 and walls.right <= columns and walls.bottom <= rows
    expect plan.rooms.count(other => other.area.overlaps(walls)) == 1
  }

  for door in plan.doorways {
    for (column, row) in door.area.tiles() {
      expect plan.room(door.to).area.has(column + door.direction.dx, row + door.direction.dy)
      expect plan.room(door.from).area.has(column - door.direction.dx, row - door.direction.dy)
    }
  }
}
