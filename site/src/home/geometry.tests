const room = Area { left: 10, top: 20, right: 18, bottom: 26 }

test "a frame covers its area from any wall, however it's turned" {
  frame = room.from_wall(each(Side.north, Side.east, Side.south, Side.west))
  expect frame.area() == room and frame.mirrored().area() == room
  expect frame.turned_around().area() == room
}

test "a part stands with its back to the wall" {
  frame = room.from_wall(:east)
  expect frame.part(1, 0, 3, 2).area() == Area { left: 16, top: 21, right: 18, bottom: 24 }
  expect frame.mirrored().part(1, 0, 3, 2).area()
    == Area { left: 16, top: 22, right: 18, bottom: 25 }
}
