// The rooms of a house, and the doorways between them.
//
// The hall is in the middle, with the living room on one side and the kitchen on the other. Its
// stairs climb north to three more rooms, so no room is over another and the plan is one sheet.
import ./dice { Dice }
import ./geometry { Area, Side }

pub const stair_count = 8
const room_height = 90
const door_height = 76

const hall = Area { left: 17, top: 12, right: 25, bottom: 27 }

pub table RoomKind | title: Str {
  hall             | "Hall"
  living_room      | "Living room"
  kitchen          | "Kitchen"
  porch            | "Porch"
  landing          | "Landing"
  bedroom          | "Bedroom"
  nursery          | "Nursery"
}

// `outside` has the walls that can have a window.
pub data Room { kind: RoomKind, area: Area, level: Int, ceiling: Int, outside: List<Side> }

// A way through a wall, which is one tile thick. It leads in `direction`, out of the room `from`.
pub data Doorway {
  from: RoomKind,
  to: RoomKind,
  direction: Side,
  area: Area,
  level: Int,
  height: Int = door_height,
  width: Int = 36,
}

pub fn Doorway.is_cat_flap(self) -> Bool { @to == :porch }

// The rooms are in the order of `RoomKind.all`. The stairs run up the hall's `stair_side`.
pub data FloorPlan { rooms: List<Room>, doorways: List<Doorway>, stair_side: Side, stair_rise: Int }

pub fn FloorPlan.room(self, kind: RoomKind) -> read Room { @rooms[Int(kind)] }

pub fn draft(edit dice: Dice) -> FloorPlan {
  living_side = either_side(edit dice)
  bedroom_side = either_side(edit dice)
  stair_side = either_side(edit dice)
  stair_rise = dice.between(6, 7)

  // The doorway at the top is one more stair.
  upstairs = (stair_count + 1) * stair_rise
  rooms = downstairs_rooms(edit dice, living_side, upstairs)
    + upstairs_rooms(edit dice, bedroom_side, upstairs)
  stairs_left = if stair_side == :west { hall.left } else { hall.right - 3 }
  flap_column = rooms[Int(RoomKind.porch)].area.left + dice.between(3, 7)
  doorways: List<Doorway> = [
    side_door(:hall, :living_room, living_side, 21, 0),
    side_door(:hall, :kitchen, living_side.opposite(), 21, 0),
    side_door(:landing, :bedroom, bedroom_side, 6, upstairs),
    side_door(:landing, :nursery, bedroom_side.opposite(), 6, upstairs),
    Doorway {
      from: :hall,
      to: :landing,
      direction: :north,
      area: Area { left: stairs_left, top: 11, right: stairs_left + 3, bottom: 12 },
      level: upstairs,
    },
    Doorway {
      from: :kitchen,
      to: :porch,
      direction: :south,
      area: Area { left: flap_column, top: 25, right: flap_column + 1, bottom: 26 },
      level: 0,
      height: dice.between(11, 12),
      width: 7,
    },
  ]

  FloorPlan { rooms, doorways, stair_side, stair_rise }
}

fn either_side(edit dice: Dice) -> Side {
  if dice.toss() { :west } else { :east }
}

fn downstairs_rooms(edit dice: Dice, living_side: Side, upstairs: Int) -> List<Room> {
  kitchen_side = living_side.opposite()
  living_room = wing(living_side, dice.between(14, 15), 12, dice.between(28, 31))
  kitchen = wing(kitchen_side, dice.between(13, 15), 12, 25)
  porch = wing(kitchen_side, dice.between(11, 13), 26, 31)
  [
    Room { ..room(:hall, hall, 0, []), ceiling: upstairs + room_height },
    room(:living_room, living_room, 0, [living_side, :south]),
    room(:kitchen, kitchen, 0, [kitchen_side]),
    room(:porch, porch, 0, [kitchen_side, :south]),
  ]
}

fn upstairs_rooms(edit dice: Dice, bedroom_side: Side, level: Int) -> List<Room> {
  nursery_side = bedroom_side.opposite()
  bedroom = wing(bedroom_side, dice.between(14, 15), 1, 11)
  nursery = wing(nursery_side, dice.between(11, 13), 1, 11)
  [
    room(:landing, Area { ..hall, top: dice.between(1, 2), bottom: 11 }, level, [:north]),
    room(:bedroom, bedroom, level, [bedroom_side, :north]),
    room(:nursery, nursery, level, [nursery_side, :north]),
  ]
}

fn room(kind: RoomKind, area: Area, level: Int, outside: List<Side>) -> Room {
  Room { kind, area, level, ceiling: level + room_height, outside }
}

// An area just across the wall that runs up one side of the hall and the landing.
fn wing(side: Side, width: Int, top: Int, bottom: Int) -> Area {
  left = if side == :west { hall.left - 1 - width } else { hall.right + 1 }
  Area { left, top, right: left + width, bottom }
}

fn side_door(from: RoomKind, to: RoomKind, direction: Side, top: Int, level: Int) -> Doorway {
  left = if direction == :west { hall.left - 1 } else { hall.right }
  Doorway { from, to, direction, area: Area { left, top, right: left + 1, bottom: top + 3 }, level }
}
