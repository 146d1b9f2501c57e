// The kinds of furniture, and the space that each piece leaves for a puppy.
import ../rules/layout { Layer, Space, tile_inches }
import ./dice { Dice }
import ./geometry { Frame }
import ./rooms { Room, RoomKind, stair_count }

// Which tiles of a piece can be stood on. A `flat` piece lies on the floor or hangs on the wall, a
// `backed` one has a back row, and an `armed` one has arms too. A `gap` is a narrow strip of floor.
pub type Shape = flat | topless | topped | backed | armed | gap | stepped

// The width and depth are in tiles.
pub table Kind  | noun: Str           | wide: Int | deep: Int   | shape: Shape {
  basket        | "your basket"       | 2         | 2           | :topped
  dresser       | "the dresser"       | 4         | 2           | :topless
  stairs        | "the stairs"        | 3         | stair_count | :stepped
  shoe_bench    | "the shoe bench"    | 3         | 2           | :topped
  clock         | "the clock"         | 2         | 1           | :topless
  front_door    | "the front door"    | 3         | 2           | :flat
  sofa          | "the sofa"          | 7         | 3           | :armed
  sofa_gap      | "the sofa"          | 7         | 1           | :gap
  coffee_table  | "the coffee table"  | 3         | 2           | :topped
  armchair      | "the armchair"      | 3         | 3           | :armed
  footstool     | "the footstool"     | 1         | 1           | :topped
  fireplace     | "the fireplace"     | 5         | 1           | :topless
  hearth        | "the hearth"        | 5         | 1           | :topped
  bookcase      | "the bookcase"      | 3         | 1           | :topless
  lamp          | "the lamp"          | 1         | 1           | :topless
  plant         | "the plant"         | 1         | 1           | :topless
  rug           | "the rug"           | 7         | 4           | :flat
  window        | "the window"        | 4         | 3           | :flat
  counter       | "the counter"       | 5         | 2           | :topless
  fridge        | "the fridge"        | 2         | 2           | :topless
  fridge_gap    | "the fridge"        | 1         | 2           | :gap
  stove         | "the stove"         | 3         | 2           | :topless
  kitchen_table | "the kitchen table" | 4         | 3           | :topped
  chair         | "the kitchen chair" | 2         | 2           | :backed
  high_chair    | "the high chair"    | 2         | 2           | :topless
  bowl          | "your bowl"         | 1         | 1           | :topless
  seed_tray     | "the seed tray"     | 3         | 2           | :backed
  potting_bench | "the potting bench" | 4         | 2           | :topless
  boots         | "the boots"         | 1         | 1           | :topless
  window_seat   | "the window seat"   | 4         | 2           | :topped
  bed           | "the bed"           | 5         | 7           | :backed
  nightstand    | "the nightstand"    | 2         | 1           | :topless
  wardrobe      | "the wardrobe"      | 3         | 2           | :topless
  wardrobe_gap  | "the wardrobe"      | 1         | 2           | :gap
  drawers       | "the drawers"       | 2         | 2           | :topless
  laundry       | "the laundry"       | 2         | 2           | :topped
  crib          | "the crib"          | 4         | 2           | :topless
  toy_box       | "the toy box"       | 3         | 2           | :topped
  blocks        | "the blocks"        | 1         | 1           | :topless
  teddy         | "the teddy"         | 1         | 1           | :topless
}

// The least and the most inches that each measurement has in any house.
table under_range(kind: Kind) -> (Int, Int) {
  :dresser             => (7, 8)
  :armchair            => (7, 9)
  :shoe_bench or :sofa => (9, 10)
  :bed                 => (11, 13)
  :coffee_table        => (11, 13)
  :potting_bench       => (9, 12)
  :chair               => (15, 16)
  :high_chair          => (13, 16)
  :crib                => (17, 18)
  :kitchen_table       => (25, 25)
  else                 => (0, 0)
}

table top_range(kind: Kind) -> (Int, Int) {
  :basket                  => (2, 2)
  :hearth                  => (4, 5)
  :seed_tray               => (6, 7)
  :footstool or :laundry   => (8, 10)
  :toy_box or :window_seat => (11, 13)
  :shoe_bench or :armchair => (12, 13)
  :sofa or :coffee_table   => (15, 16)
  :chair or :bed           => (18, 19)
  :kitchen_table           => (28, 29)
  else                     => (0, 0)
}

table gap_range(kind: Kind) -> (Int, Int) {
  :fridge_gap   => (6, 8)
  :sofa_gap     => (8, 8)
  :wardrobe_gap => (9, 10)
  else          => (0, 0)
}

// The measurements are whole inches, or 0 where there's no such thing: the headroom `under` the
// piece, the height of its `top`, and the width of a `gap`. For stairs, `top` is that of one stair.
pub data Piece { kind: Kind, room: RoomKind, frame: Frame, under: Int, top: Int, gap: Int }

pub fn measure(edit dice: Dice, kind: Kind, room: RoomKind, frame: Frame) -> Piece {
  under = pick(edit dice, under_range(kind))
  top = pick(edit dice, top_range(kind))
  gap = pick(edit dice, gap_range(kind))
  Piece { kind, room, frame, under, top, gap }
}

fn pick(edit dice: Dice, range: (Int, Int)) -> Int { dice.between(range.0, range.1) }

// A piece with space under it has a leg this many inches in from each corner.
pub const leg_inset = 2

pub const tread_thickness = 2

// The way in to the den under the stairs is under the second stair.
pub fn staircase(frame: Frame, rise: Int) -> Piece {
  Piece { kind: :stairs, room: :hall, frame, under: 2 * rise - tread_thickness, top: rise, gap: 0 }
}

// Whether there's a hollow under a stair, counting from 1 at the bottom. The side with the
// banister, where `u` is 2, is closed above the way in.
pub fn is_hollow_stair(stair: Int, u: Int) -> Bool { stair == 2 or (3 <= stair <= 6 and u < 2) }

// The space in one layer of one of the piece's tiles, or none if it's solid.
pub fn Piece.space(self, room: Room, u: Int, v: Int, layer: Layer) -> Space? {
  floor = Space { level: room.level, ceiling: room.ceiling, width: tile_inches }
  stair = stair_count - v
  match (@kind.shape, layer) {
    (:flat, :low) => floor
    (:gap, :low) => Space { ..floor, width: @gap }
    (:stepped, :low) if is_hollow_stair(stair, u) => Space {
      ..floor,
      ceiling: stair * @top - tread_thickness,
    }
    (:stepped, :low) => none
    (:stepped, :high) => Space { ..floor, level: stair * @top }
    (_, :low) if @under > 0 => Space { ..floor, ceiling: room.level + @under }
    (_, :high) if @is_seat(u, v) => Space { ..floor, level: room.level + @top }
    else => none
  }
}

fn Piece.is_seat(self, u: Int, v: Int) -> Bool {
  match @kind.shape {
    :topped => true
    :backed => v > 0
    :armed => v > 0 and 0 < u < @kind.wide - 1
    else => false
  }
}
