// The furniture in the living room.
import ../color { Color, rgb }
import ../decor { brass, brights, grain, iron, oak, walnut, white }
import ../kit { Kit, circle, rectangle }
import ../shapes { strips, tile }
import ./fittings { picture, slats }

// A sofa or an armchair. The arms and the back take up a tile each.
pub fn seating(edit kit: Kit, cloth: Color) {
  (wide, deep) = (kit.axes.wide, kit.axes.deep)
  base = kit.under + 1.5
  kit.legs(walnut)
  kit.slab((kit.under, base), cloth.darker(0.2))
  slats(edit kit, oak)
  kit.cushion((0, wide), (0, 6), (base, 33), cloth, round: 2.0)
  for u in [(0.0, 10.0), (wide - 10.0, wide)] {
    kit.cushion(u, (6, deep), (base, kit.top + 9.0), cloth, round: 2.5)
  }

  for seat in strips(wide - 20.0, 32.0) {
    u = (seat.0 + 10.0, seat.1 + 10.0)
    kit.cushion(
      u,
      (6, deep),
      (base, kit.top),
      cloth.lighter(0.2),
      round: min(1.5, (kit.top - base) / 3.0),
    )
    kit.cushion(u, (6, 12), (kit.top, 36), cloth.lighter(0.12), round: 2.2)
    kit.paint_front(circle((u.0 + u.1) / 2.0, 27.0, 0.8), cloth.darker(0.25))
  }
}

// A radiator on the wall and a board on the sofa's back leave just the gap between them.
pub fn sofa_gap(edit kit: Kit, color: Color) {
  side = (tile - kit.gap) / 2.0
  for rib in strips(kit.axes.wide, 4.0) {
    kit.block((rib.0 + 0.4, rib.1 - 0.4), (0, side), (1, 26), white.darker(0.2))
    kit.paint_front(rectangle((rib.0 + 1.0, rib.1 - 1.0), (1.5, 25.5)), white)
  }

  kit.block(kit.across(), (tile - side, tile), (10, 30), walnut)
  picture(edit kit, (14, 46), (46, 70), color)
  picture(edit kit, (52, 70), (50, 66), brights[2])
}

pub fn coffee_table(edit kit: Kit) {
  kit.legs(walnut)
  kit.block(kit.across(margin: 0.5), kit.through(margin: 0.5), (kit.under, kit.top - 1.0), walnut)
  slats(edit kit, oak)
  kit.slab((kit.top - 1.0, kit.top), walnut.lighter(0.15))
  kit.paint_top(rectangle((2, 11), (9, 21)), brights[3])
  kit.paint_top(rectangle((3, 10), (11, 14)), white)
  kit.paint_top(circle(18.0, 6.0, 4.5), white)
}

pub fn footstool(edit kit: Kit, cloth: Color) {
  kit.cushion(kit.across(), kit.through(), (0, kit.top), cloth, round: 2.0)
  kit.paint_top(circle(6.0, 6.0, 0.8), cloth.darker(0.25))
}

const brick = rgb(0xc26b4e)

pub fn fireplace(edit kit: Kit) {
  kit.slab((0, 46), brick.lighter(0.5))
  for row, z in strips(46.0, 4.6) {
    for column, u in strips(60.0, 10.0, first: if row % 2 == 0 { 10.0 } else { 5.0 }) {
      kit.paint_front(
        rectangle((u.0 + 0.25, u.1 - 0.25), (z.0 + 0.25, z.1 - 0.25)),
        brick.darker(grain(row, column) * 0.2),
      )
    }
  }

  kit.paint_front([(14, 4), (46, 4), (46, 26), (40, 32), (20, 32), (14, 26)], rgb(0x3b2226))
  for (size, color) in [(1.0, rgb(0xe8592c)), (0.7, rgb(0xf89b35)), (0.4, rgb(0xffe07a))] {
    flame = [(-10, 0), (-11, 7), (-7, 14), (-5, 9), (0, 21), (4, 11), (7, 16), (11, 7), (10, 0)]
    kit.paint_front(flame.map(((u, z)) => (30.0 + F64(u) * size, 7.0 + F64(z) * size)), color)
  }

  kit.paint_front(rectangle((18, 42), (5, 8)), walnut.darker(0.3))
  kit.slab((46, 49), white)
  for u in [8.0, 52.0] { kit.turned(u, 8.0, [(49, 2), (51, 0.7), (59, 0.7)], brass) }
  picture(edit kit, (16, 44), (55, 77), brights[5])
}

pub fn hearth(edit kit: Kit) {
  kit.cushion(kit.across(), kit.through(), (0, kit.top), rgb(0xb9aca4), round: 0.5)
}

pub fn bookcase(edit kit: Kit, wood: Color) {
  for u in [(0.0, 1.5), (34.5, 36.0)] { kit.block(u, (0, 12), (0, 58), wood) }
  kit.block((1.5, 34.5), (0, 1), (0, 58), wood.darker(0.35))
  for shelf in 0..4 {
    z = 3.0 + F64(shelf) * 13.5
    kit.block((1.5, 34.5), (1, 12), (z - if shelf == 0 { 3.0 } else { 1.2 }, z), wood)
    for i, u in strips(21.0 + 11.0 * grain(shelf, 7), 3.0) {
      height = 7.5 + 4.0 * grain(shelf, i)
      kit.block(
        (u.0 + 1.6, u.1 + 1.5),
        (1, 10),
        (z, z + height),
        brights[(i * 5 + shelf * 2) % brights.size],
      )
      kit.paint_front(
        rectangle((u.0 + 1.6, u.1 + 1.5), (z + height - 2.5, z + height - 1.8)),
        white,
      )
    }
  }

  kit.slab((58, 59.5), wood)
}

pub fn lamp(edit kit: Kit) {
  kit.turned(6.0, 6.0, [(0, 5.5), (1, 5.5), (2.5, 1)], iron)
  kit.turned(6.0, 6.0, [(2.5, 0.6), (50, 0.6)], brass)
  kit.turned(6.0, 6.0, [(50, 6), (62, 4)], rgb(0xffedb8))
}

pub fn rug(edit kit: Kit, color: Color) {
  for (margin, shade) in [(0.0, white), (1.5, color), (5.0, white), (6.0, color.lighter(0.3))] {
    kit.paint_floor(rectangle(kit.across(margin: margin), kit.through(margin: margin)), shade)
  }

  for u in [18.0, 42.0, 66.0] {
    for (size, shade) in [(11.0, color.darker(0.15)), (7.0, white), (3.5, brass)] {
      kit.paint_floor(
        [(u - size, 24), (u, 24.0 - size * 1.4), (u + size, 24), (u, 24.0 + size * 1.4)],
        shade,
      )
    }
  }
}
