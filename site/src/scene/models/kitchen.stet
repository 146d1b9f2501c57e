// The furniture in the kitchen and the porch.
import ../color { Color, rgb }
import ../decor { brass, brights, iron, oak, terracotta, walnut, white }
import ../kit { Kit, circle, rectangle }
import ../shapes { strips }
import ./daylight { glazing, leaves }
import ./fittings { cabinet, panel, slats }

const steel = rgb(0xc9ced2)

pub fn counter(edit kit: Kit, paint: Color) {
  kit.block(kit.across(), (0, 22), (0, 3.5), paint.darker(0.5))
  cabinet(edit kit, (3.5, 34), paint)
  for u in strips(60.0, 20.0) {
    panel(edit kit, (u.0 + 1.0, u.1 - 1.0), (5, 25), paint, knobs: [u.1 - 4.0])
    panel(edit kit, (u.0 + 1.0, u.1 - 1.0), (26, 33), paint, knobs: [u.0 + 10.0])
  }

  kit.slab((34, 36), oak)
  kit.turned(50.0, 16.0, [(36, 3.5), (43, 3.5), (45, 1)], white)
  glazing(edit kit, (10, 50), (42, 76))
}

pub fn fridge(edit kit: Kit) {
  kit.cushion(kit.across(), kit.through(), (0, 62), rgb(0xd5ebe2), round: 1.2)
  kit.paint_front(rectangle((1.2, 22.8), (41, 41.6)), iron)
  kit.paint_front(rectangle((3, 4.2), (26, 38)), steel.darker(0.2))
  kit.paint_front(rectangle((3, 21), (1.5, 3.5)), iron)

  // The baby's drawing of the puppy.
  kit.paint_front([(8, 15), (19, 16), (18, 29), (7, 28)], white)
  kit.paint_front(circle(13.0, 21.0, 3.0), oak)
  for u in [10.0, 16.0] { kit.paint_front(circle(u, 22.0, 1.5), walnut) }
  kit.paint_front(circle(13.0, 20.0, 0.6), iron)
  kit.paint_front(circle(12.5, 28.3, 0.9), brights[0])
}

pub fn stove(edit kit: Kit, enamel: Color) {
  cabinet(edit kit, (0, 34), enamel)
  kit.paint_front(rectangle((0, 36), (0, 3)), iron)
  panel(edit kit, (3, 33), (5, 26), enamel)
  kit.paint_front(rectangle((7, 29), (9, 20)), iron)
  kit.paint_front(rectangle((8, 28), (10, 19)), rgb(0xf29b45))
  kit.paint_front([(12, 11), (24, 11), (25, 13), (21, 15.5), (15, 15.5), (11, 13)], walnut)
  kit.paint_front(rectangle((6, 30), (22.5, 23.5)), steel)
  for u in [7.0, 14.0, 22.0, 29.0] { kit.paint_front(circle(u, 30.0, 1.4), white) }
  kit.slab((34, 36), iron)
  kit.turned(12.0, 16.0, [(36, 5), (43, 5.5), (44.5, 1)], steel)
}

pub fn kitchen_table(edit kit: Kit, cloth: Color) {
  kit.legs(oak)
  kit.slab((kit.under, kit.top - 1.5), oak)
  slats(edit kit, oak)
  kit.slab((kit.top - 1.5, kit.top), white)
  for u in strips(48.0, 6.0) {
    kit.paint_top(rectangle((u.0, u.0 + 3.0), kit.through()), cloth.faded(0.4))
  }

  for v in strips(36.0, 6.0) {
    kit.paint_top(rectangle(kit.across(), (v.0, v.0 + 3.0)), cloth.faded(0.4))
  }

  kit.paint_top(circle(30.0, 18.0, 6.0, sides: 20), white)
}

pub fn chair(edit kit: Kit, paint: Color) {
  kit.legs(paint)
  kit.slab((kit.under, kit.top), paint)
  kit.paint_top(rectangle((3, 21), (6, 22)), white)
  for u in [2.0, 8.5, 15.5, 22.0] { kit.turned(u, 2.0, [(kit.top, 0.9), (36, 0.7)], paint) }
  kit.cushion((0, 24), (0.5, 3.5), (36, 41), paint, round: 0.8)
}

// The shelf at the bottom is what a puppy has to duck under.
pub fn high_chair(edit kit: Kit, cloth: Color) {
  kit.legs(white)
  kit.slab((kit.under, kit.under + 1.0), white)
  for u in [2.0, 22.0] {
    for v in [2.0, 22.0] { kit.turned(u, v, [(kit.under + 1.0, 1.1), (25, 1.1)], white) }
  }

  kit.cushion(kit.across(), kit.through(), (25, 28), cloth, round: 1.0)
  kit.cushion((0, 24), (0, 4), (28, 44), cloth)
  for u in [(0.0, 2.0), (22.0, 24.0)] { kit.block(u, (4, 24), (28, 33), white) }
  kit.block((0, 24), (15, 24), (33, 34.5), oak)
}

pub fn bowl(edit kit: Kit) {
  kit.turned(6.0, 6.0, [(0, 5.5), (3, 4.3)], brights[0])
  kit.paint_top(circle(6.0, 6.0, 3.6), rgb(0xa8dcf0))
}

pub fn seed_tray(edit kit: Kit) {
  kit.slab((0, kit.top), oak.darker(0.1))
  kit.paint_front(rectangle((0, 36), (3, 3.4)), walnut)
  kit.paint_top(rectangle((1.5, 34.5), (1.5, 11)), walnut.darker(0.45))
  kit.paint_top(rectangle((1.5, 34.5), (12.5, 22.5)), rgb(0xe9a25b))
  for u in [4.0, 11.0, 18.0, 25.0, 32.0] { leaves(edit kit, u, 6.0, kit.top, 2.5, 6.0, count: 4) }
}

pub fn potting_bench(edit kit: Kit, paint: Color) {
  kit.legs(paint)
  kit.slab((kit.under, kit.under + 1.5), paint)
  slats(edit kit, oak)
  for u in [2.0, 46.0] {
    for v in [2.0, 22.0] { kit.turned(u, v, [(kit.under + 1.5, 1.1), (30, 1.1)], paint) }
  }

  kit.slab((30, 32), oak)
  for u in [12.0, 24.0, 36.0] {
    kit.turned(u, 17.0, [(kit.under + 1.5, 2.8), (kit.under + 8.0, 4)], terracotta)
    kit.turned(u, 17.0, [(32, 2.5), (37, 3.5)], terracotta)
    leaves(edit kit, u, 17.0, 37.0, 5.0, 12.0, count: 6)
  }
}

pub fn boots(edit kit: Kit) {
  for u in [3.0, 9.0] {
    kit.cushion((u - 2.4, u + 2.4), (0.5, 12), (0, 4), brass, round: 1.2)
    kit.turned(u, 3.5, [(4, 2.3), (15, 2.8)], brass)
  }
}
