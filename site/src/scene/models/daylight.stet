// Windows, the sun that comes through them, and what grows in it.
import math { tau }
import ../color { Color, rgb }
import ../decor { brass, grain, terracotta, white }
import ../kit { Kit, circle, rectangle }
import ../shapes { Face, Span, glowing, strips }
import ../things { Thing, bounds }

const sunshine = rgb(0xfff0b0)
const leaf = rgb(0x5c9c55)

// Glass in a frame, with the garden behind it.
pub fn glazing(edit kit: Kit, u: Span, z: Span) {
  (left, right, bottom, top) = (u.0 + 2.0, u.1 - 2.0, z.0 + 2.0, z.1 - 2.0)
  (wide, tall) = (right - left, top - bottom)
  kit.paint_wall(rectangle(u, z), white)
  kit.paint_wall(rectangle((left, right), (bottom, top)), rgb(0xa8dcf0))
  kit.paint_wall(rectangle((left, right), (bottom, bottom + tall * 0.45)), rgb(0xcdecf3))
  size = min(wide, tall)
  for (across, upward, radius, color) in [
    (0.25, 0.74, 0.08, rgb(0xffffff)),
    (0.36, 0.77, 0.11, rgb(0xffffff)),
    (0.47, 0.74, 0.07, rgb(0xffffff)),
    (0.76, 0.26, 0.2, leaf.lighter(0.15)),
    (0.56, 0.18, 0.16, leaf.lighter(0.35)),
  ] {
    kit.paint_wall(circle(left + wide * across, bottom + tall * upward, size * radius), color)
  }

  kit.paint_wall(rectangle((left, right), (bottom, bottom + tall * 0.14)), leaf.lighter(0.45))
  (middle_u, middle_z) = (left + wide / 2.0, bottom + tall / 2.0)
  kit.paint_wall(rectangle((middle_u - 0.6, middle_u + 0.6), z), white)
  kit.paint_wall(rectangle(u, (middle_z - 0.6, middle_z + 0.6)), white)
}

// The porch has windows all along its outside walls. `wall` covers the room, from one of those.
pub fn glass_wall(edit wall: Kit) {
  for u in strips(wall.axes.wide, wall.axes.wide / (wall.axes.wide / 36.0).round() + 0.001) {
    glazing(edit wall, u, (14, 82))
  }
}

pub fn window(edit kit: Kit, cloth: Color) {
  glazing(edit kit, (4, 44), (20, 74))
  kit.block((7, 41), (0, 2), (19, 20.5), white)
  kit.block((0, 48), (0, 2), (77, 78), brass)
  for start in [0.0, 41.0] {
    kit.block((start, start + 7.0), (0, 2), (20, 77), cloth)
    for fold in [1.5, 4.5] {
      kit.paint_front(rectangle((start + fold, start + fold + 1.2), (20, 77)), cloth.darker(0.14))
    }
  }

  for u in [(10.0, 25.0), (27.0, 42.0)] {
    for v in [(12.0, 23.0), (24.5, 36.0)] { kit.paint_floor(rectangle(u, v), sunshine.faded(0.6)) }
  }

  sun_shaft(edit kit)
}

fn sun_shaft(edit kit: Kit) {
  at = kit.axes
  faces = [10.0, 18.0, 27.0, 35.0, 42.0].map(u => {
    sheet(kit, [(u, 2, 22), (u, 2, 72), (u, 36, 0), (u, 12, 0)], sunshine.faded(0.09))
  }) + [sheet(kit, [(10, 2, 72), (42, 2, 72), (42, 36, 0), (10, 36, 0)], sunshine.faded(0.16))]

  // It's sorted as if it stopped short of the floor, which leaves room for something to lie in it.
  (low, high) = bounds([at.at(10.0, 2.0, 6.0), at.at(42.0, 36.0, 72.0)])
  kit.things.push(Thing { low, high, faces, is_solid: false })
}

fn sheet(kit: Kit, corners: [(F64, F64, F64)], color: Color) -> Face {
  glowing(corners.map(((u, v, z)) => kit.axes.at(u, v, z)), color)
}

pub fn plant(edit kit: Kit) {
  kit.turned(6.0, 6.0, [(0, 3.8), (9, 5.2)], terracotta)
  kit.turned(6.0, 6.0, [(9, 5.8), (11, 5.8)], terracotta.lighter(0.12))
  leaves(edit kit, 6.0, 6.0, 11.0, 6.0, 26.0)
}

pub fn leaves(edit kit: Kit, u: F64, v: F64, z: F64, reach: F64, height: F64, count: Size = 11) {
  faces = List.filled_by(count, i => {
    angle = tau * F64(i) * 0.382
    (out_u, out_v) = (angle.cos() * reach, angle.sin() * reach)
    tall = height * (1.0 - 0.55 * F64(i) / F64(count))
    outline = [(0.0, 0.0, 0.0), (0.45, 0.4, 0.55), (1.0, 0.0, 1.0), (0.55, -0.4, 0.6)]
    corners = outline.map(
      ((out, side, rise)) => (
        u + out_u * out - out_v * side,
        v + out_v * out + out_u * side,
        z + tall * rise,
      )
    )
    sheet(kit, corners, leaf.darker(0.3).mixed(leaf.lighter(0.25), grain(i, 3)))
  })

  kit.things.push(Thing(faces))
}
