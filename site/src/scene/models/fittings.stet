// Details that several pieces of furniture share.
import ../color { Color, rgb, shadow }
import ../decor { brass, walnut, white }
import ../kit { Kit, circle, rectangle }
import ../shapes { Span, strips, tile }

// A drawer or a door on the front of the last part, with a knob at each of `knobs`.
pub fn panel(edit kit: Kit, u: Span, z: Span, color: Color, knobs: [F64] = []) {
  kit.paint_front(rectangle(u, z), color.darker(0.3))
  kit.paint_front(rectangle((u.0 + 0.4, u.1 - 0.4), (z.0 + 0.6, z.1 - 0.3)), color.lighter(0.1))
  for knob in knobs {
    middle = (z.0 + z.1) / 2.0
    kit.paint_front(circle(knob, middle - 0.35, 1.0), shadow.faded(0.3))
    kit.paint_front(circle(knob, middle, 0.9), brass)
  }
}

// The body of a cupboard, with a sunken panel at each end.
pub fn cabinet(edit kit: Kit, z: Span, color: Color) {
  kit.slab(z, color)
  kit.paint_ends(rectangle(kit.through(margin: 3.0), (z.0 + 3.0, z.1 - 3.0)), color.darker(0.22))
  kit.paint_ends(rectangle(kit.through(margin: 3.5), (z.0 + 3.3, z.1 - 3.8)), color.darker(0.06))
}

// Slats across the underside of the last part.
pub fn slats(edit kit: Kit, color: Color) {
  kit.paint_underside(
    rectangle(kit.across(margin: 2.0), kit.through(margin: 2.0)),
    color.darker(0.45),
  )
  for u in strips(kit.axes.wide - 4.0, 8.0, first: 6.0) {
    kit.paint_underside(rectangle((u.1 - 2.0, u.1 + 1.0), kit.through(margin: 2.0)), color)
  }
}

// A framed landscape on the wall.
pub fn picture(edit kit: Kit, u: Span, z: Span, color: Color) {
  (left, right, bottom, top) = (u.0 + 3.0, u.1 - 3.0, z.0 + 3.0, z.1 - 3.0)
  (wide, tall) = (right - left, top - bottom)
  kit.paint_wall(rectangle(u, z), walnut)
  kit.paint_wall(rectangle((u.0 + 1.2, u.1 - 1.2), (z.0 + 1.2, z.1 - 1.2)), white)
  kit.paint_wall(rectangle((left, right), (bottom, top)), color.lighter(0.65))
  kit.paint_wall(circle(left + wide * 0.72, bottom + tall * 0.7, tall * 0.14), rgb(0xf6c453))
  kit.paint_wall(
    [(left, bottom), (left + wide * 0.3, bottom + tall * 0.7), (left + wide * 0.7, bottom)],
    color,
  )
  kit.paint_wall(
    [(left + wide * 0.35, bottom), (left + wide * 0.7, bottom + tall * 0.42), (right, bottom)],
    color.darker(0.25),
  )
}

pub fn table_lamp(edit kit: Kit, u: F64, v: F64, z: F64, color: Color) {
  kit.turned(u, v, [(z, 2.0), (z + 4.0, 3.4), (z + 9.0, 1.0)], color)
  kit.turned(u, v, [(z + 9.0, 5.5), (z + 17.0, 3.4)], rgb(0xffedb8))
}

// A board on each side leaves just the gap between them.
pub fn gap(edit kit: Kit, color: Color) {
  side = (tile - kit.gap) / 2.0
  for u in [(0.0, side), (tile - side, tile)] { kit.block(u, kit.through(), (0, 34), color) }
}
