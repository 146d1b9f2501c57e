// The furniture on the landing, and in the bedroom and the nursery.
import ../color { Color, rgb }
import ../decor { brights, iron, oak, walnut, white }
import ../kit { Kit, circle, rectangle }
import ../shapes { strips }
import ./daylight { glazing }
import ./fittings { cabinet, panel, picture, slats, table_lamp }

pub fn window_seat(edit kit: Kit, cloth: Color) {
  kit.slab((0, kit.top - 3.0), white)
  for u in [(2.0, 23.0), (25.0, 46.0)] {
    panel(edit kit, u, (1.5, kit.top - 4.0), white, knobs: [u.0 + 10.5])
  }

  kit.cushion(kit.across(), kit.through(), (kit.top - 3.0, kit.top), cloth, round: 1.0)
  glazing(edit kit, (2, 46), (16, 74))
}

pub fn bed(edit kit: Kit, quilt: Color) {
  base = kit.under + 2.0
  kit.legs(walnut)
  kit.slab((kit.under, base), walnut)
  slats(edit kit, oak)
  kit.cushion((0, 60), (0, 3), (base, 46), walnut, round: 1.0)
  kit.cushion((0, 60), (3, 22), (base, kit.top), white, round: 1.2)
  for u in [(3.0, 29.0), (31.0, 57.0)] {
    kit.cushion(u, (3, 12), (kit.top, kit.top + 13.0), white, round: 3.0)
  }

  kit.cushion((0, 60), (22, 84), (base, kit.top), quilt, round: 1.2)
  for row, v in strips(58.0, 11.6) {
    for column, u in strips(56.0, 11.2) {
      patch = if (row + column) % 2 == 0 {
        quilt.lighter(0.55)
      } else {
        brights[(row + column * 2) % brights.size].lighter(0.25)
      }

      kit.paint_top(rectangle((u.0 + 2.4, u.1 + 1.6), (v.0 + 24.4, v.1 + 23.6)), patch)
    }
  }

  picture(edit kit, (16, 44), (54, 74), quilt)
}

pub fn nightstand(edit kit: Kit, color: Color) {
  kit.block((2, 22), (0, 12), (0, 24), oak)
  for z in [(2.0, 12.0), (13.0, 22.5)] { panel(edit kit, (3.5, 20.5), z, oak, knobs: [12.0]) }
  table_lamp(edit kit, 12.0, 6.0, 24.0, color)
}

pub fn wardrobe(edit kit: Kit) {
  cabinet(edit kit, (0, 72), walnut)
  panel(edit kit, (2, 34), (3, 13), walnut, knobs: [10.0, 26.0])
  panel(edit kit, (2, 17.8), (15, 69), walnut, knobs: [15.5])
  panel(edit kit, (18.2, 34), (15, 69), walnut, knobs: [20.5])
}

pub fn drawers(edit kit: Kit) {
  cabinet(edit kit, (0, 36), walnut)
  for z in strips(32.0, 8.0) {
    panel(edit kit, (2, 22), (z.0 + 3.0, z.1 + 2.0), walnut, knobs: [12.0])
  }

  kit.turned(12.0, 16.0, [(36, 2), (40, 3.2), (46, 1.4)], brights[3])
}

// Folded towels, in a pile.
pub fn laundry(edit kit: Kit) {
  for i, z in strips(kit.top, kit.top / 4.0 + 0.001) {
    margin = F64(i % 2) * 0.8
    kit.cushion(
      kit.across(margin: margin),
      kit.through(margin: margin),
      z,
      brights[i + 1].lighter(0.4),
      round: 0.8,
    )
  }
}

pub fn crib(edit kit: Kit, cloth: Color) {
  base = kit.under + 1.5
  kit.legs(white)
  kit.slab((kit.under, base), white)
  slats(edit kit, oak)
  kit.cushion((2, 46), (2, 22), (base, base + 4.0), cloth.lighter(0.4))
  for v in [(0.0, 2.0), (22.0, 24.0)] {
    for u in strips(44.0, 5.5) {
      kit.block((u.0 + 4.2, u.0 + 5.3), (v.0 + 0.5, v.1 - 0.5), (base, 40), white)
    }

    kit.block((2, 46), v, (40, 42), white)
  }

  for u in [(0.0, 2.0), (46.0, 48.0)] { kit.block(u, (0, 24), (base, 44), white) }
  for i, u in strips(48.0, 8.0) {
    z = 62.0 + (F64(i) - 2.5) * (F64(i) - 2.5)
    kit.paint_wall([(u.0 + 0.5, z), (u.1 - 0.5, z), (u.0 + 4.0, z - 8.0)], brights[i])
  }
}

pub fn toy_box(edit kit: Kit, paint: Color) {
  kit.block(kit.across(margin: 0.5), kit.through(margin: 0.5), (0, kit.top - 1.5), paint)
  for i, u in [9.0, 18.0, 27.0] {
    kit.paint_front(circle(u, 5.0, 3.0), white)
    kit.paint_front(circle(u, 5.0, 2.2, sides: i + 3), brights[i])
  }

  kit.slab((kit.top - 1.5, kit.top), oak)
}

pub fn blocks(edit kit: Kit) {
  for i, (u, v, z) in [(0.5, 1.0, 0.0), (6.0, 2.0, 0.0), (3.0, 1.5, 4.5), (4.0, 7.3, 0.0)] {
    kit.block((u, u + 4.5), (v, v + 4.5), (z, z + 4.5), brights[i])
    kit.paint_front(circle(u + 2.25, z + 2.25, 1.5, sides: i + 3), white)
  }
}

pub fn teddy(edit kit: Kit) {
  fur = rgb(0xc98f56)
  kit.ball(6.0, 4.2, 0.0, 4.0, fur)
  kit.ball(6.0, 4.2, 8.0, 3.2, fur)
  kit.paint_front(circle(6.0, 10.3, 1.3), white)
  for (u, z) in [(4.7, 12.0), (7.3, 12.0), (6.0, 10.8)] { kit.paint_front(circle(u, z, 0.4), iron) }
  for u in [3.8, 8.2] {
    kit.ball(u, 4.2, 14.4, 1.1, fur.darker(0.15))
    kit.ball(u, 10.0, 0.0, 1.8, fur.darker(0.1))
  }
}
