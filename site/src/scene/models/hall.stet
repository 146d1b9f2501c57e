// The furniture in the hall.
import ../../home/furniture { is_hollow_stair, tread_thickness }
import ../../home/rooms { stair_count }
import ../../rules/age { Age }
import ../../rules/cushion { cushion_height }
import ../color { Color, rgb }
import ../decor { brass, iron, oak, walnut, white }
import ../kit { Kit, circle, rectangle }
import ../shapes { tile }
import ../things { Thing }
import ./fittings { cabinet, panel, picture, slats, table_lamp }

pub fn basket(edit kit: Kit, color: Color) {
  wicker = rgb(0xd9ac68)
  kit.cushion((0, 24), (0, 2), (0, 8), wicker, round: 0.8)
  kit.cushion((0, 1.5), (2, 20), (0, 4), wicker, round: 0.6)
  kit.cushion((22.5, 24), (2, 20), (0, 4), wicker, round: 0.6)
  kit.cushion((1.5, 22.5), (2, 24), (0, kit.top), color.lighter(0.25), round: 0.8)
  for u in [5.0, 12.0, 19.0] {
    for v in [6.0, 13.0, 20.0] { kit.paint_top(circle(u, v, 1.0), white) }
  }
}

pub fn dresser(edit kit: Kit, color: Color) {
  kit.legs(walnut)
  cabinet(edit kit, (kit.under, 34), color)
  slats(edit kit, oak)
  height = (33.0 - kit.under - 1.0) / 3.0
  for i in 0..3 {
    bottom = kit.under + 1.5 + F64(i) * height
    panel(edit kit, (2, 46), (bottom, bottom + height - 1.0), color, knobs: [13.0, 35.0])
  }

  kit.slab((34, 35.5), walnut)
  table_lamp(edit kit, 10.0, 14.0, 35.5, white)
  picture(edit kit, (18, 46), (46, 68), color)
}

pub fn stairs(edit kit: Kit, runner: Color) {
  paint = white.darker(0.07)
  for stair in 1..=stair_count {
    back = F64(stair_count - stair) * tile
    top = F64(stair) * kit.top
    beneath = top - F64(tread_thickness)

    // The hollow part of a stair has only a riser, and the rest is solid down to the floor.
    hollow = F64([0, 1, 2].count(u => is_hollow_stair(stair, u))) * tile
    riser = (beneath - kit.top + F64(tread_thickness), beneath)
    if hollow > 0.0 {
      kit.block((0, hollow), (back + 11.0, back + tile), (beneath - kit.top, beneath), paint)
      kit.paint_front(rectangle((6, min(hollow, 30.0)), riser), runner.darker(0.1))
    }

    if hollow < 36.0 {
      kit.block((hollow, 36), (back, back + tile), (0, beneath), paint)
      if stair > 1 {
        kit.paint_front(rectangle((hollow, 36), (0, beneath - kit.top)), paint.darker(0.6))
      }

      kit.paint_front(rectangle((max(hollow - 0.3, 6.0), 30), riser), runner.darker(0.1))
    }

    kit.block((0, 36), (back, back + tile), (beneath, top), walnut.lighter(0.12))
    kit.paint_top(rectangle((6, 30), (back, back + tile)), runner)
    kit.paint_front(rectangle((6, 30), (beneath, top)), runner.lighter(0.12))
    if top > highest_jump {
      banister(edit kit, back, top, is_lowest: top - kit.top <= highest_jump)
    }
  }
}

// The rules know nothing of the banister, so it starts above any stair that can be jumped onto from
// the side. That's by the grown puppy, from its cushion.
const highest_jump = F64(cushion_height + Age.fourteen.jump)

// One stair's length of it. The lowest has the newel in place of its front post.
fn banister(edit kit: Kit, back: F64, tread: F64, is_lowest: Bool = false) {
  if is_lowest {
    newel(edit kit, back + 7.5, tread)
    post_and_rail(edit kit, back, back + 3.0, tread)
  } else {
    for v in [back + 3.0, back + 9.0] { post_and_rail(edit kit, back, v, tread) }
  }
}

fn newel(edit kit: Kit, v: F64, tread: F64) {
  kit.turned(34.5, v, [(tread, 1.5), (tread + 33.0, 1.3)], white)
  kit.ball(34.5, v, tread + 33.0, 1.5, walnut)
}

// A post at `v` on the stair whose back is at `back`, and the 6 inches of rail that it holds up.
fn post_and_rail(edit kit: Kit, back: F64, v: F64, tread: F64) {
  slope = kit.top / tile

  // The heights of the rail's underside over the middle of the post, at its edges, and at the ends.
  height = tread + 25.0 + (back + 9.0 - v) * slope
  tip = (height + 0.5 * slope, height - 0.5 * slope)
  ends = (height + 3.0 * slope, height - 3.0 * slope)
  post = kit.sloping_faces((34, 35), (v - 0.5, v + 0.5), (tread, tread), tip, white)
  rail =
    kit.sloping_faces((33.6, 35.4), (v - 3.0, v + 3.0), ends, (ends.0 + 2.5, ends.1 + 2.5), walnut)

  // No level plane parts a post from its piece of the rail, so they're one thing. The post can
  // hide the rail's underside, and the rest of the rail can hide the post.
  kit.things.push(Thing(rail[..1] + post + rail[1..]))
}

pub fn shoe_bench(edit kit: Kit, color: Color) {
  kit.legs(walnut)
  kit.slab((kit.under, kit.under + 1.0), oak)
  slats(edit kit, oak)
  kit.cushion(kit.across(), kit.through(), (kit.under + 1.0, kit.top), color, round: 0.45)
  kit.paint_wall(rectangle((2, 34), (58, 62)), walnut)
  for (u, coat, hem) in [(10.0, rgb(0xeeb546), 28.0), (26.0, rgb(0x5583b8), 36.0)] {
    kit.paint_wall([(u, 60), (u + 5.0, 55), (u + 7.0, hem), (u - 7.0, hem), (u - 5.0, 55)], coat)
    kit.paint_wall(rectangle((u - 0.3, u + 0.3), (hem, 56)), coat.darker(0.3))
    kit.paint_wall(circle(u, 60.0, 0.9), brass)
  }
}

pub fn clock(edit kit: Kit) {
  kit.block((2, 22), (0, 12), (0, 14), walnut)
  panel(edit kit, (4, 20), (3, 12), walnut)
  kit.block((4.5, 19.5), (0, 10), (14, 56), walnut)
  kit.paint_front(rectangle((7, 17), (18, 53)), walnut.darker(0.55))
  kit.paint_front(rectangle((11.7, 12.3), (28, 53)), brass)
  kit.paint_front(circle(12.0, 26.0, 3.2), brass)
  kit.block((2, 22), (0, 12), (56, 76), walnut)
  kit.paint_front(circle(12.0, 66.0, 7.5, sides: 20), white)
  kit.paint_front([(11.5, 66), (12.5, 66), (12, 72.5)], iron)
  kit.paint_front([(12, 66.6), (12, 65.4), (16.5, 64)], iron)
}

pub fn front_door(edit kit: Kit, color: Color) {
  kit.paint_wall(rectangle((0, 36), (0, 80)), white)
  kit.paint_wall(rectangle((3, 33), (0, 77)), color)
  for u in [(6.0, 16.5), (19.5, 30.0)] {
    kit.paint_wall(rectangle(u, (6, 24)), color.darker(0.15))
    kit.paint_wall(rectangle(u, (42, 72)), rgb(0xd6eef2))
  }

  kit.paint_wall(rectangle((12, 24), (29, 32)), brass)
  kit.paint_wall(circle(30.0, 36.0, 1.4), brass)
  kit.paint_floor(rectangle((3, 33), (2, 21)), rgb(0x8a5f3c))
  kit.paint_floor(rectangle((5, 31), (4, 19)), rgb(0xc29a5e))
  kit.paint_floor([(12, 8), (20, 6), (21.5, 11), (13.5, 13)], white)
}
