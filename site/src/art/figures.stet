// A drawing of each keepsake and toy, and of the cushion. They all fit between -1 and 1, across and
// down.
import browser
import math { tau }
import ../rules/keepsake { Keepsake }
import ../rules/toy { Toy }
import ../rules/treasure { Treasure }
import ./brush { Pen, curve, dot, glow, ink, oval, placed, polygon }

const cream = "#fff8ea"
const crust = "#8a5526"

// It's a number, since the scene mixes it with light and shade.
pub const cushion_pink = 0xc2477f

pub fn draw_treasure(pen: Pen, treasure: Treasure) {
  match treasure {
    :keepsake(keepsake) => draw_keepsake(pen, keepsake)
    :toy(toy) => draw_toy(pen, toy)
  }
}

pub fn draw_keepsake(pen: Pen, keepsake: Keepsake) {
  match keepsake.sort {
    :sock => draw_sock(pen, keepsake)
    :crumb => draw_crumb(pen, keepsake)
    :warm => draw_warm_spot(pen, keepsake)
  }
}

// As it lies in the house, with a light around it and a twinkle to catch the eye.
pub fn draw_unfound(pen: Pen, treasure: Treasure, seconds: F64) {
  (lead, is_warm) = match treasure {
    :keepsake(keepsake) => (Int(keepsake), keepsake.sort == :warm)
    :toy(_) => (0, false)
  }

  phase = seconds * 2.5 + F64(lead)
  glow(pen, 0.0, 0.0, 2.1 + phase.sin() * 0.2, if is_warm { "#ffc45e" } else { "#fff6dc" })
  draw_treasure(pen, treasure)
  for (x, y, lag) in [(0.95, -0.8, 0.0), (-1.0, -0.3, 2.5)] {
    placed(pen, x, y, 0.22 + 0.2 * (phase + lag).sin(), () => star(pen, 4, 0.25, "#ffffff"))
  }
}

// One that can never be reached again is still there, but mustn't catch the eye.
pub fn draw_outgrown(pen: Pen, keepsake: Keepsake) {
  pen.global_alpha = 0.3
  draw_keepsake(pen, keepsake)
  pen.global_alpha = 1
}

fn star(pen: Pen, points: Size, waist: F64, color: Str) {
  corners = List.filled_by(2 * points, i => {
    angle = tau * F64(i) / F64(2 * points)
    radius = if i % 2 == 0 { 1.0 } else { waist }
    (radius * angle.sin(), -radius * angle.cos())
  })

  polygon(pen, corners, color)
}

fn draw_sock(pen: Pen, keepsake: Keepsake) {
  leg: List<(F64, F64)> = [(-0.3, -0.6), (-0.3, 0.1), (-0.3, 0.52), (0.15, 0.56), (0.5, 0.6)]
  curve(pen, leg, 0.74, ink)
  curve(pen, leg, 0.64, keepsake.color)
  oval(pen, 0.58, 0.6, 0.24, 0.3, cream)
  oval(pen, -0.34, 0.5, 0.24, 0.17, cream, tilt: 0.9)
  polygon(pen, [(-0.7, -1.0), (0.1, -1.0), (0.1, -0.6), (-0.7, -0.6)], ink)
  polygon(pen, [(-0.65, -0.95), (0.05, -0.95), (0.05, -0.64), (-0.65, -0.64)], cream)
  for y in [-0.4, -0.15, 0.1] {
    match keepsake {
      :striped_sock | :gym_sock => curve(pen, [(-0.57, y), (-0.03, y)], 0.1, cream)
      :woolly_sock | :garden_sock =>
        curve(pen, [(-0.55, y), (-0.4, y - 0.14), (-0.2, y + 0.14), (-0.05, y)], 0.06, cream)
      :best_sock | :baby_sock => dot(pen, -0.3 + (y * 12.0).cos() * 0.13, y, 0.08, cream)
      else => {}
    }
  }
}

// Round lumps with one outline around them all.
fn lumps(pen: Pen, circles: [(F64, F64, F64)], color: Str) {
  for (x, y, radius) in circles { dot(pen, x, y, radius + 0.05, crust) }
  for (x, y, radius) in circles { dot(pen, x, y, radius, color) }
}

fn draw_crumb(pen: Pen, keepsake: Keepsake) {
  color = keepsake.color
  match keepsake {
    :toast => {
      polygon(pen, [(-0.85, 0.85), (-0.85, -0.8), (-0.4, -0.7), (0.9, 0.55), (0.85, 0.85)], crust)
      polygon(
        pen,
        [(-0.68, 0.68), (-0.68, -0.74), (-0.4, -0.66), (0.86, 0.55), (0.83, 0.68)],
        color,
      )
      polygon(pen, [(-0.45, 0.05), (-0.05, -0.02), (0.05, 0.38), (-0.38, 0.45)], "#ffe27a")
    }
    :popcorn => {
      lumps(pen, [(-0.5, 0.5, 0.35), (-0.25, 0.15, 0.33), (-0.05, 0.58, 0.3)], color)
      lumps(pen, [(0.3, -0.35, 0.35), (0.62, 0.0, 0.3), (0.25, 0.05, 0.26)], color)
      for (x, y) in [(-0.27, 0.42), (0.38, -0.08)] { dot(pen, x, y, 0.1, "#e8a858") }
    }
    :cheese => {
      polygon(pen, [(-0.95, -0.05), (0.45, -0.7), (0.95, -0.15), (0.95, 0.8), (-0.95, 0.8)], crust)
      polygon(pen, [(-0.85, -0.03), (0.43, -0.63), (0.87, -0.14)], "#ffe27a")
      polygon(pen, [(-0.9, 0.0), (0.9, -0.1), (0.9, 0.75), (-0.9, 0.75)], color)
      for (x, y, radius) in [(-0.5, 0.4, 0.15), (0.1, 0.22, 0.1), (0.52, 0.45, 0.18)] {
        dot(pen, x, y, radius, "#cf9424")
      }
    }
    :cereal => for (x, y) in [(0.0, -0.25), (-0.48, 0.48), (0.48, 0.5)] {
      lumps(pen, [(x, y, 0.4)], color)
      dot(pen, x, y, 0.15, crust)
    }
    :cookie => {
      half = List.filled_by(
        13,
        i => (
          0.9 * (F64(i) * tau / 22.0 - 0.1).cos(),
          -0.15 + 0.9 * (F64(i) * tau / 22.0 - 0.1).sin(),
        ),
      )
      polygon(pen, half + [(-0.4, -0.2), (-0.1, -0.5), (0.3, -0.25)], color)
      for (x, y) in [(-0.5, 0.1), (0.0, 0.45), (0.5, 0.1), (-0.05, -0.1)] {
        dot(pen, x, y, 0.11, ink)
      }
    }
    :cracker => {
      lumps(
        pen,
        [
          (0.0, 0.15, 0.42), (0.4, 0.15, 0.42), (-0.45, -0.25, 0.45), (-0.15, 0.65, 0.2),
          (0.55, 0.65, 0.2),
        ],
        color,
      )
      for (x, y) in [(-0.6, -0.32), (-0.32, -0.32), (0.1, 0.2), (0.45, 0.2)] {
        dot(pen, x, y, 0.05, crust)
      }
    }
    :cake => {
      polygon(pen, [(-0.8, -0.1), (0.8, -0.1), (0.8, 0.9), (-0.8, 0.9)], "#e6bd7c")
      curve(pen, [(-0.74, 0.52), (0.74, 0.52)], 0.14, "#c9404f")
      for x in [-0.6, -0.2, 0.2, 0.6] { dot(pen, x, -0.02, 0.27, color) }
      curve(pen, [(0.0, -0.25), (0.0, -0.6)], 0.12, "#5583b8")
      oval(pen, 0.0, -0.82, 0.1, 0.17, "#f89b35")
    }
    else => panic("{keepsake.name} has no drawing as a crumb")
  }
}

// A badge in the spot's own color, with a sign of what warms it.
fn draw_warm_spot(pen: Pen, keepsake: Keepsake) {
  dot(pen, 0.0, 0.0, 0.95, cream)
  dot(pen, 0.0, 0.0, 0.86, keepsake.color)
  placed(pen, 0.0, 0.0, 0.62, () => {
    match keepsake {
      :sunbeam => star(pen, 10, 0.62, cream)
      :hearth => {
        dot(pen, 0.0, 0.3, 0.6, cream)
        polygon(pen, [(-0.6, 0.25), (-0.5, -0.5), (-0.25, -0.2), (0.1, -1.0), (0.58, 0.15)], cream)
      }
      :seed_bed => {
        curve(pen, [(0.0, 0.85), (0.0, 0.0)], 0.16, cream)
        for side in [-1.0, 1.0] {
          oval(pen, side * 0.42, -0.25, 0.52, 0.26, cream, tilt: -side * 0.7)
        }
      }
      :radiator => for x in [-0.55, 0.0, 0.55] {
        curve(pen, [(x, 0.75), (x + 0.3, 0.35), (x - 0.3, -0.35), (x, -0.75)], 0.2, cream)
      }
      :window_seat => for (x, y) in [(-0.7, -0.7), (0.08, -0.7), (-0.7, 0.08), (0.08, 0.08)] {
        polygon(pen, [(x, y), (x + 0.62, y), (x + 0.62, y + 0.62), (x, y + 0.62)], cream)
      }
      :sofa_dent => {
        for x in [-0.38, 0.38] { dot(pen, x, -0.22, 0.46, cream) }
        polygon(pen, [(-0.74, 0.07), (0.0, -0.2), (0.74, 0.07), (0.0, 0.88)], cream)
      }
      :quilt => {
        // The big bed's sign is a crescent moon.
        dot(pen, 0.0, 0.0, 0.85, cream)
        dot(pen, 0.4, -0.25, 0.68, keepsake.color)
      }
      else => panic("{keepsake.name} has no drawing as a warm spot")
    }
  })
}

fn draw_toy(pen: Pen, toy: Toy) {
  color = toy.color
  match toy {
    :ball => {
      dot(pen, 0.0, 0.1, 0.9, ink)
      dot(pen, 0.0, 0.1, 0.84, color)
      for side in [-1.0, 1.0] {
        curve(pen, [(side * 0.58, -0.42), (side * 0.1, 0.1), (side * 0.58, 0.62)], 0.1, cream)
      }
    }
    :rope => {
      middle: List<(F64, F64)> = [(-0.55, 0.45), (0.0, -0.6), (0.55, 0.45)]
      for (grow, paint) in [(0.1, ink), (0.0, color)] {
        curve(pen, middle, 0.3 + grow, paint)
        for side in [-1.0, 1.0] {
          dot(pen, side * 0.56, 0.42, 0.28 + grow / 2.0, paint)
          for x in [0.45, 0.67, 0.88] {
            curve(pen, [(side * 0.56, 0.5), (side * x, 0.9)], 0.1 + grow, paint)
          }
        }
      }

      for (x, y) in [(-0.56, 0.42), (-0.3, 0.02), (0.0, -0.2), (0.3, 0.02), (0.56, 0.42)] {
        curve(pen, [(x - 0.07, y - 0.07), (x + 0.07, y + 0.07)], 0.08, cream)
      }
    }
    :duck => {
      oval(pen, 0.72, -0.28, 0.26, 0.13, "#ee7433")
      for (grow, paint) in [(0.05, crust), (0.0, color)] {
        oval(pen, -0.66, 0.15, 0.16 + grow, 0.32 + grow, paint, tilt: -0.6)
        oval(pen, -0.05, 0.48, 0.72 + grow, 0.45 + grow, paint)
        dot(pen, 0.22, -0.33, 0.42 + grow, paint)
      }

      oval(pen, -0.15, 0.48, 0.36, 0.2, "#f0b429", tilt: 0.2)
      dot(pen, 0.36, -0.42, 0.07, ink)
    }
    :slipper => {
      oval(pen, 0.36, 0.42, 0.62, 0.48, ink)
      oval(pen, 0.36, 0.42, 0.57, 0.43, color)
      curve(pen, [(-0.82, 0.76), (0.82, 0.76)], 0.34, ink)
      curve(pen, [(-0.82, 0.76), (0.82, 0.76)], 0.24, color)
      curve(pen, [(-0.82, 0.83), (0.82, 0.83)], 0.1, cream)
      lumps(pen, [(-0.16, 0.45, 0.15), (-0.08, 0.22, 0.15), (0.08, 0.04, 0.15)], cream)
      lumps(pen, [(0.58, -0.05, 0.2)], cream)
    }
    :bone => {
      curve(pen, [(-0.5, 0.5), (0.5, -0.1)], 0.46, crust)
      lumps(pen, [(-0.68, 0.32, 0.26), (-0.45, 0.7, 0.26)], color)
      lumps(pen, [(0.45, -0.3, 0.26), (0.68, 0.08, 0.26)], color)
      curve(pen, [(-0.5, 0.5), (0.5, -0.1)], 0.36, color)
    }
  }
}

// As it's seen from above, a plump square with four buttons.
pub fn draw_cushion(pen: Pen) {
  for (size, color) in [(0.95, "#74244b"), (0.91, "#{cushion_pink.hex(6)}")] {
    edge = List.filled_by(48, i => {
      (x, y) = ((tau * F64(i) / 48.0).cos(), (tau * F64(i) / 48.0).sin())
      reach = size / (x.powi(4) + y.powi(4)).sqrt().sqrt()
      (x * reach, y * reach)
    })

    polygon(pen, edge, color)
  }

  for (x, y) in [(-0.4, -0.4), (0.4, -0.4), (0.4, 0.4), (-0.4, 0.4)] { dot(pen, x, y, 0.08, cream) }
}
