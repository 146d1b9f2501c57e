// What a puppy sees of itself: its paws, its whiskers and the end of its nose.
import browser
import ../play/body { Body }
import ../rules/game { Game }
import ../scene/camera { Camera, Slot }
import ../scene/render { draw_faces }
import ../scene/scene { cushion_at }
import ../scene/shapes { Point }
import ./brush { Pen, curve, dark_fur, dot, fur, ink, oval, pale_fur, placed }
import ./figures { draw_cushion }

const outline = "#8a5526"

pub fn draw_muzzle(
  pen: Pen,
  camera: Camera,
  body: Body,
  game: Game,
  seconds: F64,
  is_sniffing: Bool,
) {
  size = min(camera.width * 0.19, camera.height * 0.14)
  twitch = if is_sniffing { (seconds * 22.0).sin() * 0.025 } else { (seconds * 2.4).sin() * 0.012 }
  placed(pen, camera.width / 2.0, camera.height, size, () => {
    // The cushion underfoot is too near to be in the view, so it's drawn along with the paws.
    if game.is_on_cushion() and body.hop is none { draw_cushion_underfoot(pen) }
    for side in [-1.0, 1.0] {
      reach = if body.hop is none {
        side * (body.stride * 0.25).sin() * body.pace.forward.abs()
      } else {
        1.3
      }

      draw_paw(pen, side * 1.35, 0.12 - reach * 0.36)
    }

    // The nose leads into a turn, and grows longer with age.
    pen.translate(body.pace.turn * 0.12, -0.08 - F64(Int(game.age)) * 0.035 + twitch)
    pen.rotate(body.pace.turn * 0.08)
    if game.cushion == :carried { draw_carried_cushion(pen) }
    draw_snout(pen, twitch)
  })
}

fn draw_cushion_underfoot(pen: Pen) {
  placed(pen, 0.0, 0.1, 1.0, () => {
    pen.scale(2.5, 1.5)
    draw_cushion(pen)
  })
}

const carried_cushion = cushion_at(Point {})

// It's the model that lies on the floor, seen by a camera of its own. It's held askew and with all
// four buttons in sight, since a level pair over the nose would look like eyes.
fn draw_carried_cushion(pen: Pen) {
  ahead = Point { x: 0.96, y: 0.28 }
  eye = Point { z: 16.0 } - ahead * 32.0
  camera = Camera { eye, ahead, width: 0.0, height: 0.0, focal: 5.4, horizon: -3.45 }
  pen.line_width = 0.01
  draw_faces(pen, camera, carried_cushion.faces, Slot { left: -2.0, right: 2.0 })
}

fn draw_paw(pen: Pen, x: F64, y: F64) {
  oval(pen, x, y + 0.55, 0.36, 0.8, outline)
  oval(pen, x, y, 0.39, 0.33, outline)
  oval(pen, x, y + 0.55, 0.33, 0.8, fur)
  oval(pen, x, y, 0.36, 0.3, pale_fur)
  for toe in [-0.12, 0.12] {
    curve(pen, [(x + toe * 1.15, y - 0.26), (x + toe, y - 0.1)], 0.025, dark_fur)
  }
}

fn draw_snout(pen: Pen, twitch: F64) {
  for (grow, color) in [(0.035, outline), (0.0, dark_fur)] {
    oval(pen, 0.0, 0.75, 1.1 + grow, 1.1 + grow, color)
    for side in [-1.0, 1.0] {
      oval(pen, side * 0.3, -0.54, 0.42 + grow, 0.44 + grow, color)
    }
  }

  for side in [-1.0, 1.0] { oval(pen, side * 0.3, -0.54, 0.42, 0.44, pale_fur) }
  oval(pen, 0.0, 0.8, 1.02, 1.1, fur)
  oval(pen, 0.0, 0.1, 0.56, 0.85, fur)
  oval(pen, 0.0, 0.15, 0.17, 0.95, pale_fur)
  for side in [-1.0, 1.0] {
    for i in 0..3 {
      (x, y) = (side * (0.5 + F64(i) * 0.045), -0.72 + F64(i) * 0.11)
      dot(pen, x, y, 0.018, dark_fur)
      curve(
        pen,
        [(x, y), (x + side * 0.3, y - 0.12 + twitch), (x + side * 0.62, y - 0.18 + F64(i) * 0.12)],
        0.012,
        "#fff8ea",
      )
    }
  }

  oval(pen, 0.0, -0.88, 0.34 + twitch, 0.22, ink)
  oval(pen, -0.09, -0.95, 0.12, 0.05, "#ffffff66", tilt: -0.2)
}
