// The puppy as other people see it.
import browser
import ../rules/age { Age }
import ./brush { Pen, curve, dark_fur, dot, fur, ink, oval, pale_fur, placed, polygon }

// A portrait or a chart is drawn this large, and an inch on a chart is this long.
pub const chart_width = 440.0
pub const chart_height = 460.0
const inch = 20.0
const floor = 430.0

// The puppy sits by a door frame, which has a pencil mark for each week so far.
pub fn draw_growth_chart(pen: Pen, age: Age) {
  polygon(
    pen,
    [(0, floor), (chart_width, floor), (chart_width, chart_height), (0, chart_height)],
    "#cf9a5c",
  )
  polygon(pen, [(16, 0), (136, 0), (136, floor), (16, floor)], "#fffdf6")
  pen.text_align = :left
  for past in Age.all[..Int(age) + 1] {
    y = floor - F64(past.height) * inch
    color = if past == age { "#b8502f" } else { "#9b857c" }
    curve(pen, [(104, y), (if past == age { 290.0 } else { 134.0 }, y)], 3.0, color)
    pen.fill_style = color
    pen.font = "italic 24px Georgia, serif"
    pen.fill_text("{past.weeks} wks", 26, y + 8.0)
  }

  placed(pen, 280.0, floor + 2.0, F64(age.height) * inch, () => draw_sitting(pen, age))
}

pub fn draw_portrait(pen: Pen, age: Age) {
  oval(pen, 220.0, 412.0, 160.0, 26.0, "#b3cbad")
  placed(pen, 212.0, 414.0, 370.0, () => draw_sitting(pen, age))
}

// It's one unit tall, and sits on the origin. Its head is less of it as it grows.
fn draw_sitting(pen: Pen, age: Age) {
  head = 0.29 - 0.013 * F64(Int(age))
  girth = 0.27 - 0.012 * F64(Int(age))
  chin = -1.0 + 1.8 * head
  curve(pen, [(girth * 0.8, -0.1), (girth + 0.17, -0.14), (girth + 0.13, -0.4)], 0.07, dark_fur)
  for side in [-1.0, 1.0] {
    oval(pen, side * girth * 0.75, -0.15, 0.13, 0.15, dark_fur)
    oval(pen, side * girth * 1.05, -0.04, 0.085, 0.045, pale_fur)
  }

  oval(pen, 0.0, chin / 2.0 - 0.06, girth * 0.85, -chin / 2.0 + 0.05, fur)
  oval(pen, 0.0, chin + 0.13, girth * 0.42, 0.17, pale_fur)
  for side in [-1.0, 1.0] {
    curve(pen, [(side * 0.1, chin + 0.26), (side * 0.09, -0.06)], 0.125, dark_fur)
    curve(pen, [(side * 0.1, chin + 0.22), (side * 0.09, -0.06)], 0.105, fur)
    oval(pen, side * 0.095, -0.04, 0.075, 0.048, pale_fur)
  }

  curve(
    pen,
    [(-girth * 0.55, chin - 0.03), (0.0, chin + 0.08), (girth * 0.55, chin - 0.03)],
    0.04,
    "#3f8f8a",
  )
  dot(pen, 0.0, chin + 0.065, 0.028, "#f5c542")
  placed(pen, 0.0, -1.0 + 0.9 * head, head, () => draw_face(pen, is_asleep: false))
}

// Curled up, between -1 and 1 across.
pub fn draw_asleep(pen: Pen) {
  oval(pen, 0.0, 0.42, 1.0, 0.22, "#5f7fb8")
  oval(pen, 0.2, 0.08, 0.66, 0.4, fur)
  oval(pen, 0.48, 0.2, 0.3, 0.25, dark_fur)
  curve(pen, [(0.8, 0.25), (0.75, 0.52), (0.2, 0.46)], 0.13, fur)
  for x in [-0.66, -0.08] { oval(pen, x, 0.44, 0.16, 0.08, pale_fur) }
  placed(pen, -0.37, 0.1, 0.37, () => draw_face(pen, is_asleep: true))
}

fn draw_face(pen: Pen, is_asleep: Bool = false) {
  oval(pen, 0.0, 0.0, 1.0, 0.9, fur)
  oval(pen, 0.0, -0.15, 0.13, 0.65, pale_fur)
  oval(pen, 0.0, 0.44, 0.52, 0.4, pale_fur)
  if not is_asleep { oval(pen, 0.0, 0.68, 0.13, 0.18, "#ee8596") }
  for side in [-1.0, 1.0] {
    oval(pen, side * 0.98, 0.02, 0.3, 0.68, dark_fur, tilt: -side * 0.28)
    curve(pen, [(0.0, 0.42), (side * 0.1, 0.66), (side * 0.3, 0.52)], 0.05, ink)
    if is_asleep {
      curve(pen, [(side * 0.26, -0.04), (side * 0.41, 0.12), (side * 0.56, -0.04)], 0.06, ink)
    } else {
      dot(pen, side * 0.41, -0.06, 0.14, ink)
      dot(pen, side * 0.41 - 0.04, -0.11, 0.045, "#ffffff")
    }
  }

  oval(pen, 0.0, 0.28, 0.19, 0.14, ink)
}
