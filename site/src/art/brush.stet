// Simple shapes for the flat drawings.
import browser
import math { tau }

pub type Pen = CanvasRenderingContext2D

pub const fur = "#e3a857"
pub const dark_fur = "#b9772f"
pub const pale_fur = "#fbe9c8"
pub const ink = "#43292b"

// This scales a circle, since the simulated browser that runs the page tests has no `ellipse`.
pub fn oval(pen: Pen, x: F64, y: F64, across: F64, down: F64, color: Str, tilt: F64 = 0.0) {
  pen.save()
  pen.translate(x, y)
  pen.rotate(tilt)
  pen.scale(across, down)
  pen.fill_style = color
  pen.begin_path()
  pen.arc(0, 0, 1, 0, tau)
  pen.fill()
  pen.restore()
}

pub fn dot(pen: Pen, x: F64, y: F64, radius: F64, color: Str) {
  oval(pen, x, y, radius, radius, color)
}

pub fn polygon(pen: Pen, corners: [(F64, F64)], color: Str) {
  pen.fill_style = color
  pen.begin_path()
  for (x, y) in corners { pen.line_to(x, y) }
  pen.fill()
}

// A smooth line with round ends, which the points between its ends pull toward them.
pub fn curve(pen: Pen, points: [(F64, F64)], width: F64, color: Str) {
  pen.stroke_style = color
  pen.line_width = width
  pen.line_cap = :round
  pen.line_join = :round
  pen.begin_path()
  pen.move_to(points[0].0, points[0].1)
  for i in 1..points.size {
    (x, y) = points[i]
    (next_x, next_y) = points[min(i + 1, points.size - 1)]
    pen.quadratic_curve_to(x, y, (x + next_x) / 2.0, (y + next_y) / 2.0)
  }

  pen.stroke()
}

// A light that fades out from its middle, in rings. The color is written as #rrggbb.
pub fn glow(pen: Pen, x: F64, y: F64, radius: F64, color: Str) {
  for ring in 0..8 {
    dot(pen, x, y, radius * (1.0 - 0.07 * F64(ring)), color + "14")
  }
}

// Draws with the origin moved to a point, and with one unit made `size` pixels long.
pub fn placed(pen: Pen, x: F64, y: F64, size: F64, draw: fn()) {
  pen.save()
  pen.translate(x, y)
  pen.scale(size, size)
  draw()
  pen.restore()
}
