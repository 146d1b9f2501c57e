// The parts that furniture is modeled from, in a piece's own inches: `u` across, `v` from the back
// to the front, and `z` up.
import math { tau }
import ../home/furniture { Piece, leg_inset }
import ./color { Color }
import ./shapes { Axes, Face, Point, Span, glowing, lit, up }
import ./things { Thing, bounds }

// The faces `on_floor` and `on_wall` become part of the room's shell.
pub data Kit {
  axes: Axes,
  under: F64 = 0.0,
  top: F64 = 0.0,
  gap: F64 = 0.0,
  things: List<Thing> = [],
  on_floor: List<Face> = [],
  on_wall: List<Face> = [],
}

pub fn Kit.new(piece: Piece, level: Int) -> Kit {
  Kit {
    axes: Axes(piece.frame, level),
    under: F64(piece.under),
    top: F64(piece.top),
    gap: F64(piece.gap),
  }
}

// The whole width or depth of the piece, less a margin at each end.
pub fn Kit.across(self, margin: F64 = 0.0) -> Span { (margin, @axes.wide - margin) }
pub fn Kit.through(self, margin: F64 = 0.0) -> Span { (margin, @axes.deep - margin) }

pub fn Kit.block(edit self, u: Span, v: Span, z: Span, color: Color) {
  @add_solid([@axes.level_corners(u, v, z.0), @axes.level_corners(u, v, z.1)], color)
}

// A block that covers the whole piece.
pub fn Kit.slab(edit self, z: Span, color: Color) { @block(@across(), @through(), z, color) }

// A block with its edges taken off.
pub fn Kit.cushion(edit self, u: Span, v: Span, z: Span, color: Color, round: F64 = 1.5) {
  rings = [(z.0, round), (z.0 + round, 0.0), (z.1 - round, 0.0), (z.1, round)].map(
    ((height, inset)) => @octagon(
      (u.0 + inset, u.1 - inset),
      (v.0 + inset, v.1 - inset),
      height,
      round - inset * 0.6,
    )
  )
  @add_solid(rings, color)
}

fn Kit.octagon(self, u: Span, v: Span, z: F64, corner: F64) -> List<Point> {
  [
    (u.0 + corner, v.0), (u.1 - corner, v.0), (u.1, v.0 + corner), (u.1, v.1 - corner),
    (u.1 - corner, v.1), (u.0 + corner, v.1), (u.0, v.1 - corner), (u.0, v.0 + corner),
  ].map(((across, forward)) => @axes.at(across, forward, z))
}

// Something round, as from a lathe. The profile has a height and a radius for each ring.
pub fn Kit.turned(edit self, u: F64, v: F64, profile: [(F64, F64)], color: Color) {
  rings = profile.map(((z, radius)) => {
    circle(u, v, radius, sides: if radius_of(profile) > 2.0 { 12 } else { 6 })
      .map(((across, forward)) => @axes.at(across, forward, z))
  })

  @add_solid(rings, color)
}

fn radius_of(profile: [(F64, F64)]) -> F64 { profile.map(ring => ring.1).max() else 0.0 }

pub fn Kit.ball(edit self, u: F64, v: F64, bottom: F64, radius: F64, color: Color) {
  profile = [(0.0, 0.4), (0.4, 0.85), (1.0, 1.0), (1.6, 0.85), (2.0, 0.4)]
  @turned(u, v, profile.map(((z, width)) => (bottom + z * radius, width * radius)), color)
}

// The faces of a block that slopes, with its underside first. Its `bottom` and its `top` each have
// a height at the back and one at the front.
pub fn Kit.sloping_faces(
  self,
  u: Span,
  v: Span,
  bottom: Span,
  top: Span,
  color: Color,
) -> List<Face> {
  (lower, upper) = (@slope(u, v, bottom), @slope(u, v, top))
  middle = (lower[0] + lower[2] + upper[0] + upper[2]) * 0.25
  var outlines: List<List<Point>> = [lower, upper]
  for (j, k) in [(0, 1), (1, 2), (2, 3), (3, 0)] {
    outlines.push([lower[j], lower[k], upper[k], upper[j]])
  }

  outlines.map(corners => lit(corners, outward(corners, middle), color))
}

fn Kit.slope(self, u: Span, v: Span, z: Span) -> List<Point> {
  [
    @axes.at(u.0, v.0, z.0),
    @axes.at(u.1, v.0, z.0),
    @axes.at(u.1, v.1, z.1),
    @axes.at(u.0, v.1, z.1),
  ]
}

// A leg at each corner, as tall as the space under the piece.
pub fn Kit.legs(edit self, color: Color) {
  inset = F64(leg_inset)
  for u in [inset, @axes.wide - inset] {
    for v in [inset, @axes.deep - inset] {
      @turned(u, v, [(0.0, 0.7), (@under * 0.75, 1.35), (@under, 1.1)], color)
    }
  }
}

// Joins rings of corners into a solid, from the bottom up.
fn Kit.add_solid(edit self, rings: [List<Point>], color: Color) {
  var faces: List<Face> = [lit(rings[0], -up, color)]
  for i in 1..rings.size {
    (lower, upper) = (rings[i - 1], rings[i])
    (low, high) = bounds(lower + upper)
    for j in 0..lower.size {
      k = (j + 1) % lower.size
      corners: List<Point> = [lower[j], lower[k], upper[k], upper[j]]
      faces.push(lit(corners, outward(corners, (low + high) * 0.5), color))
    }
  }

  faces.push(lit(rings[rings.size - 1], up, color))
  @things.push(Thing(faces))
}

fn outward(corners: [Point], middle: Point) -> Point {
  (a, b) = (corners[2] - corners[0], corners[3] - corners[1])
  normal = Point { x: a.y * b.z - a.z * b.y, y: a.z * b.x - a.x * b.z, z: a.x * b.y - a.y * b.x }
  length = normal.dot(normal).sqrt()
  normal / (if normal.dot(corners[0] - middle) < 0.0 { -length } else { length })
}

// The corners of a flat shape, in whichever two directions it lies.
pub type Outline = List<(F64, F64)>

pub fn rectangle(a: Span, b: Span) -> Outline { [(a.0, b.0), (a.1, b.0), (a.1, b.1), (a.0, b.1)] }

pub fn circle(a: F64, b: F64, radius: F64, sides: Size = 14) -> Outline {
  List.filled_by(sides, i => {
    angle = tau * F64(i) / F64(sides)
    (a + radius * angle.cos(), b + radius * angle.sin())
  })
}

// Paints a shape on the front of the part that was added last.
pub fn Kit.paint_front(edit self, outline: Outline, color: Color) {
  edit last = @things[@things.size - 1]
  v = max(@axes.forward.dot(last.low - @axes.origin), @axes.forward.dot(last.high - @axes.origin))
  last.faces.push(lit(outline.map(((u, z)) => @axes.at(u, v, z)), @axes.forward, color))
}

// Paints a shape on both ends of the part that was added last, which has to be the full width.
pub fn Kit.paint_ends(edit self, outline: Outline, color: Color) {
  edit last = @things[@things.size - 1]
  for (u, normal) in [(0.0, -@axes.along), (@axes.wide, @axes.along)] {
    last.faces.push(lit(outline.map(((v, z)) => @axes.at(u, v, z)), normal, color))
  }
}

// Paints a shape on top of the part that was added last.
pub fn Kit.paint_top(edit self, outline: Outline, color: Color) {
  edit last = @things[@things.size - 1]
  z = last.high.z - @axes.origin.z
  last.faces.push(lit(outline.map(((u, v)) => @axes.at(u, v, z)), up, color))
}

// Paints a shape underneath the part that was added last, where only a puppy will see it.
pub fn Kit.paint_underside(edit self, outline: Outline, color: Color) {
  edit last = @things[@things.size - 1]
  z = last.low.z - @axes.origin.z
  last.faces.push(lit(outline.map(((u, v)) => @axes.at(u, v, z)), -up, color))
}

pub fn Kit.paint_floor(edit self, outline: Outline, color: Color) {
  @on_floor.push(glowing(outline.map(((u, v)) => @axes.at(u, v, 0.0)), color))
}

pub fn Kit.paint_wall(edit self, outline: Outline, color: Color) {
  @on_wall.push(glowing(outline.map(((u, z)) => @axes.at(u, 0.0, z)), color))
}
