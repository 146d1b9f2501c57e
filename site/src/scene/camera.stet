// Projects the house onto the screen.
//
// The camera never tilts. It looks up or down by moving the horizon, so uprights stay upright.
import ./shapes { Point, tile }

// Nothing closer than this is drawn, and the eye is kept a little further from every opening.
const nearest = 0.05
const clearance = 0.2

pub data Pixel { x: F64, y: F64 }

// `focal` is how many pixels an inch covers when it's an inch away.
pub data Camera { eye: Point, ahead: Point, width: F64, height: F64, focal: F64, horizon: F64 }

// The heading is in radians, clockwise from east. The horizon is a share of the height.
pub fn Camera.new(eye: Point, heading: F64, horizon: F64, width: F64, height: F64) -> Camera {
  Camera {
    eye: Point { x: off_tile_edge(eye.x), y: off_tile_edge(eye.y), z: eye.z },
    ahead: Point { x: heading.cos(), y: heading.sin() },
    width,
    height,
    focal: max(width * 0.5, height * 0.42),
    horizon: horizon * height,
  }
}

fn off_tile_edge(position: F64) -> F64 {
  edge = (position / tile).floor() * tile
  position.clamp(edge + clearance, edge + tile - clearance)
}

// A point as the eye has it: x is to the right, y is straight ahead, and z is up.
pub fn Camera.relative(self, point: Point) -> Point {
  dx = point.x - @eye.x
  dy = point.y - @eye.y
  Point { x: dy * @ahead.x - dx * @ahead.y, y: dx * @ahead.x + dy * @ahead.y, z: point.z - @eye.z }
}

pub fn Camera.pixel(self, relative: Point) -> Pixel {
  scale = @focal / relative.y
  Pixel { x: @width / 2.0 + relative.x * scale, y: @horizon - relative.z * scale }
}

// The outline of the part of a polygon that's in front of the eye.
pub fn Camera.outline(self, corners: [Point]) -> List<Pixel> {
  var pixels = List<Pixel>()
  var previous = @relative(corners[corners.size - 1])
  for corner in corners {
    next = @relative(corner)
    if (previous.y < nearest) != (next.y < nearest) {
      share = (nearest - previous.y) / (next.y - previous.y)
      pixels.push(@pixel(previous + (next - previous) * share))
    }

    if next.y >= nearest { pixels.push(@pixel(next)) }
    previous = next
  }

  pixels
}

// The columns of the screen through which a cell is being seen.
pub data Slot { left: F64, right: F64 }

// The part of the slot that an outline covers, if there is any.
pub fn Slot.covered_by(self, outline: [Pixel]) -> Slot? {
  var left = @right, right = @left
  for pixel in outline {
    left = min(left, pixel.x)
    right = max(right, pixel.x)
  }

  if left >= @right or right <= @left { return none }
  Slot { left: max(left, @left), right: min(right, @right) }
}

// A quick test of a box, which never rules out one that shows in the slot.
pub fn Camera.may_see(self, low: Point, high: Point, slot: Slot) -> Bool {
  middle = @relative((low + high) * 0.5)
  radius = (high.x - low.x + high.y - low.y) / 2.0
  left = (slot.left - @width / 2.0) / @focal
  right = (slot.right - @width / 2.0) / @focal
  middle.y > -radius
    and middle.x - left * middle.y > -radius * (1.0 + left.abs())
    and right * middle.y - middle.x > -radius * (1.0 + right.abs())
}
