// The flat faces that everything is drawn with. All lengths are in inches.
import ../home/geometry { Frame }
import ../rules/layout { Layout, Spot, column_of, row_of, tile_inches }
import ./color { Color }

pub const tile = F64(tile_inches)

// x runs east, y runs south, and z runs up.
pub data Point { x: F64 = 0.0, y: F64 = 0.0, z: F64 = 0.0 }
pub Point is vector

pub fn Point.dot(self, other: Point) -> F64 { @x * other.x + @y * other.y + @z * other.z }

pub fn middle_of(layout: Layout, spot: Spot) -> Point {
  Point {
    x: (F64(column_of(spot)) + 0.5) * tile,
    y: (F64(row_of(spot)) + 0.5) * tile,
    z: F64(layout.spaces[spot].level),
  }
}

// From one length to another.
pub type Span = (F64, F64)

// Cuts a length into pieces of one size, apart from the first and the last.
pub fn strips(length: F64, size: F64, first: F64? = none) -> List<Span> {
  var spans = List<Span>(), start = 0.0, end = first else size
  while start < length {
    spans.push((start, min(end, length)))
    start = end
    end += size
  }

  spans
}

expect strips(10.0, 4.0, first: 3.0) == [(0.0, 3.0), (3.0, 7.0), (7.0, 10.0)]

// A frame that's measured in inches, and stands on a floor.
pub data Axes { origin: Point, along: Point, forward: Point, wide: F64, deep: F64 }

pub fn Axes.new(frame: Frame, level: Int) -> Axes {
  Axes {
    origin: Point { x: F64(frame.column) * tile, y: F64(frame.row) * tile, z: F64(level) },
    along: Point { x: F64(frame.along.dx), y: F64(frame.along.dy) },
    forward: Point { x: F64(frame.facing.dx), y: F64(frame.facing.dy) },
    wide: F64(frame.wide) * tile,
    deep: F64(frame.deep) * tile,
  }
}

pub fn Axes.at(self, u: F64, v: F64, z: F64) -> Point {
  @origin + @along * u + @forward * v + Point { z }
}

pub fn Axes.level_corners(self, u: Span, v: Span, z: F64) -> List<Point> {
  [@at(u.0, v.0, z), @at(u.1, v.0, z), @at(u.1, v.1, z), @at(u.0, v.1, z)]
}

pub fn Axes.upright_corners(self, u: Span, v: F64, z: Span) -> List<Point> {
  [@at(u.0, v, z.0), @at(u.1, v, z.0), @at(u.1, v, z.1), @at(u.0, v, z.1)]
}

pub const up = Point { z: 1.0 }

// A face is seen from the side that its normal points to, or from both if that's zero.
pub data Face { corners: List<Point>, normal: Point, paint: Text, is_opaque: Bool }

// The light comes from above and a little to one side, so each side of a box has its own shade.
const toward_light = Point { x: 0.34, y: 0.16, z: 0.92 }

pub fn lit(take corners: List<Point>, normal: Point, color: Color) -> Face {
  light = normal.dot(toward_light) - 0.18
  shaded = if light > 0.0 { color.lighter(light * 0.16) } else { color.darker(-light * 0.34) }
  Face { ..glowing(corners, shaded), normal }
}

// A face that's just the color given, from either side.
pub fn glowing(take corners: List<Point>, color: Color) -> Face {
  Face { corners, normal: Point {}, paint: color.css(), is_opaque: color.opacity == 1.0 }
}

pub fn Face.is_seen_from(self, eye: Point) -> Bool { @normal.dot(eye - @corners[0]) >= 0.0 }
