// Rectangles of tiles, and the frames in which furniture is laid out.

pub table Side | dx: Int | dy: Int {
  north        | 0       | -1
  east         | 1       | 0
  south        | 0       | 1
  west         | -1      | 0
}

pub fn Side.clockwise(self) -> Side { Side.all[(Int(self) + 1) % 4] }
pub fn Side.opposite(self) -> Side { @clockwise().clockwise() }

// In tiles. The right column and the bottom row are just outside it.
pub data Area { left: Int, top: Int, right: Int, bottom: Int }

pub fn Area.width(self) -> Int { @right - @left }
pub fn Area.depth(self) -> Int { @bottom - @top }

pub fn Area.has(self, column: Int, row: Int) -> Bool {
  @left <= column < @right and @top <= row < @bottom
}

pub fn Area.grown(self, by: Int) -> Area {
  Area { left: @left - by, top: @top - by, right: @right + by, bottom: @bottom + by }
}

pub fn Area.overlaps(self, other: Area) -> Bool {
  @left < other.right and other.left < @right and @top < other.bottom and other.top < @bottom
}

pub fn Area.joined(self, other: Area) -> Area {
  Area {
    left: min(@left, other.left),
    top: min(@top, other.top),
    right: max(@right, other.right),
    bottom: max(@bottom, other.bottom),
  }
}

// The column and the row of each tile.
pub fn Area.tiles(self) -> List<(Int, Int)> {
  var tiles = List<(Int, Int)>()
  for row in @top..@bottom {
    for column in @left..@right { tiles.push((column, row)) }
  }

  tiles
}

// The same tiles, as seen by someone who stands with their back to one wall.
pub fn Area.from_wall(self, wall: Side) -> Frame {
  (column, row) = match wall {
    :north => (@left, @top)
    :east => (@right, @top)
    :south => (@right, @bottom)
    :west => (@left, @bottom)
  }

  (wide, deep) = if wall.dx == 0 { (@width(), @depth()) } else { (@depth(), @width()) }
  Frame { column, row, along: wall.clockwise(), facing: wall.opposite(), wide, deep }
}

// An area that has a back and a front. From one of its back corners, `u` runs along the back and
// `v` runs forward, so a sofa is described once however it's turned.
pub data Frame { column: Int, row: Int, along: Side, facing: Side, wide: Int, deep: Int }

pub fn Frame.part(self, u: Int, v: Int, wide: Int, deep: Int) -> Frame {
  column = @column + u * @along.dx + v * @facing.dx
  row = @row + u * @along.dy + v * @facing.dy
  Frame { ..self, column, row, wide, deep }
}

pub fn Frame.mirrored(self) -> Frame {
  Frame { ..@part(@wide, 0, @wide, @deep), along: @along.opposite() }
}

pub fn Frame.turned_around(self) -> Frame {
  Frame { ..@part(0, @deep, @wide, @deep), facing: @facing.opposite() }
}

pub fn Frame.area(self) -> Area {
  far = @part(@wide, @deep, 0, 0)
  Area {
    left: min(@column, far.column),
    top: min(@row, far.row),
    right: max(@column, far.column),
    bottom: max(@row, far.row),
  }
}
