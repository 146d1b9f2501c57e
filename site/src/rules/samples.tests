// Small layouts for the tests of the rules.
import ./climbs { Marks }
import ./layout { Layer, Layout, Space, Spot, spot_at }

pub fn at(column: Int, row: Int, layer: Layer = :low) -> Spot {
  spot_at(column, row, layer) else panic("off the grid")
}

// Each character is a tile: `.` is floor, `b` a basket, `d` a dresser with 8 inches under it, `g` a
// gap 6 inches wide, `s` a stair 7 inches high, and `S` a sofa with 9 inches under it and a seat at
// 16.
pub fn sketch(lines: [Str]) -> Layout {
  floor = Space { ceiling: 96, width: 12 }
  var layout = Layout.solid()
  for row, line in lines {
    for column, letter in line.bytes {
      layout.spaces[at(column, row)] = match letter {
        '.' => floor
        'b' => Space { ..floor, level: 2 }
        'd' => Space { ..floor, ceiling: 8 }
        'g' => Space { ..floor, width: 6 }
        's' => Space { ..floor, level: 7 }
        'S' => Space { ..floor, ceiling: 9 }
        else => Space {}
      }

      if letter == 'S' {
        layout.spaces[at(column, row, layer: :high)] = Space { ..floor, level: 16 }
      }
    }
  }

  layout
}

// The tiles that a sketch has as `.`.
pub fn floor_of(layout: Layout) -> Marks {
  layout.spaces.map(space => space == Space { ceiling: 96, width: 12 })
}
