// Small layouts for the tests of the rules.
import ./climbs { Marks }
import ./layout { Layer, Layout, Space, Spot, spot_at }

pub fn at(column: Int, row: Int, layer: Layer = :low) -> Spot {
  spot_at(column, row, layer) else panic("off the grid")
}

// Each character is a tile: `.` is floor, `b` a basket, `d` a dresser with 8 inches under it, `g` a
// gap 6 inches wide, `s` a stair 7 inches high, and `S` a sofa with 9 inches under it and a seat at
// 16. `1`, `2` and `3` are boxes that are 10, 15 and 21 inches high.
pub fn sketch(lines: [Str]) -> Layout {
  floor = Space { ceiling: 96, width: 12 }
  var layout = Layout.solid()
  for row, line in lines {
    for column, letter in line.bytes {
      layout.spaces[at(column, row)] = match letter {
        '.' => floor
        'b' => Space { ..floor, level: 2 }
        'd' => Space { ..floor, ceiling: 8 }
        'g' => Space { ..floor, width: 6 }
        's' => Space { ..floor, level: 7 }
        'S' => Space { ..floor, ceiling: 9 }
        '1' => Space { ..floor, level: 10 }
        '2' => Space { ..floor, level: 15 }
        '3' => Space { ..floor, level: 21 }
        else => Space {}
      }

      if letter == 'S' {
        layout.spaces[at(column, row, layer: :high)] = Space { ..floor, level: 16 }
      }
    }
  }

  layout
}

// The tiles that a sketch has as `.`.
pub fn floor_of(layout: Layout) -> Marks {
  layout.spaces.map(space => space == Space { ceiling: 96, width: 12 })
}

// Three rows that have what a game needs, to go above a sketch: somewhere for each toy, and for the
// cushion to start.
pub const yard: List<Str> = ["#1#2#3", "......", "."]
pub const toy_spots: List<Spot> = [at(1, 0), at(1, 0), at(3, 0), at(3, 0), at(5, 0)]
