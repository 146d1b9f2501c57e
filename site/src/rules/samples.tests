// Small layouts for the tests of the rules.
import ./climbs { Climbs, Marks }
import ./house { HidingSpots, House }
import ./layout { Layer, Layout, Space, Spot, spot_at }
import ./playground { Playground }

pub fn at(column: Int, row: Int, layer: Layer = :low) -> Spot {
  spot_at(column, row, layer) else panic("off the grid")
}

// Each character is a tile: `.` is floor, `d` a dresser with 8 inches under it, `g` a gap 6 inches
// wide, `s` a stair 7 inches high, and `S` a sofa with 9 inches under it and a seat at 16. `1`, `2`
// and `3` are boxes 10, 15 and 21 inches high. `n` is a nook, such as a basket, that any puppy fits
// but that isn't open floor.
pub fn sketch(lines: [Str]) -> Layout {
  floor = Space { ceiling: 96, width: 12 }
  var layout = Layout.solid()
  for row, line in lines {
    for column, letter in line.bytes {
      layout.spaces[at(column, row)] = match letter {
        '.' => floor
        'd' => Space { ..floor, ceiling: 8 }
        'g' => Space { ..floor, width: 6 }
        'n' => Space { ..floor, width: 11 }
        's' => Space { ..floor, level: 7 }
        'S' => Space { ..floor, ceiling: 9 }
        '1' => Space { ..floor, level: 10 }
        '2' => Space { ..floor, level: 15 }
        '3' => Space { ..floor, level: 21 }
        else => Space {}
      }

      if letter == 'S' {
        layout.spaces[at(column, row, layer: :high)] = Space { ..floor, level: 16 }
      }
    }
  }

  layout
}

// The tiles that a sketch has as `.`.
pub fn floor_of(layout: Layout) -> Marks {
  layout.spaces.map(space => space == Space { ceiling: 96, width: 12 })
}

// Three rows that have what a game needs, to go above a sketch: somewhere for each toy, and for the
// cushion to start.
pub const yard: List<Str> = ["#1#2#3", "......", "."]
pub const toy_spots: List<Spot> = [at(1, 0), at(1, 0), at(3, 0), at(3, 0), at(5, 0)]

// The sketch starts at row 3, and the basket is its first tile.
pub fn playground_in(lines: [Str], hiding_spots: HidingSpots) -> Frozen<Playground> {
  layout = sketch(yard + lines)
  house = House(layout, at(0, 3), hiding_spots) else panic("a sound house")
  climbs = Climbs(Frozen.of(house), floor_of(layout), at(0, 2)) else panic("a safe cushion")
  Frozen.of(Playground(climbs, toy_spots) else panic("the yard has a box for each toy"))
}
