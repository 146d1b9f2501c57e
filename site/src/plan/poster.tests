import test_tabs { becomes_true }
import ../home/geometry { Area }
import ../home/home { HouseNumber, build }
import ../lettering { holes_in, marks_in }
import ../png { Picture, read_png }
import ../rules/layout { Space, Spot, columns, rows }
import ../rules/samples { at }
import ../visits { north, nowhere, visit }

with test_tabs

// From eight weeks to fourteen.
const week_colors = [0xe2574c, 0xf0923b, 0xf2cf4a, 0x7fbf5f, 0x3fb0a8, 0x4d84d0, 0x9468c4]
const paper = 0xfffaf0

fn saved_picture(number: HouseNumber, found: [Keepsake] = [], toys: [Toy] = []) -> Picture {
  age: Age = if toys.is_empty() { :eight } else { :fourteen }
  tab = visit(age, nowhere, north, found: found, house: number, toys: toys)
  tab.click("Keepsake plan")
  tab.click("Save as a picture")
  expect becomes_true(5s, () => tab.downloads().size == 1)
  read_png(tab.downloads()[0].body)
}

fn colors_in(picture: Picture, left: Int, top: Int, width: Int, height: Int) -> Set<Int> {
  var colors = Set<Int>()
  for y in top..top + height {
    for x in left..left + width { colors.add(picture.color_at(x, y)) }
  }

  colors
}

// The two sheets are side by side, and a tile is 24 pixels across. Its very edge is left out.
fn colors_on(picture: Picture, layer: Layer, column: Int, row: Int) -> Set<Int> {
  left = if layer == :low { 70 } else { 1148 }
  colors_in(picture, left + column * 24 + 1, 230 + row * 24 + 1, 22, 22)
}

// An open floor has 35% of a week's color, which a browser may round either way.
fn is_tint_of(seen: Int, color: Int) -> Bool {
  [0, 8, 16].all(shift => {
    wanted = 0.35 * F64((color >> shift) & 255) + 0.65 * F64((paper >> shift) & 255)
    F64((seen >> shift) & 255).is_near(wanted, 2.0)
  })
}

// Each sheet has its own layer of a tile, unless that's solid.
fn spot_shown(home: Home, layer: Layer, column: Int, row: Int) -> Spot? {
  other: Layer = if layer == :low { :high } else { :low }
  [at(column, row, layer: layer), at(column, row, layer: other)].first_where(
    spot => home.house.layout.spaces[spot] != (Space {})
  )
}

test "every tile of the saved picture has the colors of just the weeks in which it's reached" {
  set_time_limit(5m)
  number = each(3, 500, 999)
  (home, picture) = (build(number), saved_picture(number))
  expect (picture.width, picture.height) == (2226, 1398)
  for layer in Layer.all {
    var floor_weeks = Map<Spot, Set<Age>>()
    for row in 0..rows {
      for column in 0..columns {
        colors = colors_on(picture, layer, column, row)
        bright = Age.all.filter(age => colors.has(week_colors[Int(age)]))
        spot = spot_shown(home, layer, column, row) else {
          expect bright == []
          continue
        }

        ages = home.house.ages_open_alone(spot)
        if ages.size == 7 {
          expect bright == [] and colors.has(paper)
        } else if home.place_at(spot)?.fit != :roomy {
          dots = home.playground.ages_needing_cushion(spot)
          weeks = Age.all.filter(age => ages.has(age) or dots.has(age))
          expect (column, row, bright) == (column, row, weeks)
        } else {
          // A floor's stripes are too broad for one tile to have them all.
          pale = Age.all.filter(age => colors.any(seen => is_tint_of(seen, week_colors[Int(age)])))
          expect bright == [] and pale.size > 0 and pale.all(age => ages.has(age))
          first = home.place_of.find(home.place_of[spot]) else panic("it's one of them")
          for age in pale { floor_weeks.get_or_insert(first, Set()).add(age) }
        }
      }
    }

    // The porch and the three rooms upstairs.
    expect floor_weeks.size == 4
    for spot, seen in floor_weeks { expect seen == Set.of(home.house.ages_open_alone(spot)) }
  }
}

test "the saved picture has a key to its colors, and shows what was found and nothing else" {
  set_time_limit(3m)
  picture = saved_picture(27, found: [:cheese, :red_sock])
  expect List.filled_by(8, i => picture.color_at(269 + 220 * i, 1054)) == week_colors[..] + [paper]

  (cheese, red_sock, garden_sock) = (0xf5c542, 0xd9483b, 0x5f9a4c)
  expect colors_on(picture, :low, 26, 15).has(cheese)
  expect colors_on(picture, :low, 24, 18).has(red_sock)
  expect colors_in(picture, 1026, 1170, 76, 76).has(cheese)
  expect colors_in(picture, 1124, 1170, 76, 76).has(red_sock)
  expect not colors_in(picture, 0, 0, picture.width, picture.height).has(garden_sock)
}

test "the saved picture explains its dots, and has the cushion and just the toys that were found" {
  set_time_limit(3m)
  picture = saved_picture(27, found: [:cheese], toys: [:ball])
  (ball, duck, cushion) = (0xb5d334, 0xffd83d, 0xc2477f)
  expect Layer.all.all(layer => colors_on(picture, layer, 20, 25).has(cushion))
  expect colors_in(picture, 1075, 1270, 76, 76).has(ball)
  expect not colors_in(picture, 0, 0, picture.width, picture.height).has(duck)

  // The ball's mark doesn't hide the footstool's dots.
  for color in [ball, week_colors[1], week_colors[2]] {
    expect colors_on(picture, :high, 12, 15).has(color)
  }

  expect picture.color_at(563, 1104) == week_colors[1] and picture.color_at(1463, 1114) == cushion
  expect marks_in(picture, Area { left: 595, top: 1094, right: 1440, bottom: 1134 }).size > 30
}

test "the saved picture's words are right" {
  expect summary(build(27), :ten, [:keepsake(:red_sock), :keepsake(:cheese), :toy(:rope)])
    == "House No. 27, at 10 weeks old, with 2 of 21 keepsakes and 1 of 5 toys"
  expect (heading(:low), heading(:high)) == ("Underneath", "On top")
  expect Age.all.map(age => key_label(age)).join(", ")
    == "8 weeks, 9 weeks, 10 weeks, 11 weeks, 12 weeks, 13 weeks, 14 weeks"
  expect key_label(none) == "Always"
}

fn width_of(marks: [Area]) -> Int { marks[marks.size - 1].right - marks[0].left }

// Machines differ in their fonts, so words are told apart by their lengths and their holes.
test "in the saved picture, each word is beside the sheet or the dot that it's about" {
  set_time_limit(3m)
  picture = saved_picture(27, found: [:red_sock, :cheese])
  [summary_width, left_width, right_width] = [
    Area { left: 0, top: 118, right: 2226, bottom: 160 },
    Area { left: 70, top: 180, right: 1078, bottom: 224 },
    Area { left: 1148, top: 180, right: 2156, bottom: 224 },
  ].map(area => width_of(marks_in(picture, area))) else panic("there are three")
  expect summary_width > 3 * left_width and 2 * left_width > 3 * right_width

  // Each number is all that's before the widest gap. It's given as the holes in each of its digits.
  labels = List.filled_by(8, i => {
    marks_in(picture, Area { left: 288 + 220 * i, top: 1034, right: 468 + 220 * i, bottom: 1074 })
  })

  numbers = labels[..7].map(marks => {
    digits = [1, 2, 3].max_by(i => marks[i].left - marks[i - 1].right) else panic("there are three")
    marks[..digits].map(digit => holes_in(picture, digit))
  })

  expect numbers == [[2], [1], [0, 1], [0, 0], [0, 0], [0, 0], [0, 1]]
  expect width_of(labels[7]) < width_of(labels[2])
}
