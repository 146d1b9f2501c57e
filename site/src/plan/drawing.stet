// Draws a sheet of the keepsake plan.
import browser
import math { pi }
import ../art/brush { Pen, dot, ink, placed }
import ../art/figures { draw_cushion, draw_treasure }
import ../home/geometry { Area, Frame, Side }
import ../home/home { Home }
import ../home/rooms { Room }
import ../rules/keepsake { Keepsake }
import ../rules/layout { Spot, column_of, columns, row_of, rows }
import ../rules/treasure { Treasure }
import ./sheet { Sheet }

// The size of a tile, and of the whole sheet.
pub const square = 24.0
pub const sheet_width = F64(columns) * square
pub const sheet_height = F64(rows) * square

// Seven stripes fit across the corners of one tile, so the smallest place shows all its weeks.
const stripe_width = 6.5

const wall_color = "#6d4c41"
const furniture_color = "#a08a7b"
const paper = "#fffaf0"

const grid = Area { left: 0, top: 0, right: columns, bottom: rows }

// A whole sheet, with its names and with all that has been found.
pub fn draw_sheet(pen: Pen, home: Home, sheet: Sheet, found: [Treasure], cushion: Spot?) {
  draw_weeks(pen, home, sheet)
  draw_finds(pen, home, sheet, found)
  draw_names(pen, home, found)
  mark_cushion(pen, cushion)
}

pub fn draw_thumbnail(pen: Pen, home: Home, sheet: Sheet, cushion: Spot?) {
  draw_weeks(pen, home, sheet)
  mark_cushion(pen, cushion)
}

// The house, with the stripes and the dots that say when each place can be reached.
fn draw_weeks(pen: Pen, home: Home, sheet: Sheet) {
  draw_places(pen, home, sheet)
  draw_dots(pen, home, sheet)
}

fn draw_places(pen: Pen, home: Home, sheet: Sheet) {
  for room in home.plan.rooms { fill_area(pen, room.area.grown(1), wall_color) }
  for room in home.plan.rooms { fill_area(pen, room.area, furniture_color) }

  var spots_in = Map<Int, List<Spot>>()
  for (column, row) in grid.tiles() {
    spot = sheet.spot_on(home, column, row) else continue
    index = home.place_of[spot] else panic("a sheet shows no solid spot")
    spots_in.get_or_insert(index, []).push(spot)
  }

  for place, spots in spots_in {
    is_floor = home.places[place].fit == :roomy
    draw_place(pen, spots, sheet.colors(home, spots[0]), is_floor)
    if not is_floor { draw_border(pen, spots) }
  }
}

fn fill_area(pen: Pen, area: Area, color: Str) {
  pen.fill_style = color
  pen.fill_rect(
    F64(area.left) * square,
    F64(area.top) * square,
    F64(area.width()) * square,
    F64(area.depth()) * square,
  )
}

fn tile_of(spot: Spot) -> Area {
  (left, top) = (column_of(spot), row_of(spot))
  Area { left, top, right: left + 1, bottom: top + 1 }
}

// An open floor is paler than the nooks in it, and has broader stripes.
fn draw_place(pen: Pen, spots: [Spot], colors: [Text], is_floor: Bool) {
  var bounds = tile_of(spots[0])
  pen.save()
  pen.begin_path()
  for spot in spots {
    bounds = bounds.joined(tile_of(spot))
    pen.rect(F64(column_of(spot)) * square, F64(row_of(spot)) * square, square, square)
  }

  pen.clip()
  fill_area(pen, bounds, paper)
  pen.global_alpha = if is_floor { 0.35 } else { 1.0 }
  if colors.size == 1 {
    fill_area(pen, bounds, colors[0])
  } else {
    draw_stripes(pen, bounds, colors, if is_floor { square } else { stripe_width })
  }

  pen.restore()
}

// The stripes are counted from the sheet's corner, so that they run on from room to room.
fn draw_stripes(pen: Pen, bounds: Area, colors: [Text], width: F64) {
  first = (F64(bounds.left + bounds.top) * square / width).floor().to_int_clamped(0, 999)
  last = (F64(bounds.right + bounds.bottom) * square / width).floor().to_int_clamped(0, 999)
  pen.transform(1, 0, -1, 1, 0, 0)
  for i in first..=last {
    pen.fill_style = colors[i % colors.size]
    pen.fill_rect(F64(i) * width, F64(bounds.top) * square, width, F64(bounds.depth()) * square)
  }
}

fn draw_border(pen: Pen, spots: [Spot]) {
  pen.stroke_style = ink
  pen.line_width = 1.5
  pen.line_cap = :round
  pen.begin_path()
  for spot in spots {
    for side in Side.all {
      if spots.any(other => tile_of(other).has(column_of(spot) + side.dx, row_of(spot) + side.dy)) {
        continue
      }

      edge = tile_of(spot).from_wall(side)
      pen.move_to(F64(edge.column) * square, F64(edge.row) * square)
      pen.line_to(F64(edge.column + edge.along.dx) * square, F64(edge.row + edge.along.dy) * square)
    }
  }

  pen.stroke()
}

// Each room is named on an outside wall, and each large piece of furniture along one row.
fn draw_names(pen: Pen, home: Home, found: [Treasure]) {
  pen.text_baseline = :middle
  pen.text_align = :center
  pen.fill_style = paper
  pen.font = "italic 19px Georgia, serif"
  for room in home.plan.rooms {
    along_back(pen, named_wall(room), () => pen.fill_text(room.kind.title, 0, 1))
  }

  pen.font = "bold 13px system-ui, sans-serif"
  for piece in home.pieces {
    if piece.kind.shape is :flat | :gap or (piece.frame.wide < 3 and piece.kind != :basket) {
      continue
    }

    name = piece.kind.noun.cut(' ').1 else piece.kind.noun
    row = clear_row(home, piece.frame, found) else continue
    along_back(pen, row, () => draw_label(pen, name, F64(piece.frame.wide) * square - 4.0))
  }
}

// Its back row is the wall that has the room's name, and it faces into the room.
pub fn named_wall(room: Room) -> Frame {
  room.area.grown(1).from_wall(room.outside.last() else :south)
}

// The first row of a frame where no keepsake's mark could be under a name, and if possible no toy's
// is. An unfound toy moves no name, which would give it away.
fn clear_row(home: Home, frame: Frame, found: [Treasure]) -> Frame? {
  spots = Keepsake.all.map(keepsake => home.house.spot_of(keepsake))
  marked = found.map(treasure => home.playground.hiding_spot(treasure))
  List
    .filled_by(frame.deep, v => frame.part(0, v, frame.wide, 1))
    .filter(row => not spots.any(spot => row.area().overlaps(tile_of(spot))))
    .min_by(row => marked.count(spot => row.area().overlaps(tile_of(spot))))
}

// Draws from the middle of a frame's back row, turned to run along it.
fn along_back(pen: Pen, frame: Frame, draw: fn()) {
  back = frame.part(0, 0, frame.wide, 1).area()
  (x, y) = (F64(back.left + back.right) / 2.0, F64(back.top + back.bottom) / 2.0)
  placed(pen, x * square, y * square, 1.0, () => {
    if back.width() == 1 { pen.rotate(-pi / 2.0) }
    draw()
  })
}

fn draw_label(pen: Pen, text: Str, most_width: F64) {
  pen.line_join = :round
  pen.line_width = 3.5
  pen.stroke_style = paper
  pen.stroke_text(text, 0, 0, max_width: most_width)
  pen.fill_style = ink
  pen.fill_text(text, 0, 0, max_width: most_width)
}

// Marks where each of these was found, if that spot is on this sheet.
fn draw_finds(pen: Pen, home: Home, sheet: Sheet, found: [Treasure]) {
  for treasure in found {
    spot = home.playground.hiding_spot(treasure)
    if sheet.spot_on(home, column_of(spot), row_of(spot)) != spot { continue }
    on_tile(pen, spot, 1.0, () => {
      dot(pen, 0.0, 0.0, 11.25, paper)
      draw_tile_dots(pen, sheet.dots(home, spot))
      placed(pen, 0.0, 0.0, 9.0, () => draw_treasure(pen, treasure))
    })
  }
}

fn mark_cushion(pen: Pen, cushion: Spot?) {
  if cushion is some(spot) { on_tile(pen, spot, 12.0, () => draw_cushion(pen)) }
}

fn draw_dots(pen: Pen, home: Home, sheet: Sheet) {
  for (column, row) in grid.tiles() {
    spot = sheet.spot_on(home, column, row) else continue
    colors = sheet.dots(home, spot)
    if not colors.is_empty() { on_tile(pen, spot, 1.0, () => draw_tile_dots(pen, colors)) }
  }
}

// From the middle of a tile. They go in two of its corners, to show beside a name or a find.
pub fn draw_tile_dots(pen: Pen, colors: [Text]) {
  // The puppy's jump gains more than the cushion's 5 inches in any three weeks, so the cushion
  // opens a spot two weeks early at most. That isn't proved, but home/home.tests checks every spot
  // of all 999 houses.
  require colors.size <= 2

  for i, color in colors {
    offset = [-6.8, 6.8][i]
    dot(pen, offset, offset, 4.8, ink)
    dot(pen, offset, offset, 3.8, color)
  }
}

fn on_tile(pen: Pen, spot: Spot, size: F64, draw: fn()) {
  placed(pen, (F64(column_of(spot)) + 0.5) * square, (F64(row_of(spot)) + 0.5) * square, size, draw)
}
