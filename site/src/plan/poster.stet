// The keepsake plan as a picture to keep: both sheets, their key, and all that was found.
import browser
import ../art/brush { Pen, dot, ink, placed }
import ../art/figures { draw_cushion, draw_treasure }
import ../home/home { Home }
import ../rules/age { Age }
import ../rules/game { Game }
import ../rules/keepsake { Keepsake }
import ../rules/layout { Layer }
import ../rules/toy { Toy }
import ../rules/treasure { Treasure, by_kind }
import ./drawing { draw_sheet, draw_tile_dots, sheet_height, sheet_width }
import ./sheet { Sheet, always_color, dots_key, week_color }

const margin = 70.0
const sheets_top = 230.0
pub const poster_width = 2.0 * sheet_width + 3.0 * margin
pub const poster_height = sheets_top + sheet_height + 400.0

pub fn draw_poster(pen: Pen, home: Home, game: Game) {
  found = game.found()
  pen.fill_style = "#f9eed8"
  pen.fill_rect(0, 0, poster_width, poster_height)
  write(pen, "The House at Puppy Height", poster_width / 2.0, 76.0, "bold 64px")
  write(pen, summary(home, game.age, found), poster_width / 2.0, 138.0, "italic 30px")
  for layer in Layer.all {
    sheet = Sheet { layer }
    placed(pen, margin + F64(Int(layer)) * (sheet_width + margin), sheets_top, 1.0, () => {
      write(pen, heading(layer), sheet_width / 2.0, -28.0, "bold 30px")
      draw_sheet(pen, home, sheet, found, game.cushion_spot())
    })
  }

  draw_key(pen, sheets_top + sheet_height + 56.0)
  draw_cushion_key(pen, sheets_top + sheet_height + 116.0)
  (keepsakes, toys) = by_kind(found)
  draw_row(pen, keepsakes, poster_height - 190.0)
  draw_row(pen, toys, poster_height - 90.0)
}

fn draw_row(pen: Pen, found: [Treasure], y: F64) {
  for i, treasure in found {
    x = poster_width / 2.0 + (F64(i) - F64(found.size - 1) / 2.0) * 98.0
    placed(pen, x, y, 38.0, () => draw_treasure(pen, treasure))
  }
}

fn summary(home: Home, age: Age, found: [Treasure]) -> Text {
  (keepsakes, toys) = by_kind(found)
  tally = "{keepsakes.size} of {Keepsake.all.size} keepsakes and {toys.size} of {Toy.all.size} toys"
  "House No. {home.number}, at {age.weeks} weeks old, with {tally}"
}

table heading(layer: Layer) -> Str {
  :low  => "Underneath"
  :high => "On top"
}

fn key_label(age: Age?) -> Text { age.map(it => "{it.weeks} weeks") else "Always" }

fn draw_key(pen: Pen, y: F64) {
  for i in 0..=Age.all.size {
    x = poster_width / 2.0 + (F64(i) - F64(Age.all.size) / 2.0) * 220.0
    age = Age.all.get(i)
    dot(pen, x - 74.0, y, 17.0, ink)
    dot(pen, x - 74.0, y, 15.0, age.map(it => week_color(it)) else always_color)
    write(pen, key_label(age), x + 8.0, y, "26px")
  }
}

fn draw_cushion_key(pen: Pen, y: F64) {
  middle = poster_width / 2.0
  placed(pen, middle - 540.0, y, 1.5, () => draw_tile_dots(pen, [
    week_color(:nine), week_color(:ten),
  ]))
  write(pen, dots_key, middle - 150.0, y, "26px")
  placed(pen, middle + 350.0, y, 18.0, () => draw_cushion(pen))
  write(pen, "The cushion", middle + 460.0, y, "26px")
}

fn write(pen: Pen, text: Str, x: F64, y: F64, style: Str) {
  pen.font = "{style} Georgia, serif"
  pen.text_align = :center
  pen.text_baseline = :middle
  pen.fill_style = ink
  pen.fill_text(text, x, y)
}
