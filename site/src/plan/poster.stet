// The keepsake plan as a picture to keep: both sheets, their key, and all that was found.
import browser
import ../art/brush { Pen, dot, ink, placed }
import ../art/figures { draw_keepsake }
import ../home/home { Home }
import ../rules/age { Age }
import ../rules/keepsake { Keepsake }
import ../rules/layout { Layer }
import ./drawing { draw_finds, draw_names, draw_sheet, sheet_height, sheet_width }
import ./sheet { Sheet, always_color, week_color }

const margin = 70.0
const sheets_top = 230.0
pub const poster_width = 2.0 * sheet_width + 3.0 * margin
pub const poster_height = sheets_top + sheet_height + 250.0

pub fn draw_poster(pen: Pen, home: Home, age: Age, found: [Keepsake]) {
  pen.fill_style = "#f9eed8"
  pen.fill_rect(0, 0, poster_width, poster_height)
  write(pen, "The House at Puppy Height", poster_width / 2.0, 76.0, "bold 64px")
  write(pen, summary(home, age, found), poster_width / 2.0, 138.0, "italic 30px")
  for layer in Layer.all {
    sheet = Sheet { layer }
    placed(pen, margin + F64(Int(layer)) * (sheet_width + margin), sheets_top, 1.0, () => {
      write(pen, heading(layer), sheet_width / 2.0, -28.0, "bold 30px")
      draw_sheet(pen, home, sheet)
      draw_names(pen, home)
      draw_finds(pen, home, sheet, found)
    })
  }

  draw_key(pen, sheets_top + sheet_height + 56.0)
  for i, keepsake in found {
    x = poster_width / 2.0 + (F64(i) - F64(found.size - 1) / 2.0) * 98.0
    placed(pen, x, poster_height - 100.0, 38.0, () => draw_keepsake(pen, keepsake))
  }
}

fn summary(home: Home, age: Age, found: [Keepsake]) -> Text {
  tally = "{found.size} of {Keepsake.all.size} keepsakes"
  "House No. {home.number}, at {age.weeks} weeks old, with {tally}"
}

table heading(layer: Layer) -> Str {
  :low  => "Underneath"
  :high => "On top"
}

fn key_label(age: Age?) -> Text { age.map(it => "{it.weeks} weeks") else "Always" }

fn draw_key(pen: Pen, y: F64) {
  for i in 0..=Age.all.size {
    x = poster_width / 2.0 + (F64(i) - F64(Age.all.size) / 2.0) * 220.0
    age = Age.all.get(i)
    dot(pen, x - 74.0, y, 17.0, ink)
    dot(pen, x - 74.0, y, 15.0, age.map(it => week_color(it)) else always_color)
    write(pen, key_label(age), x + 8.0, y, "26px")
  }
}

fn write(pen: Pen, text: Str, x: F64, y: F64, style: Str) {
  pen.font = "{style} Georgia, serif"
  pen.text_align = :center
  pen.text_baseline = :middle
  pen.fill_style = ink
  pen.fill_text(text, x, y)
}
