import test_tabs { BoundingBox, BrowserTab, becomes_true, css, in_row, wait }
import ../home/geometry { Area }
import ../home/home { build }
import ../plan/sheet { shut_color, week_color }
import ../rules/age { Age }
import ../rules/cushion { Cushion }
import ../rules/keepsake { Keepsake }
import ../rules/samples { at }
import ../rules/toy { Toy }
import ../visits { north, nowhere, sleep_till_morning, visit }

with test_tabs

const plan = css(".album .plan-picture canvas")

fn open_plan() -> BrowserTab {
  tab = visit(:eight, at(21, 22), north)
  tab.click("Keepsake plan")
  wait(200ms)
  tab
}

fn color_on(tab: BrowserTab, canvas: Str, column: F64, row: F64) -> Text {
  size = tab.bounding_box(canvas).width / 42.0
  color = tab.color_at(canvas, column * size, row * size)
  "#{color.r.hex(2)}{color.g.hex(2)}{color.b.hex(2)}"
}

// The weeks whose colors are on the plan, from one corner of a tile to the other.
fn weeks_on(tab: BrowserTab, column: Int, row: Int) -> List<Int> {
  seen = List.filled_by(22, i => {
    share = 0.1 + 0.8 * F64(i) / 21.0
    color_on(tab, plan, F64(column) + share, F64(row) + share)
  })

  Age.all.filter(age => seen.has(week_color(age))).map(age => age.weeks)
}

// The dots are in two corners of a tile, so the stripes are read around a third.
fn stripes_and_dots(tab: BrowserTab, column: Int, row: Int) -> (List<Int>, List<Int>) {
  around = List.filled_by(12, i => (min(0.55 + 0.07 * F64(i), 0.9), max(0.07 * F64(i) - 0.3, 0.1)))
  [stripes, dots] = [around, [(0.22, 0.22), (0.78, 0.78)]].map(points => {
    seen = points.map(((x, y)) => color_on(tab, plan, F64(column) + x, F64(row) + y))
    Age.all.filter(age => seen.has(week_color(age))).map(age => age.weeks)
  }) else panic("there are two")

  (stripes, dots.filter(weeks => not stripes.has(weeks)))
}

test "the plan has a stripe for each week in which a place can be reached" {
  set_time_limit(2m)
  tab = open_plan()
  expect weeks_on(tab, 23, 17) == [8]      // Under the dresser.
  expect weeks_on(tab, 3, 23) == [8, 9]    // Under the sofa.
  expect weeks_on(tab, 37, 7) == [10, 11]  // Under the bed, which is upstairs.
  expect weeks_on(tab, 21, 20) == []       // The hall is always open, and so is plain.
  tab.click("On top")
  expect stripes_and_dots(tab, 3, 23) == ([13, 14], [12])
  expect stripes_and_dots(tab, 37, 7) == ([14], [12, 13])
}

test "the plan has a dot for each week that needs the cushion, wherever the cushion is" {
  set_time_limit(3m)
  tab = visit(:ten, at(21, 22), north, cushion: each(Cushion.carried, :lying(at(12, 16))))
  for button in ["Keepsake plan", "On top"] { tab.click(button) }
  expect tab.is_visible("A dot is a week in which only the cushion gets you there.")
  expect stripes_and_dots(tab, 3, 23) == ([13, 14], [12])
  expect stripes_and_dots(tab, 32, 19) == ([14], [12, 13])  // The kitchen table.
  expect stripes_and_dots(tab, 34, 27) == ([10], [])        // The seed tray.

  // The footstool and the bottom stair.
  expect [12.22, 12.78].map(it => color_on(tab, plan, it, it + 3.0))
    == [week_color(:nine), week_color(:ten)]
  expect weeks_on(tab, 18, 19).has(9) and not weeks_on(tab, 18, 18).has(9)

  tab.click("12 weeks")
  expect stripes_and_dots(tab, 32, 19) == ([], [12])
}

test "the plan marks the cushion and a toy that's found, and gives away no other toy" {
  set_time_limit(2m)
  tab = visit(:eleven, at(21, 22), north, cushion: :lying(at(30, 22)), toys: [:ball])
  expect color_on(tab, css(".corner .plan-picture canvas"), 30.5, 22.5).starts_with("#c")
  for button in ["Keepsake plan", "On top"] { tab.click(button) }
  expect color_on(tab, plan, 30.5, 22.5) == "#c2477f"
    and color_on(tab, plan, 20.5, 25.5) == "#fffaf0"
  expect color_on(tab, plan, 12.5, 15.3) == Toy.ball.color
  expect color_on(tab, plan, 21.5, 12.7) != Toy.duck.color
}

test "a fetch moves the plan's cushion from the landing to the puppy" {
  set_time_limit(2m)
  tab = visit(:eleven, at(23, 13), north, cushion: :lying(at(21, 1)))
  for is_fetched in [false, true] {
    if is_fetched { tab.click("Fetch the cushion") }
    expect color_on(tab, css(".corner .plan-picture canvas"), 21.5, 1.5).starts_with("#c")
      == not is_fetched
    tab.click("Keepsake plan")
    expect [(21.5, 1.5), (23.5, 13.5)].map(((x, y)) => color_on(tab, plan, x, y) == "#c2477f")
      == [not is_fetched, is_fetched]
    tab.press("escape")
  }
}

test "the plan can show one week alone" {
  set_time_limit(2m)
  tab = open_plan()
  tab.click("9 weeks")
  expect weeks_on(tab, 3, 23) == [9] and weeks_on(tab, 23, 17) == []
}

fn pointed_at(tab: BrowserTab, column: Int, row: Int) -> List<Text> {
  size = tab.bounding_box(plan).width / 42.0
  tab.point_at(plan, (F64(column) + 0.5) * size, (F64(row) + 0.5) * size)
  tab.texts(css(".pointed > *"))
}

test "pointing at a place gives its inches and its weeks" {
  tab = open_plan()
  expect pointed_at(tab, 3, 23) == ["Under the sofa", "9 in high", "8 to 9 weeks"]
  tab.focus("On top")
  tab.press("enter")
  expect tab.texts(css(".pointed > *"))
    == ["On the sofa", "16 in up", "13 to 14 weeks", "With the cushion: 12 weeks"]
  expect pointed_at(tab, 12, 15)[2..] == ["11 to 14 weeks", "With the cushion: 9 to 10 weeks"]
}

test "a tile with only one side to reach is on both sheets, and a wall has no inches" {
  tab = open_plan()
  prompt = "Point at a place to see its inches."
  expect tab.texts(css(".pointed > *")) == [prompt]
  tab.click("On top")
  expect pointed_at(tab, 23, 17) == ["Under the dresser", "8 in high", "Only at 8 weeks"]
  tab.click("Underneath")
  expect pointed_at(tab, 12, 15)
    == ["On the footstool", "9 in up", "11 to 14 weeks", "With the cushion: 9 to 10 weeks"]
  expect pointed_at(tab, 16, 15) == [prompt]
}

test "the table has the inches and the weeks of each place" {
  tab = open_plan()
  tab.click("Every place")
  cells = tab.texts(css(".places tbody td")).chunks(4).map(row => row.join(" | "))

  // From the hall to the nursery, the rooms have this many places each.
  expect cells.size == 7 + 10 + 8 + 3 + 2 + 5 + 3
  for line in [
    "The hall | Hall | Open floor | Every week",
    "Under the dresser | Hall | 8 in high | Only at 8 weeks",
    "The cat flap | Kitchen | 7 in wide | 8 to 10 weeks",
    // Its 7 inches are too much before 10 weeks, and after that the cat flap is too small.
    "On the seed tray | Porch | 7 in up | Only at 10 weeks",
    "Under the crib | Nursery | 18 in high | 10 to 13 weeks",
  ] {
    expect cells.has(line)
  }
}

test "on a laptop, the table doesn't cut a place's weeks short" {
  tab = open_plan()
  tab.resize(1366, 650)
  tab.click("Every place")
  expect not tab.overflows_horizontally(css(".places td", showing: "Only at 8 weeks"))
}

test "no words in the album are cut short, whatever the width of the window" {
  set_time_limit(3m)
  tab = open_plan()
  tab.click(each("Plan", "Keepsakes", "Every place"))
  for width in 320..=1200 by 40 {
    tab.resize(width, 900)
    is_cut = tab.overflows_horizontally(css(".album :is(td, li, .plan-key button, .pointed)"))
    expect (width, is_cut) == (width, false)
  }
}

test "on a phone, each room's name is large enough to read, on its own wall and over no floor" {
  set_time_limit(3m)
  number = each(27, 3, 500, 999)
  rooms = build(number).plan.rooms
  tab = visit(:eight, nowhere, north, house: number)
  tab.click("Keepsake plan")
  for (width, height) in [(390, 800), (320, 500), (740, 360)] {
    tab.resize(width, height)
    wait(200ms)
    expect tab.texts(css(".room-name")) == rooms.map(room => "{room.kind.title}")
    (sheet, frame) = (tab.bounding_box(plan), tab.bounding_box(css(".zoomable-frame")))
    names = tab.bounding_boxes(css(".room-name"))
    taken =
      rooms.map(room => box_of(room.area, sheet)) + tab.bounding_boxes(css(".zoomable button"))
    for i, name in names {
      // A line is 3 pixels taller than its letters' size, which has to be 12 or more.
      expect min(name.width, name.height) >= 15.0
      expect frame.x <= name.x <= frame.x + frame.width - name.width and frame.y <= name.y
      expect name.overlaps(box_of(rooms[i].area.grown(1), sheet))
      expect (taken + names).count(other => other.overlaps(name)) == 1
    }
  }

  // A laptop has room for the names that are painted on the walls.
  tab.resize(1366, 650)
  expect tab.texts(css(".room-name")) == []
}

// Where some tiles are on the screen, less half a pixel for rounding.
fn box_of(area: Area, sheet: BoundingBox) -> BoundingBox {
  size = sheet.width / 42.0
  BoundingBox {
    x: sheet.x + F64(area.left) * size + 0.5,
    y: sheet.y + F64(area.top) * size + 0.5,
    width: F64(area.width()) * size - 1.0,
    height: F64(area.depth()) * size - 1.0,
  }
}

// The ring is two pixels wide, and is drawn inside the tab.
test "every tab has room for the focus ring beside its words, whatever the width of the window" {
  set_time_limit(2m)
  tab = open_plan()
  for width in [320, 390, 700, 1280] {
    tab.resize(width, 800)
    words = tab.bounding_boxes(css(".album [role=tab] span"))
    expect words.size == 3 and not tab.overflows_horizontally(css(".album [role=tablist]"))
    for i, box in tab.bounding_boxes(css(".album [role=tab]")) {
      expect box.x + 4.0 <= words[i].x <= box.x + box.width - 4.0 - words[i].width
    }
  }
}

test "the shelf says how each keepsake stands" {
  tab = visit(:ten, at(21, 22), north, found: [:striped_sock])
  tab.press("m")
  tab.click("Keepsakes")
  expect tab.texts(css(".shelf section:first-child .prospect")) == [
    "Outgrown",
    "Last chance this week",
    "Found at 8 weeks",
    "In reach now",
    "Wait until 11 weeks",
    "In reach now",
    "In reach now",
  ]
}

pub fn toys_on_shelf(tab: BrowserTab) -> List<Text> {
  tab.press("m")
  tab.click("Keepsakes")
  tab.texts(css(".shelf .toys :is(h3, .prospect)"))
}

test "the shelf says how each toy stands" {
  tab = visit(:eleven, at(21, 22), north, toys: [:rope])
  expect toys_on_shelf(tab) == [
    "Toys: 1 of 5",
    "Put away",
    "Found at 10 weeks",
    "Last chance this week",
    "Wait until 12 weeks",
    "Wait until 13 weeks",
  ]
  expect tab.is_visible("Somebody left the rubber duck in the hall, 13 in up.")
}

test "a ball that's slept past is put away" {
  tab = visit(:nine, at(21, 22), north)
  sleep_till_morning(tab)
  tab.click("Get up")
  expect toys_on_shelf(tab)[1] == "Put away"
}

test "a grown puppy has no last chances, since it will outgrow nothing more" {
  tab = visit(:fourteen, at(21, 22), north)
  tab.press("m")
  tab.click("Keepsakes")
  expect tab.texts(in_row("A corner of toast", css(".prospect"))) == ["In reach now"]
  expect tab.count(css(".prospect", text: "In reach now")) == 10
}

test "the plan can be saved as a picture" {
  tab = open_plan()
  tab.click("Save as a picture")
  expect becomes_true(5s, () => tab.downloads().size == 1)
  expect tab.downloads()[0].name == "house-27.png" and tab.downloads()[0].body[1..4] == "PNG".bytes
}

test "the plan can be zoomed and dragged, and still says what's pointed at" {
  tab = open_plan()
  frame = css(".zoomable-frame")
  tab.click("Zoom in")
  wait(1s)
  before = tab.bounding_box(plan)
  tab.point_at(frame, 400.0, 300.0)
  tab.pointer_down()
  tab.point_at(frame, 300.0, 300.0)
  wait(1s)
  tab.pointer_up()
  after = tab.bounding_box(plan)
  expect after.x < before.x - 50.0
  tab.point_at(plan, 23.5 * after.width / 42.0, 17.5 * after.width / 42.0)
  expect tab.texts(css(".pointed strong")) == ["Under the dresser"]
}

test "the small plan shows what's open this week, and where the puppy is" {
  small = css(".corner .plan-picture canvas")
  tab = visit(:thirteen, at(30, 22), north)
  expect color_on(tab, small, 4.0, 23.5) == week_color(:thirteen)  // On the sofa.
  expect color_on(tab, small, 24.0, 18.0) == shut_color            // Under the dresser.

  (sheet, marker) = (tab.bounding_box(small), tab.bounding_box(css(".corner .marker")))
  expect ((marker.x + marker.width / 2.0 - sheet.x) / sheet.width * 42.0).is_near(30.5, 0.1)
  expect ((marker.y + marker.height / 2.0 - sheet.y) / sheet.height * 32.0).is_near(22.5, 0.1)
}

test "the plan marks where a keepsake was found, and gives away no others" {
  tab = visit(:eight, at(21, 22), north, found: [:cheese])
  tab.click("Keepsake plan")
  wait(200ms)
  expect color_on(tab, plan, 26.4, 15.65) == Keepsake.cheese.color
  expect color_on(tab, plan, 24.5, 18.1) == week_color(:eight)
}
