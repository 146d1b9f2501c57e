import test_tabs { BrowserTab, TestColor, becomes_true, css, wait }
import ../home/home { build }
import ../rules/age { Age }
import ../rules/cushion { Cushion }
import ../rules/keepsake { Keepsake }
import ../rules/layout { Spot, column_of, row_of }
import ../rules/samples { at }
import ../rules/toy { Toy }
import ../scene/shapes { Point }
import ../visits { east, hint_shown, north, saved_spots, visit }

with test_tabs

// Whether the view is the sock's red anywhere down a line, just left of its middle.
fn shows_red(tab: BrowserTab) -> Bool {
  tab.resize(800, 600)
  wait(400ms)
  List
    .filled_by(8, i => tab.color_at(css("#view"), 388.0, 330.0 + 10.0 * F64(i)))
    .any(color => (color.r, color.g, color.b) == (0xd9, 0x48, 0x3b))
}

test "the red sock is drawn under the dresser until it's found" {
  before = visit(:eight, at(22, 18), east)
  expect shows_red(before)
  before.close()
  expect not shows_red(visit(:eight, at(22, 18), east, found: [:red_sock]))
}

// Whether the ball's green is over the footstool, as it's seen from three tiles south.
fn shows_ball(age: Age, toys: [Toy]) -> Bool {
  tab = visit(age, at(12, 18), north, toys: toys)
  tab.resize(800, 600)
  wait(1s)
  colors = List.filled_by(12, i => tab.color_at(css("#view"), 400.0, 220.0 + 10.0 * F64(i)))
  tab.close()
  colors.any(color => (color.r, color.g, color.b) == (0xb5, 0xd3, 0x34))
}

test "the ball is drawn at nine weeks only, and until it's found" {
  set_time_limit(2m)
  expect Age.all[..3].map(age => shows_ball(age, [])) == [false, true, false]
  expect not shows_ball(:nine, [:ball])
}

// The color of a keepsake that's four tiles east of the puppy, and those around it where it may
// glow and sparkle.
fn look_east_at(keepsake: Keepsake, age: Age, found: [Keepsake]) -> (TestColor, List<TestColor>) {
  house = build(27).house
  spot = house.spot_of(keepsake)
  from = at(column_of(spot) - 4, row_of(spot))
  tab = visit(age, from, east, found: found)
  tab.resize(800, 600)
  wait(2s)

  // At 48 inches, half of a keepsake's 5 inches is 21 pixels.
  below_eye =
    F64(age.height - 4 - house.layout.spaces[spot].level + house.layout.spaces[from].level)
  middle = 600.0 * (0.62 - 0.012 * F64(age.height)) + below_eye * 400.0 / 48.0
  colors = [(-0.3, 0.0), (1.4, 0.0), (-1.4, 0.0), (0.0, -1.4), (0.95, -0.8), (-1.15, -0.3)].map(
    ((x, y)) => tab.color_at(css("#view"), 400.0 + 21.0 * x, middle + 21.0 * y)
  )
  tab.close()
  (colors[0], colors[1..])
}

test "the red sock glows at eight weeks, and at nine it's faded and doesn't" {
  set_time_limit(2m)
  age = each(Age.eight, Age.nine)
  (sock, around) = look_east_at(:red_sock, age, [])
  (behind, bare) = look_east_at(:red_sock, age, [:red_sock])
  share = 1.0 - distance_from_red(sock) / distance_from_red(behind)
  if age == :eight {
    expect share == 1.0 and around[0] != bare[0]
  } else {
    expect 0.15 < share < 0.7 and around == bare
  }
}

test "a keepsake glows for just as long as there's a week left in which to get it" {
  set_time_limit(2m)
  (keepsake, age, can_be_had) = each(
    (Keepsake.hearth, Age.eight, true),        // It's out of reach until next week.
    (Keepsake.woolly_sock, Age.ten, true),     // It's in reach.
    (Keepsake.woolly_sock, Age.eleven, true),  // This is the last chance.
    (Keepsake.woolly_sock, Age.twelve, false),
    (Keepsake.toast, Age.fourteen, true),
  )
  (drawn, around) = look_east_at(keepsake, age, [])
  (behind, bare) = look_east_at(keepsake, age, [keepsake])
  expect drawn != behind and (around != bare) == can_be_had
}

// The first row of pixels at the view's middle, going up from its lower part, that isn't the wood
// of the hall's floor.
fn foot_of_wall(age: Age, cushion: Cushion = :not_yet) -> Int {
  tab = visit(age, at(20, 20), east, cushion: cushion)
  tab.resize(800, 600)
  wait(600ms)
  row = List.filled_by(80, i => 420 - i).first_where(y => {
    color = tab.color_at(css("#view"), 400.0, F64(y))
    color.b > 170
  })

  tab.close()
  row else panic("there's no skirting board")
}

// The wall is 54 inches away, so an inch on it is 400 / 54 pixels, and its white starts 0.4 inches
// up. The eye is 1.5 inches below the puppy's height, and the horizon is at 322 and then at 235.
test "the view rises as the puppy grows" {
  set_time_limit(2m)
  expect (foot_of_wall(:eight) - (322 + 38)).abs() <= 2
  expect (foot_of_wall(:fourteen) - (235 + 127)).abs() <= 2
}

test "the view rises by 5 inches on the cushion, and not when it's carried" {
  set_time_limit(2m)
  expect (foot_of_wall(:fourteen, cushion: :lying(at(20, 20))) - (235 + 164)).abs() <= 2
  expect (foot_of_wall(:fourteen, cushion: :carried) - (235 + 127)).abs() <= 2
}

// Whether the cushion's pink is on the floor ahead, in front of the nose, and beside it.
fn cushion_seen(tab: BrowserTab) -> (Bool, Bool, Bool) {
  wait(1s)
  [ahead, mouth, paws] = [(400.0, 380.0), (400.0, 465.0), (290.0, 550.0)].map(((x, y)) => {
    color = tab.color_at(css("#view"), x, y)
    color.r > 150 and color.b > color.g + 30
  }) else panic("there are three")

  (ahead, mouth, paws)
}

test "the cushion is seen on the floor, under the paws and in the mouth" {
  set_time_limit(2m)
  tab = visit(:nine, at(20, 22), east, cushion: :lying(at(23, 22)))
  tab.resize(800, 600)
  expect cushion_seen(tab) == (true, false, false)
  tab.key_down("up")
  expect becomes_true(3s, () => tab.is_visible("Pick up the cushion"))
  tab.key_up("up")
  expect cushion_seen(tab) == (false, false, true)
  tab.press("c")
  expect cushion_seen(tab) == (false, true, false)
  tab.press("c")
  expect cushion_seen(tab) == (false, false, true)
}

test "a fetched cushion is seen in the mouth, and no longer where it lay" {
  set_time_limit(2m)
  tab = visit(:nine, at(20, 22), east, cushion: :lying(at(23, 22)))
  tab.resize(800, 600)
  expect cushion_seen(tab) == (true, false, false)
  tab.press("c")
  expect cushion_seen(tab) == (false, true, false)
}

test "a carried cushion has the top of one on the floor, with all four buttons clear of the nose" {
  set_time_limit(2m)

  // Each has its buttons, and then the middle of its top.
  [lying, carried] = [
    (Cushion.lying(at(23, 22)), [(474, 404), (526, 404), (470, 420), (530, 420), (500, 412)]),
    (Cushion.carried, [(464, 468), (519, 462), (478, 488), (539, 482), (500, 475)]),
  ].map(((cushion, points)) => {
    tab = visit(:thirteen, at(20, 22), east, cushion: cushion)
    tab.resize(1000, 640)
    wait(1s)
    colors = points.map(((x, y)) => tab.color_at(css("#view"), F64(x), F64(y)))
    tab.close()
    colors
  }) else panic("there are two")

  expect carried == lying and carried.map(color => color.g > 220) == [true, true, true, true, false]
}

fn distance_from_red(color: TestColor) -> F64 {
  F64((color.r - 0xd9).abs() + (color.g - 0x48).abs() + (color.b - 0x3b).abs())
}

// The colors in a patch of air, four inches wide, at the height of a scent. It's seen by an
// eight-week-old in the middle of column 21 and row 22.
fn colors_over(tab: BrowserTab, heading: F64, column: F64, row: F64) -> List<TestColor> {
  camera = Camera(Point { x: 258.0, y: 270.0, z: 5.5 }, heading, 0.536, 800.0, 600.0)
  middle = camera.relative(Point { x: column * 12.0 + 6.0, y: row * 12.0 + 6.0, z: 2.2 })
  List.filled_by(13 * 5, i => {
    pixel = camera.pixel(middle + Point { x: F64(i % 13 - 6) / 3.0, z: F64(i / 13 - 2) / 4.0 })
    tab.color_at(css("#view"), pixel.x.clamp(0.0, 799.0), pixel.y.clamp(0.0, 599.0))
  })
}

// Sniffs, and gives how far that turns the air over each place to the sock's red, from 0 to 1.
fn sniff_and_look(tab: BrowserTab, heading: F64, places: [(F64, F64)]) -> List<F64> {
  tab.resize(800, 600)
  wait(400ms)
  before = places.map(((column, row)) => colors_over(tab, heading, column, row))
  tab.click("Sniff")
  expect hint_shown(tab) == "You smell a sock, 7 feet away."

  // The puffs drift, so each place is looked at a few times.
  var strengths = List.filled(places.size, 0.0)
  for _ in 0..4 {
    wait(200ms)
    for i, (column, row) in places {
      for j, color in colors_over(tab, heading, column, row) {
        share = 1.0 - distance_from_red(color) / distance_from_red(before[i][j])
        strengths[i] = max(strengths[i], share)
      }
    }
  }

  strengths
}

fn spots_followed(tab: BrowserTab) -> List<Spot> {
  var spots = Set<Spot>()
  tab.set_frame_rate(20)
  tab.click("Follow")
  while tab.is_visible("Stop") {
    wait(50ms)
    spots.add(saved_spots(tab).0)
  }

  spots.keys()
}

test "facing north, the end of the scent is faint, and Follow goes east and then north" {
  set_time_limit(2m)
  tab = visit(:eight, at(21, 22), north)
  [last, ahead] = sniff_and_look(tab, north, [(24.0, 18.75), (21.0, 20.0)]) else panic("two places")
  expect 0.1 < last < 0.45 and ahead == 0.0
  expect spots_followed(tab)
    == [21, 22, 23, 24].map(column => at(column, 22)) + [21, 20, 19, 18].map(row => at(24, row))
}

test "a scent's puffs start at the puppy's own tile, lie along its way, and fade toward the sock" {
  set_time_limit(2m)

  // From the same tile, but turned so that the whole way is in sight.
  heading = -0.5
  way = [(21.49, 22.0), (22.0, 22.0), (24.0, 22.0), (24.0, 21.0), (24.0, 20.0), (24.0, 19.0)]
  strengths = sniff_and_look(visit(:eight, at(21, 22), heading), heading, way)
  expect strengths.all(strength => strength > 0.1)

  // Going east, the puffs are seen one behind another, so only the first of those is compared.
  expect strengths[1] > strengths[5] and strengths[2] > strengths[3] > strengths[4] > strengths[5]
}
