import test_tabs { BrowserTab, css, wait }
import ../rules/age { Age }
import ../rules/samples { at }
import ../visits { east, visit }

with test_tabs

// Whether the view is the sock's red anywhere down a line, just left of its middle.
fn shows_red(tab: BrowserTab) -> Bool {
  tab.resize(800, 600)
  wait(400ms)
  List
    .filled_by(8, i => tab.color_at(css("#view"), 388.0, 330.0 + 10.0 * F64(i)))
    .any(color => (color.r, color.g, color.b) == (0xd9, 0x48, 0x3b))
}

test "the red sock is drawn under the dresser until it's found" {
  before = visit(:eight, at(22, 18), east)
  expect shows_red(before)
  before.close()
  expect not shows_red(visit(:eight, at(22, 18), east, found: [:red_sock]))
}

// The first row of pixels at the view's middle, going up from its lower part, that isn't the wood
// of the hall's floor.
fn foot_of_wall(age: Age) -> Int {
  tab = visit(age, at(20, 20), east)
  tab.resize(800, 600)
  wait(600ms)
  row = List.filled_by(80, i => 420 - i).first_where(y => {
    color = tab.color_at(css("#view"), 400.0, F64(y))
    color.b > 170
  })

  tab.close()
  row else panic("there's no skirting board")
}

// The wall is 54 inches away, so an inch on it is 400 / 54 pixels, and its white starts 0.4 inches
// up. The eye is 1.5 inches below the puppy's height, and the horizon is at 322 and then at 235.
test "the view rises as the puppy grows" {
  set_time_limit(2m)
  expect (foot_of_wall(:eight) - (322 + 38)).abs() <= 2
  expect (foot_of_wall(:fourteen) - (235 + 127)).abs() <= 2
}
