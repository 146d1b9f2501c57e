import test_tabs { BrowserTab, css, wait }
import ../rules/samples { at }
import ../visits { east, visit }

with test_tabs

// Whether the view is the sock's red anywhere down a line, just left of its middle.
fn shows_red(tab: BrowserTab) -> Bool {
  tab.resize(800, 600)
  wait(400ms)
  List
    .filled_by(8, i => tab.color_at(css("#view"), 388.0, 330.0 + 10.0 * F64(i)))
    .any(color => (color.r, color.g, color.b) == (0xd9, 0x48, 0x3b))
}

test "the red sock is drawn under the dresser until it's found" {
  before = visit(:eight, at(21, 18), east)
  expect shows_red(before)
  before.close()
  expect not shows_red(visit(:eight, at(21, 18), east, found: [:red_sock]))
}
