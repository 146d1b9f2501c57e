import test_tabs { BrowserTab, css, wait }
import ../rules/samples { at }
import ../visits { north, visit }

with test_tabs

const plan = css(".album canvas")

fn open_plan() -> BrowserTab {
  tab = visit(:eight, at(21, 22), north)
  tab.click("Keepsake plan")
  wait(200ms)
  tab
}

// The weeks whose colors are on the plan, from one corner of a tile to the other.
fn weeks_on(tab: BrowserTab, column: Int, row: Int) -> List<Int> {
  size = tab.bounding_box(plan).width / 42.0
  seen = List.filled_by(22, i => {
    share = 0.1 + 0.8 * F64(i) / 21.0
    color = tab.color_at(plan, (F64(column) + share) * size, (F64(row) + share) * size)
    "#{color.r.hex(2)}{color.g.hex(2)}{color.b.hex(2)}"
  })

  Age.all.filter(age => seen.has(week_color(age))).map(age => age.weeks)
}

test "the plan has a stripe for each week in which a place can be reached" {
  set_time_limit(2m)
  tab = open_plan()
  expect weeks_on(tab, 23, 17) == [8]      // Under the dresser.
  expect weeks_on(tab, 3, 23) == [8, 9]    // Under the sofa.
  expect weeks_on(tab, 37, 7) == [10, 11]  // Under the bed, which is upstairs.
  expect weeks_on(tab, 21, 20) == []       // The hall is always open, and so is plain.
  tab.click("On top")
  expect weeks_on(tab, 3, 23) == [13, 14]
  expect weeks_on(tab, 37, 7) == [14]
}

test "the plan can show one week alone" {
  set_time_limit(2m)
  tab = open_plan()
  tab.click("9 weeks")
  expect weeks_on(tab, 3, 23) == [9] and weeks_on(tab, 23, 17) == []
}

test "pointing at a place gives its inches and its weeks" {
  tab = open_plan()
  size = tab.bounding_box(plan).width / 42.0
  tab.point_at(plan, 3.5 * size, 23.5 * size)
  expect tab.texts(css(".pointed > *")) == ["Under the sofa", "9 in high", "8 to 9 weeks"]
  tab.focus("On top")
  tab.press("enter")
  expect tab.texts(css(".pointed > *")) == ["On the sofa", "16 in up", "13 to 14 weeks"]
}
