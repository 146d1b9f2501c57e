import test_tabs { css, wait }
import ../rules/samples { at }
import ../visits { east, hold, visit }

with test_tabs

test "nosing under the dresser finds the red sock, once, and it stays found" {
  tab = visit(:eight, at(22, 18), east, found: [:toast, :cheese])
  expect tab.texts(css(".tally li")) == ["Socks: 0/7", "Crumbs: 2/7", "Warm spots: 0/7"]
  hold(tab, "up", 600ms)
  expect tab.texts(css(".find h3")) == ["The red sock"]
  wait(5s)
  hold(tab, "down", 1s)
  hold(tab, "up", 1s)
  expect tab.count(css(".find")) == 0
  tab.reload()
  expect tab.texts(css(".tally li")) == ["Socks: 1/7", "Crumbs: 2/7", "Warm spots: 0/7"]
}
