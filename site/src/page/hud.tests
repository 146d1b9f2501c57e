import test_tabs { css, wait }
import ../rules/keepsake { Keepsake }
import ../rules/samples { at }
import ../visits { east, hold, north, place, visit, west }

with test_tabs

test "nosing under the dresser finds the red sock, once, and it stays found" {
  tab = visit(:eight, at(22, 18), east, found: [:toast, :cheese])
  expect tab.texts(css(".tally li"))
    == ["Socks: 0/7", "Crumbs: 2/7", "Warm spots: 0/7", "Toys: 0/5"]
  hold(tab, "up", 1s)
  expect tab.texts(css(".find h3")) == ["The red sock"]
  wait(5s)
  hold(tab, "down", 1s)
  hold(tab, "up", 1s)
  expect tab.count(css(".find")) == 0
  tab.reload()
  expect tab.texts(css(".tally li"))
    == ["Socks: 1/7", "Crumbs: 2/7", "Warm spots: 0/7", "Toys: 0/5"]
}

test "a sniff finds the nearest keepsake, and following it gets there" {
  // The sock is three tiles east and four north.
  tab = visit(:eight, at(21, 22), north)
  tab.click("Sniff")
  expect tab.texts(css(".hint p")) == ["You smell a sock, 7 feet away."]
  tab.click("Follow")
  wait(4s)
  expect tab.texts(css(".find h3")) == ["The red sock"] and place(tab) == "Under the dresser"
  expect tab.count(css(".hint p")) == 0 and tab.is_enabled("Sniff")
}

test "steering takes over from following" {
  tab = visit(:eight, at(21, 24), north)
  tab.press("f")
  tab.press("f")
  expect tab.is_visible("Stop")
  hold(tab, "left", 400ms)
  wait(5s)
  expect tab.is_visible("Follow") and tab.count(css(".find")) == 0
}

test "keeping on looking leads to what would be outgrown, and not to what's nearest" {
  tab = visit(:nine, at(21, 18), north, found: [:popcorn])
  tab.click("Sniff")
  expect tab.has_text(css(".hint p"), "a sock")
  tab.click("Sleep")
  tab.click("Keep looking")
  tab.click("Follow")
  wait(9s)
  expect tab.texts(css(".find h3")) == ["A crumb of cheese"]
}

test "the keys still work once the last find has disabled the button that had the focus" {
  tab = visit(:eight, at(22, 18), east, found: Keepsake.all.filter(it => it != :red_sock))
  tab.click("Sniff")
  tab.click("Follow")
  wait(2s)
  expect tab.is_disabled("Sniff") and place(tab) == "Under the dresser"
  hold(tab, "down", 1s)
  expect place(tab) == "The hall"
}

test "with nothing in reach, there's nothing to sniff, and a nap is suggested" {
  tab = visit(:eight, at(21, 22), north, found: Keepsake.all.filter(it => it != :hearth))
  expect tab.is_disabled("Sniff") and tab.has_text(css(".hint p"), "Time for a nap?")
  tab.press("f")
  expect tab.is_disabled("Sniff")
}

test "the arrow points along the scent" {
  // The way to the sock is due east, which is a quarter turn to the right.
  tab = visit(:eight, at(21, 18), north, found: [:striped_sock])
  tab.click("Sniff")
  expect (tab.attribute(css(".needle"), "style") else "").contains("rotate: 1.570")
}

test "a scent doesn't last the night, since its way may have closed" {
  tab = visit(:eight, at(21, 22), north)
  tab.click("Sniff")
  expect tab.count(css(".hint p")) == 1
  tab.click("Sleep")
  tab.click("Sleep anyway")
  wait(3s)
  tab.click("Get up")
  expect tab.count(css(".hint p")) == 0 and tab.is_enabled("Sniff")
}

test "on a small phone held sideways, the week that the sofa opens isn't under a button" {
  tab = visit(:ten, at(5, 23), west)
  tab.resize(568, 280)
  hold(tab, "up", 600ms)
  outlook = tab.bounding_box(css(".barrier small", text: "Opens at 13 weeks"))
  expect not outlook.overlaps(tab.bounding_box("Sleep"))
}
