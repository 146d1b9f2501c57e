import test_tabs { css, open_tab, role, wait }
import ../rules/samples { at }
import ../visits { age_shown, east, hold, north, place, visit }

with test_tabs

test "the puppy is warned of the sock that it would outgrow, and can keep looking" {
  tab = visit(:eight, at(22, 18), east)
  tab.click("Sleep")
  expect tab.texts(css("dialog h2")) == ["Wait! You'll outgrow 1 keepsake"]
  expect tab.texts(css(".at-risk strong")) == ["The red sock"]
  expect tab.texts(css(".at-risk small")) == ["Under the dresser (hall)"]

  // A hasty Enter is the safe answer.
  tab.press("enter")
  wait(3s)
  expect age_shown(tab) == "8 weeks old" and tab.count(role(:dialog)) == 0
}

test "the warning lists only what's unfound, and is for the last time" {
  tab = visit(:ten, at(21, 22), north, found: [:garden_sock])
  tab.press("z")
  expect tab.texts(css(".at-risk strong")) == ["The striped sock", "The seedlings' warm mat"]
  tab.click("Sleep anyway")
  wait(3s)
  tab.click("Get up")
  tab.press("z")
  expect tab.texts(css(".at-risk strong")) == ["The woolly sock", "The secret radiator"]
}

test "a puppy that sleeps under the dresser wakes up in its basket, and can walk away" {
  tab = visit(:eight, at(22, 18), east)
  hold(tab, "up", 1s)
  expect place(tab) == "Under the dresser"
  tab.click("Sleep")
  tab.click("Sleep and grow")
  wait(3s)
  expect tab.count(css(".carried")) == 1
  expect tab.texts(css("dialog dd")) == ["9 in", "6 in", "5 in"]
  expect tab.texts(css(".opened li")) == ["On the hearth"]
  expect tab.texts(css(".closed li")) == ["Under the dresser", "Under the armchair"]
  tab.click("Get up")
  expect place(tab) == "In your basket"
  hold(tab, "up", 1s)
  expect place(tab) == "The hall"
}

test "a puppy that sleeps in the open wakes up there, one week older however often it's asked" {
  tab = visit(:thirteen, at(21, 22), north, found: [:baby_sock])
  tab.click("Sleep")
  tab.click("Sleep and grow")
  tab.press("z")
  tab.press("enter")
  wait(3s)
  expect tab.count(css(".carried")) == 0 and place(tab) == "The hall"
  tab.reload()
  expect age_shown(tab) == "14 weeks old"
}

test "a key that's held at bedtime isn't still held afterward" {
  tab = visit(:eight, at(20, 22), east)
  tab.key_down("up")
  tab.press("z")
  tab.press("escape")
  wait(3s)
  expect place(tab) == "The hall"
}

test "a question about a week that another tab has slept through is withdrawn" {
  first = visit(:eight, at(21, 22), north, found: [:red_sock])
  second = open_tab("/")
  second.set_frame_rate(5)
  first.click("Sleep")
  second.click("Sleep")
  second.click("Sleep and grow")
  wait(3s)
  expect first.count(role(:dialog)) == 0 and age_shown(first) == "9 weeks old"
}
