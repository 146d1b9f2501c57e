// Picking the cushion up, putting it down and climbing on it.
import test_tabs { css, open_tab, wait }
import ../rules/age { Age }
import ../rules/cushion { Cushion }
import ../rules/samples { at }
import ../visits { east, hold, north, place, saved_spots, sleep_till_morning, south, visit, west }

with test_tabs

const pick_up = "Pick up the cushion"
const put_down = "Put down the cushion"

const help =
  "It lifts you 5 in, to reach toys. Stand on it and press Pick up (C), then put it down "
    + "on open floor. Carried, it's 9 in wide."

const refusal = "The cushion needs open floor."

test "at eight weeks C does nothing, and next morning the cushion is beside the basket" {
  tab = visit(:eight, at(20, 25), north)
  before = tab.screen()
  tab.press("c")
  expect tab.screen() == before and not tab.is_visible(pick_up)
  sleep_till_morning(tab)
  expect tab.has_text(css("dialog"), "There's a cushion beside your basket. {help}")
  tab.click("Get up")
  expect saved_spots(tab) == (at(20, 25), :lying(at(20, 25))) and tab.is_enabled(pick_up)
}

test "How to play explains the cushion" {
  tab = visit(:twelve, at(21, 22), north)
  tab.click("How to play")
  expect tab.has_text(css("dialog"), "At nine weeks you get a cushion. {help}")
}

test "the cushion is only picked up from on top of it, and is carried to where it's put down" {
  tab = visit(:nine, at(20, 26), north)
  tab.press("c")
  expect tab.is_disabled(pick_up) and tab.count(css(".barrier")) == 0
  hold(tab, "up", 200ms)
  tab.click(pick_up)
  expect saved_spots(tab) == (at(20, 25), :carried)
  hold(tab, "up", 1s)
  tab.click(put_down)
  (spot, cushion) = saved_spots(tab)
  expect spot != at(20, 25) and cushion == :lying(spot)
}

test "at nine weeks the cushion is a step to the footstool and the armchair, to sleep on" {
  tab = visit(:nine, at(12, 16), north, cushion: :carried)
  hold(tab, "up", 1s)
  expect tab.texts(css(".barrier > *"))
    == ["On the footstool: 9 in up, and you can jump 5 in.", "Try the cushion"]
  tab.press("c")
  expect tab.count(css(".barrier")) == 0
  hold(tab, "up", 3s)
  expect place(tab) == "On the armchair"
  tab.reload()
  expect place(tab) == "On the armchair" and saved_spots(tab).1 == :lying(at(12, 16))
  sleep_till_morning(tab)
  expect tab.count(css(".carried")) == 0
  tab.click("Get up")
  expect place(tab) == "On the armchair"
  hold(tab, "down", 3s)
  expect place(tab) == "The living room"
}

test "from the cushion, the sofa is an inch too high at eleven weeks, and not at twelve" {
  age = each(Age.eleven, Age.twelve)
  tab = visit(age, at(5, 23), west, cushion: :lying(at(5, 23)))
  hold(tab, "up", 1s)
  expect (place(tab) == "On the sofa") == (age == :twelve)
  expect tab.is_visible("On the sofa: 11 in up, and you can jump 10 in.") == (age == :eleven)
}

test "the cat flap stops the cushion, and the puppy too while the cushion lies in front of it" {
  tab = visit(:ten, at(29, 24), south, cushion: :carried)
  hold(tab, "up", 1s)
  expect tab.texts(css(".barrier span"))
    == ["The cat flap: 7 in wide, and the cushion is 9 in wide."]
  tab.press("c")
  hold(tab, "up", 1s)
  expect tab.texts(css(".barrier span")) == ["The cat flap: 6 in high, and you're 11 in tall."]
  tab.close()

  clear = visit(:ten, at(29, 23), south, cushion: :lying(at(29, 23)))
  hold(clear, "up", 2s)
  expect place(clear) == "The porch"
}

test "the cushion isn't put down under a table, on a stair, in the basket or on the hearth" {
  spot =
    each(at(32, 19), at(18, 18, layer: :high), at(21, 25, layer: :high), at(12, 26, layer: :high))
  tab = visit(:ten, spot, north, cushion: :carried)
  tab.press("c")
  expect tab.is_visible(refusal) and tab.is_enabled(put_down)
  expect saved_spots(tab) == (spot, :carried)
  wait(5s)
  expect not tab.is_visible(refusal)
}

test "the cushion is put down on a rug, on the door mat and in doorways" {
  spot = each(at(5, 20), at(18, 26), at(25, 22), at(18, 11))
  tab = visit(:ten, spot, north, cushion: :carried)
  tab.press("c")
  expect not tab.is_visible(refusal) and saved_spots(tab) == (spot, :lying(spot))
}

test "the cushion stays where it is overnight, even in the mouth of a puppy that's carried to bed" {
  cushion = each(Cushion.carried, Cushion.lying(at(30, 22)))
  tab = visit(:nine, at(3, 23), north, cushion: cushion)
  sleep_till_morning(tab)
  expect tab.count(css(".carried")) == 1 and saved_spots(tab) == (at(21, 25, layer: :high), cushion)
}

test "two tabs have the same cushion" {
  first = visit(:nine, at(20, 25), east)
  second = open_tab("/")
  second.set_frame_rate(5)
  first.press("c")
  wait(1s)
  second.click(put_down)
  wait(1s)
  expect first.is_enabled(pick_up) and saved_spots(first).1 == :lying(at(20, 25))
}
