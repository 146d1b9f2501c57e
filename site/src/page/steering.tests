import math { pi }
import test_tabs { css, wait }
import ../rules/age { Age }
import ../rules/samples { at }
import ../visits { east, hold, north, place, visit }

with test_tabs

test "at eight weeks the puppy crawls under the dresser, and at nine it's told why it can't" {
  small = visit(:eight, at(22, 19), east)
  hold(small, "up", 1s)
  expect place(small) == "Under the dresser" and small.count(css(".barrier")) == 0
  small.close()

  larger = visit(:nine, at(22, 19), east)
  hold(larger, "w", 1s)
  expect place(larger) == "The hall"
  expect larger.texts(css(".barrier span"))
    == ["Under the dresser: 8 in high, and you're 9 in tall."]
  expect larger.texts(css(".barrier small")) == ["Outgrown"]
  hold(larger, "down", 600ms)
  expect larger.count(css(".barrier")) == 0
}

test "at nine weeks one stair is too much, and at ten the puppy climbs them all" {
  small = visit(:nine, at(18, 21), north)
  hold(small, "up", 2s)
  expect small.texts(css(".barrier span")) == ["On the stairs: 7 in up, and you can jump 5 in."]
  small.close()

  larger = visit(:ten, at(18, 21), north)
  hold(larger, "up", 6s)
  expect place(larger) == "The landing"
}

test "at 45 degrees to the sofa, the puppy jumps onto it or is told why it can't" {
  large = visit(:thirteen, at(5, 21), 2.36)
  hold(large, "up", 1s)
  expect place(large) == "On the sofa"
  large.close()

  smaller = visit(:twelve, at(5, 21), 2.36)
  hold(smaller, "up", 1s)
  expect smaller.texts(css(".barrier span")) == [
    "Under the sofa: 9 in high, and you're 15 in tall.",
    "On the sofa: 16 in up, and you can jump 13 in.",
  ]
}

test "at 70 degrees to the sofa, the puppy slides along it and is told nothing" {
  tab = visit(each(Age.twelve, Age.thirteen), at(5, 21), 1.92)
  hold(tab, "up", 1s)
  expect place(tab) == "The living room" and tab.count(css(".barrier")) == 0
  expect (tab.stored(:unsent, "puppy") else "").contains(`"spot":` + "{at(5, 25)},")
}

test "in a corner, the wall doesn't hide the dresser's inches" {
  (spot, heading) = each((at(24, 20), -pi / 4.0), (at(24, 15), pi / 4.0))
  tab = visit(:nine, spot, heading)
  hold(tab, "up", 1s)
  expect tab.texts(css(".barrier span")) == ["Under the dresser: 8 in high, and you're 9 in tall."]
}

test "in a corner between two pieces, the puppy is told of the one that it faces more" {
  (heading, piece) = each((-0.85, "Under the armchair:"), (-0.72, "On the footstool:"))
  tab = visit(:ten, at(11, 15), heading)
  hold(tab, "up", 1s)
  expect tab.texts(css(".barrier strong")) == [piece]
}

test "the inches don't flicker while the puppy slides along the sofa" {
  tab = visit(:twelve, at(5, 21), 2.36)
  tab.set_frame_rate(60)
  tab.key_down("up")
  wait(400ms)
  always(() => tab.count(css(".barrier")) == 2, () => wait(700ms))
}

test "the right arrow turns to the right" {
  tab = visit(:eight, at(21, 22), north)
  hold(tab, "right", 600ms)
  hold(tab, "up", 3s)
  expect place(tab) == "The kitchen"
}

test "dragging up walks forward, until the finger is interrupted" {
  tab = visit(:eight, at(22, 22), east)
  tab.finger_down(css("#view"), 300.0, 400.0)
  tab.finger_move(css("#view"), 300.0, 300.0)
  wait(400ms)
  tab.cancel_touch()
  wait(3s)
  expect place(tab) == "The hall" and tab.count(css(".stick")) == 0

  tab.finger_down(css("#view"), 300.0, 400.0)
  tab.finger_move(css("#view"), 300.0, 300.0)
  wait(2s)
  expect place(tab) == "The kitchen" and tab.count(css(".stick")) == 1
}

test "a key that's held when the tab is hidden is let go" {
  tab = visit(:eight, at(20, 22), east)
  tab.key_down("up")
  tab.hide()
  tab.show()
  wait(3s)
  expect place(tab) == "The hall"
}
