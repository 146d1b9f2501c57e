const floor = Space { ceiling: 96, width: 12 }

test "a gap as high as the puppy lets it in, and one inch less doesn't" {
  expect obstacle(:nine, floor, Space { ceiling: 9, width: 12 }) is none
  expect obstacle(:nine, floor, Space { ceiling: 8, width: 12 }) == some(:too_low(8))
}

test "a gap as wide as the puppy lets it in, and one inch less doesn't" {
  expect obstacle(:ten, floor, Space { ..floor, width: 7 }) is none
  expect obstacle(:ten, floor, Space { ..floor, width: 6 }) == some(:too_narrow(6))
}

test "the puppy jumps up and down as far as its jump, and not an inch more" {
  expect obstacle(:eleven, floor, Space { ..floor, level: 10 }) is none
  expect obstacle(:eleven, Space { ..floor, level: 10 }, floor) is none
  expect obstacle(:eleven, floor, Space { ..floor, level: 11 }) == some(:too_high(11))
  expect obstacle(:eleven, Space { ..floor, level: 11 }, floor) == some(:too_far_down(11))
}

test "there's no room to jump from under a table" {
  under_table = Space { ceiling: 14, width: 12 }
  expect obstacle(:eleven, under_table, Space { ..floor, level: 5 }) == some(:too_low(9))
}

test "the end of one row isn't beside the start of the next" {
  last = spot_at(columns - 1, 3, :low) else panic("on the grid")
  first = spot_at(0, 4, :low) else panic("on the grid")
  expect not are_side_by_side(last, first) and not neighbors(last).has(first)
}
