import json
import test_tabs { css, wait }
import ../play/saved { Find }
import ../rules/samples { at }
import ../visits {
  age_shown, card_shown, east, hint_shown, hold, move_house, open_saved, open_second_tab, place,
  tally, visit,
}

with test_tabs

test "a reload finds the puppy where it was" {
  tab = visit(:twelve, at(23, 22), east)
  hold(tab, "up", 1s)
  tab.reload()
  expect place(tab) == "The kitchen" and age_shown(tab) == "12 weeks old"
  expect tab.texts(css(".tag dd")) == ["15 in", "9 in", "13 in"]
}

// A test can't kill the browser, but `:unsent` is the one area that Stet brings back after that.
test "a find is saved where it outlasts a browser that's killed" {
  tab = visit(:eight, at(22, 18), east)
  hold(tab, "up", 1s)
  expect (tab.stored(:unsent, "puppy") else "").contains("red_sock")
}

test "a puppy that was saved where it can't be is put in its basket" {
  expect place(visit(:twelve, each(at(23, 17), at(0, 0)), east)) == "In your basket"
}

test "a puppy that was saved on an unfound keepsake has found it, and sniffs out the next" {
  tab = visit(:eight, at(24, 18), east)
  expect place(tab) == "Under the dresser"
  tab.click("Sniff")
  expect hint_shown(tab).contains("You smell") and not hint_shown(tab).contains(" 0 feet")
  expect tally(tab) == ["Socks: 1/7", "Crumbs: 0/7", "Warm spots: 0/7", "Toys: 0/5"]
  tab.click("Follow")
  wait(9s)
  tab.reload()
  expect tally(tab) == ["Socks: 2/7", "Crumbs: 0/7", "Warm spots: 0/7", "Toys: 0/5"]
}

test "a puppy that was saved with an enormous heading can still turn" {
  set_time_limit(2m)
  tab = visit(:eight, at(21, 22), each(1e18, -1e308))
  before = tab.attribute(css(".corner .marker"), "style")
  hold(tab, "right", 600ms)
  expect tab.attribute(css(".corner .marker"), "style") != before
}

test "a save from the first version is still read, and played on from" {
  tab = open_saved(
    `{"outing": {"house": 27, "age": "ten", "spot": 1890, "heading": 0, `
      + `"finds": [{"keepsake": "hearth", "age": "nine"}]}}`,
    area: :local,
  )
  expect place(tab) == "The hall" and age_shown(tab) == "10 weeks old"
  hold(tab, "up", 2s)
  tab.reload()
  expect place(tab) == "The kitchen" and age_shown(tab) == "10 weeks old"
  expect tally(tab) == ["Socks: 0/7", "Crumbs: 0/7", "Warm spots: 1/7", "Toys: 0/5"]
}

test "a save that can't be read gives a new puppy" {
  tab = open_saved(
    each(
      `{"outing": {"house": 0}}`,
      `{"outing": {"house": 27, "age": "ten", "spot": 2688, "heading": 0, "finds": []}}`,
      `{"outing": {"house": 27, "age": "ten", "spot": 1890, "heading": 1e999, "finds": []}}`,
    )
  )
  expect place(tab) == "In your basket" and age_shown(tab) == "8 weeks old"
}

test "two tabs have the same puppy" {
  first = visit(:eight, at(23, 22), east)
  second = open_second_tab()
  hold(first, "up", 1s)
  expect place(second) == "The kitchen"
  hold(second, "down", 2s)
  expect place(first) == "The hall"
}

test "the game goes on when nothing can be saved" {
  tab = visit(:eight, at(22, 18), east)
  tab.set_storage_full(true)
  hold(tab, "up", 1s)
  expect card_shown(tab) == "The red sock"
  tab.click("Sleep")
  tab.click("Sleep and grow")
  wait(3s)
  expect age_shown(tab) == "9 weeks old"

  // Coming back to the tab doesn't take the puppy back to its last save.
  tab.hide()
  tab.show()
  wait(1s)
  expect age_shown(tab) == "9 weeks old"
}

test "a tab drops its scent when another finds the keepsake, sleeps or moves house" {
  set_time_limit(2m)
  first = visit(:eight, at(22, 18), east)
  second = open_second_tab()
  first.click("Sniff")
  expect hint_shown(first) == "You smell a sock, 2 feet away."
  match each("finds", "sleeps", "moves") {
    "finds" => hold(second, "up", 1s)
    "sleeps" => for button in ["Sleep", "Sleep anyway"] { second.click(button) }
    else => move_house(second, 3)
  }

  wait(3s)
  expect hint_shown(first) == "" and first.is_enabled("Sniff")
  expect place(first) == place(second) and age_shown(first) == age_shown(second)
  expect tally(first) == tally(second)
}

test "two tabs that both follow a scent lose no find between them" {
  first = visit(:eight, at(21, 22), east)
  second = open_second_tab()
  second.set_frame_rate(7)
  for button in ["Sniff", "Follow"] {
    for tab in [first, second] { tab.click(button) }
  }

  wait(9s)
  for tab in [first, second] {
    expect tally(tab) == ["Socks: 1/7", "Crumbs: 0/7", "Warm spots: 0/7", "Toys: 0/5"]
  }
}

test "a tab that missed a save while it was frozen catches up, and doesn't save over it" {
  tab = visit(:eight, at(21, 22), east)
  tab.hide()
  finds: List<Find> = [Find { keepsake: :hearth, age: :nine }]
  newer = Saved { outing: Outing { house: 27, age: :ten, spot: at(21, 22), heading: east, finds } }
  tab.store(:unsent, "puppy", json.encode(newer), is_heard: false)
  tab.show()
  hold(tab, "up", 1s)
  tab.reload()
  expect age_shown(tab) == "10 weeks old"
  expect tally(tab) == ["Socks: 0/7", "Crumbs: 0/7", "Warm spots: 1/7", "Toys: 0/5"]
}
