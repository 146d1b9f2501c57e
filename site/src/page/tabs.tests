// Tabs that share one game.
import json
import test_tabs { TabStorageArea, role, wait }
import ../play/saved { Find, Outing, Saved }
import ../rules/samples { at }
import ../visits {
  age_shown, east, hint_shown, hold, move_house, move_in, north, open_second_tab, place,
  socks_shown, tally, visit,
}
import ./saves { cut_off, open_with, save_at }
import ./welcome { Exit, apology, close_welcome, house_named, is_welcoming }

with test_tabs

test "two tabs have the same puppy" {
  first = visit(:eight, at(23, 22), east)
  second = open_second_tab()
  hold(first, "up", 1s)
  expect place(second) == "The kitchen"
  hold(second, "down", 2s)
  expect place(first) == "The hall"
}

test "a tab drops its scent when another finds the keepsake, sleeps or moves house" {
  set_time_limit(2m)
  first = visit(:eight, at(22, 18), east)
  second = open_second_tab()
  first.click("Sniff")
  expect hint_shown(first) == "You smell a sock, 2 feet away."
  match each("finds", "sleeps", "moves") {
    "finds" => hold(second, "up", 1s)
    "sleeps" => for button in ["Sleep", "Sleep anyway"] { second.click(button) }
    else => move_house(second, 3)
  }

  wait(3s)
  expect hint_shown(first) == "" and first.is_enabled("Sniff")
  expect place(first) == place(second) and age_shown(first) == age_shown(second)
  expect tally(first) == tally(second)
}

test "a question about a week that another tab has slept through is withdrawn" {
  first = visit(:eight, at(21, 22), north, found: [:red_sock])
  second = open_second_tab()
  first.click("Sleep")
  second.click("Sleep")
  second.click("Sleep and grow")
  wait(3s)
  expect first.count(role(:dialog)) == 0 and age_shown(first) == "9 weeks old"
}

test "two tabs that both follow a scent lose no find between them" {
  first = visit(:eight, at(21, 22), east)
  second = open_second_tab()
  second.set_frame_rate(7)
  for button in ["Sniff", "Follow"] {
    for tab in [first, second] { tab.click(button) }
  }

  wait(9s)
  for tab in [first, second] {
    expect tally(tab) == ["Socks: 1/7", "Crumbs: 0/7", "Warm spots: 0/7", "Toys: 0/5"]
  }
}

test "a tab that missed a save while it was frozen catches up, and doesn't save over it" {
  tab = visit(:eight, at(21, 22), east)
  tab.hide()
  finds: List<Find> = [Find { keepsake: :hearth, age: :nine }]
  newer = Saved { outing: Outing { house: 27, age: :ten, spot: at(21, 22), heading: east, finds } }
  tab.store(:unsent, "puppy", json.encode(newer), is_heard: false)
  tab.show()
  hold(tab, "up", 1s)
  tab.reload()
  expect age_shown(tab) == "10 weeks old"
  expect tally(tab) == ["Socks: 0/7", "Crumbs: 0/7", "Warm spots: 1/7", "Toys: 0/5"]
}

test "closing a second tab's first welcome keeps the first tab's house and its find" {
  set_time_limit(2m)
  first = open_with(each(none, some(cut_off)), none)
  second = open_second_tab()
  expect is_welcoming(second)
  first.click("Another house")
  move_in(first, 27)
  for button in ["Sniff", "Follow"] { first.click(button) }
  wait(6s)
  expect not second.is_visible(apology)
  close_welcome(second, :button)
  second.reload()
  for tab in [first, second] {
    expect socks_shown(tab) == "Socks: 1/7" and house_named(tab) == "No. 27."
  }
}

test "closing the welcome keeps a game that this tab hasn't heard of" {
  set_time_limit(2m)
  tab = open_with(none, none)
  area = each(TabStorageArea.unsent, TabStorageArea.local)
  tab.store(area, "puppy", save_at(:twelve), is_heard: false)
  close_welcome(tab, each(Exit.all))
  expect age_shown(tab) == "12 weeks old"
  tab.reload()
  expect age_shown(tab) == "12 weeks old" and house_named(tab) == "No. 27."
}

test "closing a second tab's welcome keeps a game that only the first tab still has" {
  set_time_limit(2m)
  harm = each("never saved", "damaged", "removed")
  first = match harm {
    "never saved" => {
      tab = open_with(none, none)
      tab.set_storage_full(true)
      for button in ["Start exploring", "Sleep", "Sleep anyway"] { tab.click(button) }
      wait(3s)
      tab.click("Get up")
      tab.set_storage_full(false)
      tab
    }
    else => {
      tab = if each(true, false) {
        visit(:nine, at(21, 22), east)
      } else {
        visit(:eight, at(21, 22), east, found: [:red_sock])
      }

      tab.store(
        :unsent,
        "puppy",
        if harm == "damaged" { cut_off } else { none },
        is_heard: each(true, false),
      )
      tab
    }
  }

  before = (age_shown(first), socks_shown(first))
  second = open_second_tab()
  expect is_welcoming(second)
  close_welcome(second, :button)

  // A tab whose save has failed hears of no others, and tries again at its next step.
  if harm == "never saved" { hold(first, "up", 600ms) }
  second.reload()
  for tab in [first, second] { expect (age_shown(tab), socks_shown(tab)) == before }
}
