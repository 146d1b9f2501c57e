import json
import test_tabs { BrowserTab, TabStorageArea, css, role, wait }
import ../play/saved { Outing, Saved }
import ../rules/age { Age }
import ../rules/samples { at }
import ../visits {
  age_shown, east, hold, move_in, open_saved, open_second_tab, place, socks_shown, visit,
}

with test_tabs

const apology = "Your saved game couldn't be read, so this is a new puppy."
const cut_off = `{"outing": {"house": 412, "age": "thirteen", "spot": 18`

fn save_at(age: Age) -> Text {
  json.encode(Saved {
    outing: Outing { house: 27, age, spot: at(21, 22), heading: east, finds: [] },
  })
}

// Opens the page with this version's save, and with one that an earlier version left.
fn open_with(newer: Str?, older: Str?) -> BrowserTab {
  tab = open_saved(older, area: :local)
  tab.store(:unsent, "puppy", newer, is_heard: false)
  tab.reload()
  wait(400ms)
  tab
}

fn is_welcoming(tab: BrowserTab) -> Bool { tab.is_visible(role(:dialog, "How to play")) }

// This leaves the screen that names the house showing.
fn house_named(tab: BrowserTab) -> Text {
  if not is_welcoming(tab) { tab.click("How to play") }
  tab.click("Another house")
  tab.texts(css("dialog p"))[0].cut_text("This is house ").1 else panic("it names the house")
}

test "a save that's cut off gives a new puppy, and the welcome says why" {
  tab = open_with(cut_off, each(none, some(save_at(:ten))))
  for _ in 0..2 {
    expect is_welcoming(tab) and age_shown(tab) == "8 weeks old" and tab.is_visible(apology)
    expect tab.stored(:unsent, "puppy") == cut_off
    tab.reload()
  }
}

test "an earlier version's save alone is played on from, with no apology" {
  tab = open_with(none, save_at(:ten))
  expect not is_welcoming(tab) and age_shown(tab) == "10 weeks old"
  tab.click("How to play")
  expect not tab.is_visible(apology) and house_named(tab) == "No. 27."
}

test "a first visit has no apology" {
  tab = open_with(none, none)
  expect is_welcoming(tab) and not tab.is_visible(apology)
}

// What may have become of a save. One that's `misspelled` is good JSON, with no game in it.
type Fate = missing | whole | emptied | cut_short | misspelled | out_of_range

fn left_of(save: Str, fate: Fate) -> Text? {
  match fate {
    :missing => none
    :whole => save
    :emptied => ""
    :cut_short => save[..save.size - 1]
    :misspelled => save.replace("outing", "ou#ing")
    :out_of_range => save.replace("27", "2700")
  }
}

test "the page opens on the newest save, or else says that it's lost and leaves it be" {
  set_time_limit(2m)
  (newer, older) = (each(Fate.all), each(Fate.all))
  (newer_text, older_text) = (left_of(save_at(:twelve), newer), left_of(save_at(:ten), older))
  tab = open_with(newer_text, older_text)
  (weeks, is_lost) = match (newer, older) {
    (:whole, _) => (12, false)
    (:missing, :whole) => (10, false)
    (:missing, :missing) => (8, false)
    else => (8, true)
  }

  expect age_shown(tab) == "{weeks} weeks old" and is_welcoming(tab) == (weeks == 8)
  expect tab.is_visible(apology) == is_lost
  expect tab.stored(:unsent, "puppy") == newer_text and tab.stored(:local, "puppy") == older_text
}

test "a save that's damaged during play leaves the game as it is" {
  tab = open_with(save_at(:twelve), save_at(:ten))
  tab.store(:unsent, "puppy", cut_off)
  tab.click("How to play")
  expect age_shown(tab) == "12 weeks old" and not tab.is_visible(apology)
}

// Every way that leads from the welcome to the game behind it.
type Exit = button | escape | click_outside | stay_here | escape_from_moving

fn close_welcome(tab: BrowserTab, exit: Exit) {
  if exit is :stay_here | :escape_from_moving { tab.click("Another house") }
  match exit {
    :button => tab.click("Start exploring")
    :stay_here => tab.click("Stay here")
    :escape | :escape_from_moving => tab.press("escape")
    :click_outside => {
      tab.point_at(role(:dialog), 5.0, -50.0)
      tab.pointer_down()
      tab.pointer_up()
    }
  }

  wait(400ms)
  expect tab.count(role(:dialog)) == 0
}

test "a first visit keeps its house, however the welcome is closed" {
  set_time_limit(2m)
  tab = open_with(none, none)
  close_welcome(tab, each(Exit.all))
  house = house_named(tab)
  tab.reload()
  expect not is_welcoming(tab) and place(tab) == "In your basket" and house_named(tab) == house
}

test "the apology ends when the new game is started" {
  tab = open_with(cut_off, each(none, some(save_at(:ten))))
  tab.click("Start exploring")
  for _ in 0..2 {
    tab.click("How to play")
    expect age_shown(tab) == "8 weeks old" and not tab.is_visible(apology)
    tab.reload()
  }
}

test "a damaged save is left alone while another house is only being thought about" {
  tab = open_with(cut_off, none)
  tab.click("Another house")
  tab.reload()
  expect tab.is_visible(apology) and tab.stored(:unsent, "puppy") == cut_off
}

test "closing a second tab's first welcome keeps the first tab's house and its find" {
  set_time_limit(2m)
  first = open_with(each(none, some(cut_off)), none)
  second = open_second_tab()
  expect is_welcoming(second)
  first.click("Another house")
  move_in(first, 27)
  for button in ["Sniff", "Follow"] { first.click(button) }
  wait(6s)
  expect not second.is_visible(apology)
  close_welcome(second, :button)
  second.reload()
  for tab in [first, second] {
    expect socks_shown(tab) == "Socks: 1/7" and house_named(tab) == "No. 27."
  }
}

test "closing the welcome keeps a game that this tab hasn't heard of" {
  set_time_limit(2m)
  tab = open_with(none, none)
  area = each(TabStorageArea.unsent, TabStorageArea.local)
  tab.store(area, "puppy", save_at(:twelve), is_heard: false)
  close_welcome(tab, each(Exit.all))
  expect age_shown(tab) == "12 weeks old"
  tab.reload()
  expect age_shown(tab) == "12 weeks old" and house_named(tab) == "No. 27."
}

test "closing the welcome keeps a find that couldn't be saved" {
  tab = visit(:eight, at(22, 18), east)
  tab.set_storage_full(true)
  hold(tab, "up", 1s)
  tab.click("How to play")
  close_welcome(tab, :button)
  expect socks_shown(tab) == "Socks: 1/7"
}

test "a new game that can't be saved goes on, and so do the damaged save and the apology" {
  tab = open_with(cut_off, none)
  tab.set_storage_full(true)
  tab.click("Start exploring")
  for button in ["Sleep", "Sleep anyway"] { tab.click(button) }
  wait(3s)
  for button in ["Get up", "How to play"] { tab.click(button) }
  expect tab.is_visible(apology)
  tab.click("Start exploring")
  expect age_shown(tab) == "9 weeks old" and tab.stored(:unsent, "puppy") == cut_off
}

test "closing a second tab's welcome keeps a game that only the first tab still has" {
  set_time_limit(2m)
  harm = each("never saved", "damaged", "removed")
  first = match harm {
    "never saved" => {
      tab = open_with(none, none)
      tab.set_storage_full(true)
      for button in ["Start exploring", "Sleep", "Sleep anyway"] { tab.click(button) }
      wait(3s)
      tab.click("Get up")
      tab.set_storage_full(false)
      tab
    }
    else => {
      tab = if each(true, false) {
        visit(:nine, at(21, 22), east)
      } else {
        visit(:eight, at(21, 22), east, found: [:red_sock])
      }

      tab.store(
        :unsent,
        "puppy",
        if harm == "damaged" { cut_off } else { none },
        is_heard: each(true, false),
      )
      tab
    }
  }

  before = (age_shown(first), socks_shown(first))
  second = open_second_tab()
  expect is_welcoming(second)
  close_welcome(second, :button)

  // A tab whose save has failed hears of no others, and tries again at its next step.
  if harm == "never saved" { hold(first, "up", 600ms) }
  second.reload()
  for tab in [first, second] { expect (age_shown(tab), socks_shown(tab)) == before }
}

test "closing the welcome keeps a game whose save has gone, though an earlier version's is there" {
  tab = open_with(save_at(:twelve), save_at(:ten))
  tab.click("How to play")
  tab.store(:unsent, "puppy", each(none, some(cut_off)), is_heard: false)
  close_welcome(tab, :button)
  expect age_shown(tab) == "12 weeks old"
}
