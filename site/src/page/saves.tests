// What is saved, and what the page opens on when a save is old, damaged or refused.
import json
import test_tabs { BrowserTab, css, wait }
import ../play/saved { Outing, Saved }
import ../rules/age { Age }
import ../rules/samples { at }
import ../visits {
  age_shown, card_shown, east, hint_shown, hold, open_saved, place, saved_spots, socks_shown, tally,
  visit,
}
import ./album { toys_on_shelf }
import ./welcome { apology, close_welcome, house_named, is_welcoming }

with test_tabs

pub const cut_off = `{"outing": {"house": 412, "age": "thirteen", "spot": 18`

pub fn save_at(age: Age) -> Text {
  json.encode(Saved {
    outing: Outing { house: 27, age, spot: at(21, 22), heading: east, finds: [] },
  })
}

// Opens the page with this version's save, and with one that an earlier version left.
pub fn open_with(newer: Str?, older: Str?) -> BrowserTab {
  tab = open_saved(older, area: :local)
  tab.store(:unsent, "puppy", newer, is_heard: false)
  tab.reload()
  wait(400ms)
  tab
}

test "a reload finds the puppy where it was" {
  tab = visit(:twelve, at(23, 22), east)
  hold(tab, "up", 1s)
  tab.reload()
  expect place(tab) == "The kitchen" and age_shown(tab) == "12 weeks old"
  expect tab.texts(css(".tag dd")) == ["15 in", "9 in", "13 in"]
}

// A test can't kill the browser, but `:unsent` is the one area that Stet brings back after that.
test "a find is saved where it outlasts a browser that's killed" {
  tab = visit(:eight, at(22, 18), east)
  hold(tab, "up", 1s)
  expect (tab.stored(:unsent, "puppy") else "").contains("red_sock")
}

test "a puppy that was saved where it can't be is put in its basket" {
  expect place(visit(:twelve, each(at(23, 17), at(0, 0)), east)) == "In your basket"
}

test "a puppy that was saved on an unfound keepsake has found it, and sniffs out the next" {
  tab = visit(:eight, at(24, 18), east)
  expect place(tab) == "Under the dresser"
  tab.click("Sniff")
  expect hint_shown(tab).contains("You smell") and not hint_shown(tab).contains(" 0 feet")
  expect tally(tab) == ["Socks: 1/7", "Crumbs: 0/7", "Warm spots: 0/7", "Toys: 0/5"]
  tab.click("Follow")
  wait(9s)
  tab.reload()
  expect tally(tab) == ["Socks: 2/7", "Crumbs: 0/7", "Warm spots: 0/7", "Toys: 0/5"]
}

test "a puppy that was saved with an enormous heading can still turn" {
  set_time_limit(2m)
  tab = visit(:eight, at(21, 22), each(1e18, -1e308))
  before = tab.attribute(css(".corner .marker"), "style")
  hold(tab, "right", 600ms)
  expect tab.attribute(css(".corner .marker"), "style") != before
}

test "a save from the first version is still read, and played on from" {
  tab = open_saved(
    `{"outing": {"house": 27, "age": "ten", "spot": 1890, "heading": 0, `
      + `"finds": [{"keepsake": "hearth", "age": "nine"}]}}`,
    area: :local,
  )
  expect place(tab) == "The hall" and age_shown(tab) == "10 weeks old"
  hold(tab, "up", 2s)
  tab.reload()
  expect place(tab) == "The kitchen" and age_shown(tab) == "10 weeks old"
  expect tally(tab) == ["Socks: 0/7", "Crumbs: 0/7", "Warm spots: 1/7", "Toys: 0/5"]
}

test "a save from before the cushion opens with its finds, and with earlier weeks' toys put away" {
  tab = open_saved(
    `{"outing": {"house": 27, "age": "twelve", "spot": 1890, "heading": 0, `
      + `"finds": [{"keepsake": "red_sock", "age": "eight"}]}, "is_stand_in": false}`
  )
  expect tally(tab) == ["Socks: 1/7", "Crumbs: 0/7", "Warm spots: 0/7", "Toys: 0/5"]
  expect toys_on_shelf(tab)[1..5] == ["Put away", "Put away", "Put away", "Last chance this week"]
  tab.press("escape")
  hold(tab, "up", 200ms)
  expect saved_spots(tab) == (at(22, 22), :lying(at(20, 25)))
}

test "a save that can't be read gives a new puppy" {
  tab = open_saved(
    each(
      `{"outing": {"house": 0}}`,
      `{"outing": {"house": 27, "age": "ten", "spot": 2688, "heading": 0, "finds": []}}`,
      `{"outing": {"house": 27, "age": "ten", "spot": 1890, "heading": 1e999, "finds": []}}`,
    )
  )
  expect place(tab) == "In your basket" and age_shown(tab) == "8 weeks old"
}

test "the game goes on when nothing can be saved" {
  tab = visit(:eight, at(22, 18), east)
  tab.set_storage_full(true)
  hold(tab, "up", 1s)
  expect card_shown(tab) == "The red sock"
  tab.click("Sleep")
  tab.click("Sleep and grow")
  wait(3s)
  expect age_shown(tab) == "9 weeks old"

  // Coming back to the tab doesn't take the puppy back to its last save.
  tab.hide()
  tab.show()
  wait(1s)
  expect age_shown(tab) == "9 weeks old"
}

test "a save that's cut off gives a new puppy, and the welcome says why" {
  tab = open_with(cut_off, each(none, some(save_at(:ten))))
  for _ in 0..2 {
    expect is_welcoming(tab) and age_shown(tab) == "8 weeks old" and tab.is_visible(apology)
    expect tab.stored(:unsent, "puppy") == cut_off
    tab.reload()
  }
}

test "an earlier version's save alone is played on from, with no apology" {
  tab = open_with(none, save_at(:ten))
  expect not is_welcoming(tab) and age_shown(tab) == "10 weeks old"
  tab.click("How to play")
  expect not tab.is_visible(apology) and house_named(tab) == "No. 27."
}

// What may have become of a save. One that's `misspelled` is good JSON, with no game in it.
type Fate = missing | whole | emptied | cut_short | misspelled | out_of_range

fn left_of(save: Str, fate: Fate) -> Text? {
  match fate {
    :missing => none
    :whole => save
    :emptied => ""
    :cut_short => save[..save.size - 1]
    :misspelled => save.replace("outing", "ou#ing")
    :out_of_range => save.replace("27", "2700")
  }
}

test "the page opens on the newest save, or else says that it's lost and leaves it be" {
  set_time_limit(2m)
  (newer, older) = (each(Fate.all), each(Fate.all))
  (newer_text, older_text) = (left_of(save_at(:twelve), newer), left_of(save_at(:ten), older))
  tab = open_with(newer_text, older_text)
  (weeks, is_lost) = match (newer, older) {
    (:whole, _) => (12, false)
    (:missing, :whole) => (10, false)
    (:missing, :missing) => (8, false)
    else => (8, true)
  }

  expect age_shown(tab) == "{weeks} weeks old" and is_welcoming(tab) == (weeks == 8)
  expect tab.is_visible(apology) == is_lost
  expect tab.stored(:unsent, "puppy") == newer_text and tab.stored(:local, "puppy") == older_text
}

test "a save that's damaged during play leaves the game as it is" {
  tab = open_with(save_at(:twelve), save_at(:ten))
  tab.store(:unsent, "puppy", cut_off)
  tab.click("How to play")
  expect age_shown(tab) == "12 weeks old" and not tab.is_visible(apology)
}

test "the apology ends when the new game is started" {
  tab = open_with(cut_off, each(none, some(save_at(:ten))))
  tab.click("Start exploring")
  for _ in 0..2 {
    tab.click("How to play")
    expect age_shown(tab) == "8 weeks old" and not tab.is_visible(apology)
    tab.reload()
  }
}

test "a damaged save is left alone while another house is only being thought about" {
  tab = open_with(cut_off, none)
  tab.click("Another house")
  tab.reload()
  expect tab.is_visible(apology) and tab.stored(:unsent, "puppy") == cut_off
}

test "closing the welcome keeps a find that couldn't be saved" {
  tab = visit(:eight, at(22, 18), east)
  tab.set_storage_full(true)
  hold(tab, "up", 1s)
  tab.click("How to play")
  close_welcome(tab, :button)
  expect socks_shown(tab) == "Socks: 1/7"
}

test "a new game that can't be saved goes on, and so do the damaged save and the apology" {
  tab = open_with(cut_off, none)
  tab.set_storage_full(true)
  tab.click("Start exploring")
  for button in ["Sleep", "Sleep anyway"] { tab.click(button) }
  wait(3s)
  for button in ["Get up", "How to play"] { tab.click(button) }
  expect tab.is_visible(apology)
  tab.click("Start exploring")
  expect age_shown(tab) == "9 weeks old" and tab.stored(:unsent, "puppy") == cut_off
}

test "closing the welcome keeps a game whose save has gone, though an earlier version's is there" {
  tab = open_with(save_at(:twelve), save_at(:ten))
  tab.click("How to play")
  tab.store(:unsent, "puppy", each(none, some(cut_off)), is_heard: false)
  close_welcome(tab, :button)
  expect age_shown(tab) == "12 weeks old"
}
