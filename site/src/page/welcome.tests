import json
import test_tabs { BrowserTab, css, role, wait }
import ../play/saved { Outing, Saved }
import ../rules/age { Age }
import ../rules/samples { at }
import ../visits { age_shown, east, open_saved, place }

with test_tabs

const apology = "Your saved game couldn't be read, so this is a new puppy."
const cut_off = `{"outing": {"house": 412, "age": "thirteen", "spot": 18`

fn save_at(age: Age) -> Text {
  json.encode(Saved {
    outing: Outing { house: 27, age, spot: at(21, 22), heading: east, finds: [] },
  })
}

// Opens the page with this version's save, and with one that an earlier version left.
fn open_with(newer: Str?, older: Str?) -> BrowserTab {
  tab = open_saved(older, area: :local)
  tab.store(:unsent, "puppy", newer, is_heard: false)
  tab.reload()
  wait(400ms)
  tab
}

fn is_welcoming(tab: BrowserTab) -> Bool { tab.is_visible(role(:dialog, "How to play")) }

// This leaves the screen that names the house showing.
fn house_named(tab: BrowserTab) -> Text {
  if not is_welcoming(tab) { tab.click("How to play") }
  tab.click("Another house")
  tab.texts(css("dialog p"))[0].cut_text("This is house ").1 else panic("it names the house")
}

test "a save that's cut off gives a new puppy, and the welcome says why" {
  tab = open_with(cut_off, each(none, some(save_at(:ten))))
  for _ in 0..2 {
    expect is_welcoming(tab) and age_shown(tab) == "8 weeks old" and tab.is_visible(apology)
    expect tab.stored(:unsent, "puppy") == cut_off
    tab.reload()
  }
}

test "an earlier version's save alone is played on from, with no apology" {
  tab = open_with(none, save_at(:ten))
  expect not is_welcoming(tab) and age_shown(tab) == "10 weeks old"
  tab.click("How to play")
  expect not tab.is_visible(apology) and house_named(tab) == "No. 27."
}

test "a first visit has no apology" {
  tab = open_with(none, none)
  expect is_welcoming(tab) and not tab.is_visible(apology)
}

// What may have become of a save. One that's `misspelled` is good JSON, with no game in it.
type Fate = missing | whole | emptied | cut_short | misspelled | out_of_range

fn left_of(save: Str, fate: Fate) -> Text? {
  match fate {
    :missing => none
    :whole => save
    :emptied => ""
    :cut_short => save[..save.size - 1]
    :misspelled => save.replace("outing", "ou#ing")
    :out_of_range => save.replace("27", "2700")
  }
}

test "the page opens on the newest save, or else says that it's lost and leaves it be" {
  set_time_limit(2m)
  (newer, older) = (each(Fate.all), each(Fate.all))
  (newer_text, older_text) = (left_of(save_at(:twelve), newer), left_of(save_at(:ten), older))
  tab = open_with(newer_text, older_text)
  (weeks, is_lost) = match (newer, older) {
    (:whole, _) => (12, false)
    (:missing, :whole) => (10, false)
    (:missing, :missing) => (8, false)
    else => (8, true)
  }

  expect age_shown(tab) == "{weeks} weeks old" and is_welcoming(tab) == (weeks == 8)
  expect tab.is_visible(apology) == is_lost
  expect tab.stored(:unsent, "puppy") == newer_text and tab.stored(:local, "puppy") == older_text
}

test "a save that's damaged during play leaves the game as it is" {
  tab = open_with(save_at(:twelve), save_at(:ten))
  tab.store(:unsent, "puppy", cut_off)
  tab.click("How to play")
  expect age_shown(tab) == "12 weeks old" and not tab.is_visible(apology)
}

test "a first visit keeps its house, once the welcome is closed" {
  tab = open_with(none, none)
  if each(true, false) { tab.click("Start exploring") } else { tab.press("escape") }
  house = house_named(tab)
  tab.reload()
  expect not is_welcoming(tab) and place(tab) == "In your basket" and house_named(tab) == house
}

test "the apology ends when the new game is started" {
  tab = open_with(cut_off, each(none, some(save_at(:ten))))
  tab.click("Start exploring")
  for _ in 0..2 {
    tab.click("How to play")
    expect age_shown(tab) == "8 weeks old" and not tab.is_visible(apology)
    tab.reload()
  }
}
