import json
import test_tabs { BrowserTab, css, role, wait }
import ../play/saved { Outing, Saved }
import ../rules/samples { at }
import ../visits { age_shown, east, open_saved }

with test_tabs

const apology = "Your saved game couldn't be read, so this is a new puppy."
const cut_off = `{"outing": {"house": 412, "age": "thirteen", "spot": 18`

const earlier_game = json.encode(Saved {
  outing: Outing { house: 27, age: :ten, spot: at(21, 22), heading: east, finds: [] },
})

// Opens the page with this version's save, and with one that an earlier version left.
fn open_with(newer: Str?, older: Str?) -> BrowserTab {
  tab = open_saved(older, area: :local)
  tab.store(:unsent, "puppy", newer, is_heard: false)
  tab.reload()
  wait(400ms)
  tab
}

fn is_welcoming(tab: BrowserTab) -> Bool { tab.is_visible(role(:dialog, "How to play")) }

// This leaves the screen that names the house showing.
fn house_named(tab: BrowserTab) -> Text {
  if not is_welcoming(tab) { tab.click("How to play") }
  tab.click("Another house")
  tab.texts(css("dialog p"))[0].cut_text("This is house ").1 else panic("it names the house")
}

test "a save that's cut off gives a new puppy, and the welcome says why" {
  tab = open_with(cut_off, each(none, some(earlier_game)))
  for _ in 0..2 {
    expect is_welcoming(tab) and age_shown(tab) == "8 weeks old" and tab.is_visible(apology)
    expect tab.stored(:unsent, "puppy") == cut_off
    tab.reload()
  }
}

test "an earlier version's save alone is played on from, with no apology" {
  tab = open_with(none, earlier_game)
  expect not is_welcoming(tab) and age_shown(tab) == "10 weeks old"
  tab.click("How to play")
  expect not tab.is_visible(apology) and house_named(tab) == "No. 27."
}

test "a first visit has no apology" {
  tab = open_with(none, none)
  expect is_welcoming(tab) and not tab.is_visible(apology)
}
