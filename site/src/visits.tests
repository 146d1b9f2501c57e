// Helpers for the page tests, which play in house 27 unless they name another. In that one:
//
// - The basket is at column 22 and row 25, and the stairs start at columns 17 to 19 of row 19.
// - From nine weeks, the cushion is at column 20 and row 25 until it's moved.
// - The ball is on the footstool at column 12 and row 15, and the slipper on the kitchen chair.
// - The dresser has 8 inches under it, at columns 23 and 24 of rows 16 to 19.
// - The sofa has 9 inches under it and a seat at 16, at columns 2 to 4 of rows 20 to 26.
import json
import math { pi }
import test_tabs { BrowserTab, TabStorageArea, css, open_blank_tab, open_tab, wait }
import ./home/home { HouseNumber }
import ./play/saved { Find, Outing, Saved }
import ./rules/age { Age }
import ./rules/cushion { Cushion }
import ./rules/keepsake { Keepsake }
import ./rules/layout { Spot }
import ./rules/toy { Toy }

// This is inside a wall in every house, so a puppy that's saved there starts in its basket.
pub const nowhere: Spot = 0

pub const east = 0.0
pub const south = pi / 2.0
pub const west = pi
pub const north = -pi / 2.0

// Opens the page with a saved game, in which all that's found was found at eight weeks.
pub fn visit(
  age: Age,
  spot: Spot,
  heading: F64,
  found: [Keepsake] = [],
  house: HouseNumber = 27,
  cushion: Cushion = :not_yet,
  toys: [Toy] = [],
) -> BrowserTab {
  finds = found.map(keepsake => Find { keepsake, age: :eight })
  open_saved(json.encode(Saved {
    outing: Outing { house, age, spot, heading, finds, cushion, toys },
  }))
}

// The tab is muted, since a test that makes a sound has to run in Chromium, which is slower.
pub fn open_saved(text: Str?, area: TabStorageArea = :unsent) -> BrowserTab {
  tab = open_blank_tab()
  tab.set_frame_rate(5)
  tab.store(:local, "muted", "true")

  // A test can only write to `:unsent` once the page is open.
  tab.visit("/")
  tab.store(area, "puppy", text, is_heard: false)
  tab.reload()
  wait(400ms)
  tab
}

// It shares the first tab's storage.
pub fn open_second_tab() -> BrowserTab {
  tab = open_tab("/")
  tab.set_frame_rate(5)
  tab
}

pub fn hold(tab: BrowserTab, key: Str, time: Duration) {
  tab.key_down(key)
  wait(time)
  tab.key_up(key)
  wait(600ms)
}

// It's only "" if there's no such element at all, and not if there's one that's blank or hidden.
fn text_of(tab: BrowserTab, selector: Str) -> Text {
  texts = tab.texts(css(selector))
  expect texts.size == tab.count(css(selector)) and not texts.has("")
  texts.join("|")
}

pub fn place(tab: BrowserTab) -> Text { text_of(tab, ".place") }
pub fn age_shown(tab: BrowserTab) -> Text { text_of(tab, ".tag h2") }
pub fn hint_shown(tab: BrowserTab) -> Text { text_of(tab, ".hint p") }
pub fn card_shown(tab: BrowserTab) -> Text { text_of(tab, ".find h3") }

pub fn tally(tab: BrowserTab) -> List<Text> { tab.texts(css(".tally li")) }
pub fn socks_shown(tab: BrowserTab) -> Text { tally(tab)[0] }
pub fn toys_shown(tab: BrowserTab) -> Text { tally(tab)[3] }

// What the bedtime screen says would be lost.
pub fn warned_of(tab: BrowserTab) -> List<Text> { tab.texts(css(".at-risk strong")) }

// The puppy's spot and the cushion, as they were last saved.
pub fn saved_spots(tab: BrowserTab) -> (Spot, Cushion) {
  saved = json.decode<Saved>(tab.stored(:unsent, "puppy") else "")
  outing = saved.outing else panic("the game is saved")
  (outing.spot, outing.cushion)
}

// Sleeps whatever the warning, and stays on the morning's screen.
pub fn sleep_till_morning(tab: BrowserTab) {
  tab.click("Sleep")
  tab.click(if tab.is_visible("Sleep anyway") { "Sleep anyway" } else { "Sleep and grow" })
  wait(3s)
}

pub fn move_house(tab: BrowserTab, number: HouseNumber) {
  for button in ["How to play", "Another house"] { tab.click(button) }
  move_in(tab, number)
}

// From the "Another house" screen.
pub fn move_in(tab: BrowserTab, number: HouseNumber) {
  tab.type("House number", "{number}")
  tab.click("Move in")
}
