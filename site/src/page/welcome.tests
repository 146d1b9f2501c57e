// The first visit, and the ways out of the welcome.
import test_tabs { BrowserTab, becomes_true, css, role, wait }
import ../visits { card_shown, hint_shown, hold, move_in, open_saved, place }

with test_tabs

pub const apology = "Your saved game couldn't be read, so this is a new puppy."

pub fn is_welcoming(tab: BrowserTab) -> Bool { tab.is_visible(role(:dialog, "How to play")) }

// This leaves the screen that names the house showing.
pub fn house_named(tab: BrowserTab) -> Text {
  if not is_welcoming(tab) { tab.click("How to play") }
  tab.click("Another house")
  tab.texts(css("dialog p"))[0].cut_text("This is house ").1 else panic("it names the house")
}

// Every way that leads from the welcome to the game behind it.
pub type Exit = button | escape | click_outside | stay_here | escape_from_moving

pub fn close_welcome(tab: BrowserTab, exit: Exit) {
  if exit is :stay_here | :escape_from_moving { tab.click("Another house") }
  match exit {
    :button => tab.click("Start exploring")
    :stay_here => tab.click("Stay here")
    :escape | :escape_from_moving => tab.press("escape")
    :click_outside => {
      tab.point_at(role(:dialog), 5.0, -50.0)
      tab.pointer_down()
      tab.pointer_up()
    }
  }

  wait(400ms)
  expect tab.count(role(:dialog)) == 0
}

test "the first visit starts with a welcome, and a later one doesn't" {
  tab = open_saved(none)
  expect is_welcoming(tab)
  tab.click("Start exploring")
  hold(tab, "up", 1s)
  tab.reload()
  expect tab.count(role(:dialog)) == 0 and place(tab) == "The hall"
}

// README.md walks a new player through this.
test "a first week in house 27 goes from the basket to the red sock, and on to the morning" {
  tab = open_saved(none)
  tab.click("Another house")
  move_in(tab, 27)
  expect place(tab) == "In your basket"
  tab.click("Sniff")
  expect hint_shown(tab) == "You smell a sock, 10 feet away."
  tab.click("Follow")
  expect becomes_true(10s, () => card_shown(tab) == "The red sock")
  expect place(tab) == "Under the dresser"
  tab.click("Sleep")
  expect tab.texts(css("dialog h2")) == ["Ready to grow?"]
  tab.click("Sleep and grow")
  wait(3s)
  expect tab.texts(css("dialog h2")) == ["Good morning! You're 9 weeks old."]
  expect tab.texts(css(".carried"))
    == ["You'd have been stuck where you dozed off, so somebody carried you to your basket."]
  tab.click("Get up")
  expect place(tab) == "In your basket"
}

test "a first visit has no apology" {
  tab = open_saved(none)
  expect is_welcoming(tab) and not tab.is_visible(apology)
}

test "a first visit keeps its house, however the welcome is closed" {
  set_time_limit(2m)
  tab = open_saved(none)
  close_welcome(tab, each(Exit.all))
  house = house_named(tab)
  tab.reload()
  expect not is_welcoming(tab) and place(tab) == "In your basket" and house_named(tab) == house
}
