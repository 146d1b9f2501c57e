// The ending, and moving house.
import test_tabs { css, role }
import ../rules/keepsake { Keepsake }
import ../rules/samples { at }
import ../rules/toy { Toy }
import ../visits { age_shown, hint_shown, move_in, north, place, tally, toys_shown, visit }

with test_tabs

test "the ending counts what was found, what was outgrown and what's still in reach" {
  // Ten can be reached at fourteen weeks, and the toast is one of them.
  tab = visit(:fourteen, at(21, 22), north, found: [:red_sock, :popcorn, :toast])
  tab.click("Finish")
  expect tab.texts(css(".summary"))
    == ["You found 3 of 21 keepsakes. You left 9 for the next puppy. You can still reach 9."]
  expect tab.texts(css(".hoard li")) == ["The red sock", "Some popcorn", "A corner of toast"]
  tab.click("Keep exploring")
  expect age_shown(tab) == "14 weeks old"
}

test "the ending counts the toys apart from the keepsakes, and moving house leaves them behind" {
  tab = visit(:fourteen, at(21, 22), north, found: [:toast], toys: [:bone, :ball])
  tab.click("Finish")
  expect tab.has_text(css(".summary"), "You found 1 of 21 keepsakes.")
  expect tab.texts(css(".toys-found")) == ["You found 2 of 5 toys."]
  expect tab.texts(css(".hoard li")) == ["A corner of toast", "The ball", "The bone"]
  tab.click("Another house")
  expect tab.has_text(role(:dialog), "leave behind 1 keepsake and 2 toys. ")
  move_in(tab, 3)
  expect toys_shown(tab) == "Toys: 0/5" and tab.count(css(".cushion")) == 0
}

test "a grown puppy that has found everything is told so, and can go on to the plan" {
  tab = visit(:fourteen, at(21, 22), north, found: Keepsake.all, toys: Toy.all)
  expect tab.is_disabled("Sniff")
  expect hint_shown(tab) == "There's nothing left in reach. What a good dog."
  tab.click("Finish")
  expect tab.texts(css(".summary"))
    == ["You found 21 of 21 keepsakes. There isn't a corner of this house that you don't know."]
  expect tab.texts(css(".toys-found")) == ["You found 5 of 5 toys."]
  tab.click("See the plan")
  expect tab.texts(css("dialog h2")) == ["House No. 27"]
  tab.click("Close")
  expect tab.count(role(:dialog)) == 0 and place(tab) == "The hall"
}

test "moving house needs a real number, and then starts again" {
  tab = visit(:fourteen, at(21, 22), north, found: [:red_sock, :toast])
  tab.click("Finish")
  tab.click("Another house")
  expect tab.has_text(role(:dialog), "leave behind 2 keepsakes")
  for mistake in ["", "0", "1000", "woof"] {
    tab.type("House number", mistake)
    tab.press("enter")
    expect tab.is_disabled("Move in")
  }

  move_in(tab, 999)
  tab.reload()
  expect age_shown(tab) == "8 weeks old" and place(tab) == "In your basket"
  expect tally(tab) == ["Socks: 0/7", "Crumbs: 0/7", "Warm spots: 0/7", "Toys: 0/5"]
  tab.press("m")
  expect tab.is_visible("House No. 999")
}

test "moving in to the same house again leaves a toy behind, and starts afresh" {
  tab = visit(:ten, at(21, 22), north, toys: [:rope])
  for button in ["How to play", "Another house"] { tab.click(button) }
  expect tab.texts(css("dialog p"))
    == ["You'll start again at eight weeks old, and leave behind 1 toy. This is house No. 27."]
  move_in(tab, 27)
  expect age_shown(tab) == "8 weeks old" and place(tab) == "In your basket"
  expect toys_shown(tab) == "Toys: 0/5" and tab.count(css(".cushion")) == 0
}

test "staying keeps the puppy as it was" {
  tab = visit(:twelve, at(21, 22), north, found: [:red_sock])
  tab.click("How to play")
  tab.click("Another house")
  expect tab.is_disabled("Move in")
  tab.click("Surprise me")
  expect tab.is_enabled("Move in")
  tab.click("Stay here")
  tab.reload()
  expect age_shown(tab) == "12 weeks old"
}
