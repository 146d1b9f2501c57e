// Scents, following them, and the hint when there are none. "Keep looking" is in looking.tests.
import test_tabs { BrowserTab, becomes_true, css, wait }
import ../home/home { build }
import ../rules/age { Age }
import ../rules/cushion { Cushion }
import ../rules/keepsake { Keepsake }
import ../rules/samples { at }
import ../visits {
  age_shown, card_shown, hint_shown, hold, north, place, saved_spots, south, visit, warned_of, west,
}

with test_tabs

test "a sniff finds the nearest keepsake, and following it gets there" {
  // The sock is three tiles east and four north.
  tab = visit(:eight, at(21, 22), north)
  tab.click("Sniff")
  expect hint_shown(tab) == "You smell a sock, 7 feet away."
  tab.click("Follow")
  wait(4s)
  expect card_shown(tab) == "The red sock" and place(tab) == "Under the dresser"
  expect hint_shown(tab) == "" and tab.is_enabled("Sniff")
}

// Follows the red sock's scent for a second, which is part of the way.
fn set_off() -> BrowserTab {
  tab = visit(:eight, at(21, 22), north)
  for button in ["Sniff", "Follow"] { tab.click(button) }
  wait(1s)
  expect hint_shown(tab) != "You smell a sock, 7 feet away."
  tab
}

fn expect_same_feet(tab: BrowserTab, time: Duration) {
  before = hint_shown(tab)
  expect before.starts_with("You smell a sock")
  always(() => hint_shown(tab) == before, () => wait(time))
}

test "Stop halts the puppy and keeps the scent, and Follow goes on from there" {
  tab = set_off()
  tab.click("Stop")
  wait(600ms)
  expect_same_feet(tab, 5s)
  tab.click("Follow")
  expect becomes_true(10s, () => card_shown(tab) == "The red sock")
}

test "a puppy that's following a scent waits while the plan is open, and then goes on by itself" {
  tab = set_off()
  tab.press("m")
  expect_same_feet(tab, 10s)
  tab.click("Close")
  expect becomes_true(10s, () => card_shown(tab) == "The red sock")
}

test "steering takes over from following" {
  tab = visit(:eight, at(21, 24), north)
  tab.press("f")
  tab.press("f")
  expect tab.is_visible("Stop")
  hold(tab, "left", 400ms)
  wait(5s)
  expect tab.is_visible("Follow") and card_shown(tab) == ""
}

test "with nothing in reach, there's nothing to sniff, and a nap is suggested" {
  tab = visit(:eight, at(21, 22), north, found: Keepsake.all.filter(it => it != :hearth))
  expect tab.is_disabled("Sniff") and hint_shown(tab).contains("Time for a nap?")
  tab.press("f")
  expect tab.is_disabled("Sniff")
}

test "the arrow points along the scent" {
  // The way to the sock is due east, which is a quarter turn to the right.
  tab = visit(:eight, at(21, 18), north, found: [:striped_sock])
  tab.click("Sniff")
  expect (tab.attribute(css(".needle"), "style") else "").contains("rotate: 1.570")
}

test "a scent outlasts a bedtime that's put off" {
  tab = visit(:eight, at(21, 22), north, found: [:red_sock])
  tab.click("Sniff")
  expect hint_shown(tab) == "You smell a sock, 11 feet away."
  for button in ["Sleep", "Not yet"] { tab.click(button) }
  expect age_shown(tab) == "8 weeks old" and tab.is_enabled("Follow")
  expect hint_shown(tab) == "You smell a sock, 11 feet away."
}

test "a scent doesn't last the night, since its way may have closed" {
  tab = visit(:eight, at(21, 22), north)
  tab.click("Sniff")
  expect hint_shown(tab) == "You smell a sock, 7 feet away."
  tab.click("Sleep")
  tab.click("Sleep anyway")
  wait(3s)
  tab.click("Get up")
  expect hint_shown(tab) == "" and tab.is_enabled("Sniff")
}

// The keepsakes that the puppy alone could have reached by this age, in house 27.
fn opened_by(age: Age) -> List<Keepsake> {
  house = build(27).house
  Keepsake.all.filter(it => house.ages_open_alone(house.spot_of(it))[0].weeks <= age.weeks)
}

test "a keepsake is smelled from the cushion that leads to it, until that's picked up" {
  found = Keepsake.all.filter(it => it != :sofa_dent)
  tab = visit(:twelve, at(5, 23), west, found: found, cushion: :lying(at(5, 23)), toys: [:slipper])
  tab.click("Sniff")
  expect hint_shown(tab) == "You smell somewhere warm, 4 feet away."
  tab.press("c")
  expect tab.is_disabled("Sniff")
  expect hint_shown(tab) == "You could climb to a keepsake from the cushion."
  tab.press("c")
  for button in ["Sniff", "Follow"] { tab.click(button) }
  wait(4s)
  expect card_shown(tab) == "The dent in the sofa"
  expect hint_shown(tab).contains("Time for a nap?")
}

test "a keepsake that needs the cushion is hinted at before a fetch and after, and then smelled" {
  found = Keepsake.all.filter(it => it != :sofa_dent)
  tab = visit(:twelve, at(20, 22), west, found: found, cushion: :lying(at(20, 25)), toys: [
    :slipper,
  ])
  advice = "You could climb to a keepsake from the cushion."
  expect hint_shown(tab) == advice
  tab.click("Fetch the cushion")
  expect hint_shown(tab) == advice
  tab.close()

  beside =
    visit(:twelve, at(5, 23), west, found: found, cushion: :lying(at(20, 25)), toys: [:slipper])
  for button in ["Fetch the cushion", "Put down the cushion", "Sniff"] { beside.click(button) }
  expect hint_shown(beside) == "You smell somewhere warm, 4 feet away."
}

test "putting the cushion down or picking it up drops a scent, but failing to doesn't" {
  tab = visit(:nine, at(21, 22), north, cushion: :carried)
  for _ in 0..2 {
    for button in ["Sniff", "Follow"] { tab.click(button) }
    tab.press("c")
    expect tab.is_enabled("Sniff") and hint_shown(tab) == ""
  }

  tab.close()
  in_basket = visit(:nine, at(21, 25, layer: :high), north, cushion: :carried)
  in_basket.click("Sniff")
  in_basket.press("c")
  expect in_basket.is_visible("Follow")
}

test "the ball's clue is the hint until the cushion leads to it, and Follow leaves that in place" {
  far = visit(:nine, at(12, 20), north, found: opened_by(:nine))
  expect far.is_disabled("Sniff")
  expect hint_shown(far) == "Somebody left the ball in the living room, 9 in up."
  far.close()

  tab = visit(:nine, at(12, 20), north, found: opened_by(:nine), cushion: :lying(at(12, 16)))
  tab.click("Sniff")
  expect hint_shown(tab) == "You smell a toy, 5 feet away."
  tab.click("Follow")
  wait(4s)
  expect card_shown(tab) == "The ball" and saved_spots(tab).1 == :lying(at(12, 16))
  expect hint_shown(tab).contains("Time for a nap?")
}

test "a scent leads over a cushion that's lying, but never where a carried one won't fit" {
  // The cheese is at the far end of the gap beside the fridge.
  found = Keepsake.all.filter(it => it != :cheese)
  (cushion, can_smell) = each((Cushion.carried, false), (Cushion.lying(at(28, 15)), true))
  tab = visit(:nine, at(29, 15), west, found: found, cushion: cushion)
  expect tab.is_enabled("Sniff") == can_smell
}

test "the cushion is in the way of the porch, whether it's at the cat flap or in the mouth" {
  found = opened_by(:ten).filter(it => it is not :garden_sock | :seed_bed)
  cushion = each(Cushion.lying(at(29, 24)), Cushion.carried)
  tab = visit(:ten, at(29, 24), north, found: found, cushion: cushion, toys: [:rope])
  expect tab.is_disabled("Sniff") and hint_shown(tab) == "The cushion is in your way."
  tab.click("Sleep")
  expect warned_of(tab) == ["The gardening sock", "The seedlings' warm mat"]
}

test "a cushion that's fetched from the cat flap is still in the way, until it's put down" {
  found = opened_by(:ten).filter(it => it is not :garden_sock | :seed_bed)
  tab = visit(:ten, at(29, 22), south, found: found, cushion: :lying(at(29, 24)), toys: [:rope])
  for button in ["Fetch the cushion", "Put down the cushion"] {
    expect hint_shown(tab) == "The cushion is in your way."
    tab.click(button)
  }

  tab.click("Sniff")
  expect hint_shown(tab).contains("You smell") and saved_spots(tab).1 == :lying(at(29, 22))
}
