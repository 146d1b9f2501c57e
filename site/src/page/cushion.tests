// Fetching the cushion, picking it up, putting it down and climbing on it.
import test_tabs { BrowserTab, css, wait }
import ../rules/age { Age }
import ../rules/cushion { Cushion }
import ../rules/samples { at }
import ../visits {
  card_shown, east, hint_shown, hold, north, open_second_tab, place, saved_spots,
  sleep_till_morning, south, toys_shown, visit, west,
}

with test_tabs

const fetch = "Fetch the cushion"
const pick_up = "Pick up the cushion"
const put_down = "Put down the cushion"

const help =
  "It lifts you 5 in, to reach toys. Press Fetch (C) from afar, or Pick up when you're on it, "
    + "then put it down on open floor. Carried, it's 9 in wide."

const refusal = "The cushion needs open floor."

// What the cushion's button reads, without the name of its key.
fn button(tab: BrowserTab) -> Text { tab.texts(css("button.cushion")).join("|").replace(" C", "") }

test "at eight weeks C does nothing, and next morning the cushion is beside the basket" {
  tab = visit(:eight, at(20, 25), north)
  before = tab.screen()
  tab.press("c")
  expect tab.screen() == before and not tab.is_visible(pick_up) and button(tab) == ""
  sleep_till_morning(tab)
  expect tab.has_text(css("dialog"), "There's a cushion beside your basket. {help}")
  tab.click("Get up")
  expect saved_spots(tab) == (at(20, 25), :lying(at(20, 25))) and tab.is_enabled(pick_up)
}

test "the first morning mentions fetching, which the button then offers" {
  tab = visit(:eight, at(21, 22), north)
  tab.press("c")
  expect button(tab) == "" and tab.count(css(".barrier")) == 0
  sleep_till_morning(tab)
  expect tab.has_text(css("dialog"), "Press Fetch")
  tab.click("Get up")
  expect button(tab) == "Fetch" and tab.is_enabled(fetch)
}

test "How to play explains the cushion" {
  tab = visit(:twelve, at(21, 22), north)
  tab.click("How to play")
  expect tab.has_text(css("dialog"), "At nine weeks you get a cushion. {help}")
}

test "the cushion is only picked up from on top of it, and is carried to where it's put down" {
  tab = visit(:nine, at(20, 26), north)
  expect tab.is_enabled(fetch) and not tab.is_visible(pick_up)
  hold(tab, "up", 200ms)
  tab.click(pick_up)
  expect saved_spots(tab) == (at(20, 25), :carried)
  hold(tab, "up", 1s)
  tab.click(put_down)
  (spot, cushion) = saved_spots(tab)
  expect spot != at(20, 25) and cushion == :lying(spot)
}

test "at nine weeks the cushion is a step to the footstool and the armchair, to sleep on" {
  tab = visit(:nine, at(12, 16), north, cushion: :carried)
  hold(tab, "up", 1s)
  expect tab.texts(css(".barrier > *"))
    == ["On the footstool: 9 in up, and you can jump 5 in.", "Try the cushion"]
  tab.press("c")
  expect tab.count(css(".barrier")) == 0
  hold(tab, "up", 3s)
  expect place(tab) == "On the armchair"
  tab.reload()
  expect place(tab) == "On the armchair" and saved_spots(tab).1 == :lying(at(12, 16))
  sleep_till_morning(tab)
  expect tab.count(css(".carried")) == 0
  tab.click("Get up")
  expect place(tab) == "On the armchair"
  hold(tab, "down", 3s)
  expect place(tab) == "The living room"
}

test "from the cushion, the sofa is an inch too high at eleven weeks, and not at twelve" {
  age = each(Age.eleven, Age.twelve)
  tab = visit(age, at(5, 23), west, cushion: :lying(at(5, 23)))
  hold(tab, "up", 1s)
  expect (place(tab) == "On the sofa") == (age == :twelve)
  expect tab.is_visible("On the sofa: 11 in up, and you can jump 10 in.") == (age == :eleven)
}

test "the cat flap stops the cushion, and the puppy too while the cushion lies in front of it" {
  tab = visit(:ten, at(29, 24), south, cushion: :carried)
  hold(tab, "up", 1s)
  expect tab.texts(css(".barrier span"))
    == ["The cat flap: 7 in wide, and the cushion is 9 in wide."]
  tab.press("c")
  hold(tab, "up", 1s)
  expect tab.texts(css(".barrier span")) == ["The cat flap: 6 in high, and you're 11 in tall."]
  tab.close()

  clear = visit(:ten, at(29, 23), south, cushion: :lying(at(29, 23)))
  hold(clear, "up", 2s)
  expect place(clear) == "The porch"
}

test "the cushion isn't put down under a table, on a stair, in the basket or on the hearth" {
  spot =
    each(at(32, 19), at(18, 18, layer: :high), at(21, 25, layer: :high), at(12, 26, layer: :high))
  tab = visit(:ten, spot, north, cushion: :carried)
  tab.press("c")
  expect tab.is_visible(refusal) and tab.is_enabled(put_down)
  expect saved_spots(tab) == (spot, :carried)
  wait(5s)
  expect not tab.is_visible(refusal)
}

test "the cushion is put down on a rug, on the door mat and in doorways" {
  spot = each(at(5, 20), at(18, 26), at(25, 22), at(18, 11))
  tab = visit(:ten, spot, north, cushion: :carried)
  tab.press("c")
  expect not tab.is_visible(refusal) and saved_spots(tab) == (spot, :lying(spot))
}

test "the cushion stays where it is overnight, even in the mouth of a puppy that's carried to bed" {
  cushion = each(Cushion.carried, Cushion.lying(at(30, 22)))
  tab = visit(:nine, at(3, 23), north, cushion: cushion)
  sleep_till_morning(tab)
  expect tab.count(css(".carried")) == 1 and saved_spots(tab) == (at(21, 25, layer: :high), cushion)
}

test "two tabs have the same cushion" {
  first = visit(:nine, at(20, 25), east)
  second = open_second_tab()
  first.press("c")
  wait(1s)
  second.click(put_down)
  wait(1s)
  expect first.is_enabled(pick_up) and saved_spots(first).1 == :lying(at(20, 25))
}

test "C fetches the cushion to the footstool, from where it leads to the ball" {
  tab = visit(:nine, at(12, 16), north, cushion: :lying(at(20, 25)))
  expect button(tab) == "Fetch"
  tab.press("c")
  wait(1s)
  expect saved_spots(tab) == (at(12, 16), :carried) and button(tab) == "Put down"
  expect toys_shown(tab) == "Toys: 0/5"
  tab.press("c")
  expect button(tab) == "Pick up"
  hold(tab, "up", 1s)
  expect card_shown(tab) == "The ball" and toys_shown(tab) == "Toys: 1/5"
}

test "a fetch doesn't shift or turn the puppy, even at the edge of its tile" {
  set_time_limit(2m)
  tab = visit(:nine, at(21, 22), north + 0.3)
  hold(tab, "up", each(200ms, 400ms, 600ms))
  before = tab.attribute(css(".marker"), "style")
  tab.click(fetch)
  wait(1s)
  expect button(tab) == "Put down"
  expect before is not none and tab.attribute(css(".marker"), "style") == before
}

test "a fetched cushion is saved just as one that's picked up is" {
  saves = [at(21, 22), at(20, 25)].map(perch => {
    tab = visit(:eleven, at(21, 22), west, found: [:toast], cushion: :lying(perch), toys: [:rope])
    tab.press("c")
    expect saved_spots(tab) == (at(21, 22), :carried)
    seen = (tab.stored(:unsent, "puppy"), tab.screen())
    tab.close()
    seen
  })

  expect saves[0] == saves[1]
}

test "a cushion that's fetched from upstairs is in the mouth in every tab, and after a reload" {
  first = visit(:eleven, at(23, 13), north, cushion: :lying(at(21, 1)))
  second = open_second_tab()
  expect button(second) == "Fetch"
  first.click(fetch)
  wait(1s)
  first.reload()
  for tab in [first, second] {
    expect button(tab) == "Put down" and saved_spots(tab) == (at(23, 13), :carried)
  }

  second.click(put_down)
  wait(1s)
  expect button(first) == "Pick up" and saved_spots(first) == (at(23, 13), :lying(at(23, 13)))
}

test "the cushion is fetched to a stair, but isn't put down there" {
  stair = at(18, each(18, 19), layer: :high)
  tab = visit(:ten, stair, north, cushion: :lying(at(20, 25)))
  tab.press("c")
  expect saved_spots(tab) == (stair, :carried) and tab.count(css(".barrier")) == 0
  tab.press("c")
  expect tab.is_visible(refusal) and button(tab) == "Put down"
  expect saved_spots(tab) == (stair, :carried)
}

test "a fetch drops a scent, and the cat flap stops the fetched cushion" {
  tab = visit(:ten, at(29, 24), south, cushion: :lying(at(20, 25)))
  tab.click("Sniff")
  expect hint_shown(tab).contains("You smell")
  tab.click(fetch)
  expect tab.is_enabled("Sniff") and hint_shown(tab) == ""
  hold(tab, "up", 1s)
  expect tab.texts(css(".barrier span"))
    == ["The cat flap: 7 in wide, and the cushion is 9 in wide."]
}

test "a fetch that would trap the puppy is refused with the reason, and changes nothing else" {
  (up, narrow) =
    ("You need the cushion to get back down.", "The cushion is too wide to bring here.")
  (age, spot, name, reason) = each(
    (Age.nine, at(12, 15, layer: :high), "On the footstool", up),
    (Age.ten, at(12, 13, layer: :high), "On the armchair", up),
    (Age.nine, at(27, 15), "Beside the fridge", narrow),
    (Age.ten, at(29, 25), "The cat flap", narrow),
    (Age.ten, at(29, 28), "The porch", narrow),
  )
  tab = visit(age, spot, north, cushion: :lying(at(12, 16)))
  tab.click("Sniff")
  before = tab.screen()
  tab.click(fetch)
  expect tab.texts(css(".barrier")) == [reason] and place(tab) == name
  expect saved_spots(tab) == (spot, :lying(at(12, 16)))
  wait(5s)
  expect tab.screen() == before and tab.is_visible("Follow")
}
