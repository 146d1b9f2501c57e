// Finding keepsakes and toys, the cards that announce them, and what becomes of their scents.
import math { pi }
import test_tabs { BrowserTab, css, wait }
import ../home/home { Home, build }
import ../play/body { Body, Controls, longest_tick }
import ../play/ground { legs_of }
import ../play/scent { nearest }
import ../rules/game { Game }
import ../rules/layout { column_of, row_of, spot_count }
import ../rules/samples { at }
import ../rules/toy { Toy }
import ../rules/treasure { Treasure }
import ../visits {
  card_shown, east, hint_shown, hold, move_house, north, open_second_tab, place, sleep_till_morning,
  south, tally, toys_shown, visit,
}

with test_tabs

test "nosing under the dresser finds the red sock, once, and it stays found" {
  tab = visit(:eight, at(22, 18), east, found: [:toast, :cheese])
  expect tally(tab) == ["Socks: 0/7", "Crumbs: 2/7", "Warm spots: 0/7", "Toys: 0/5"]
  hold(tab, "up", 1s)
  expect card_shown(tab) == "The red sock"
  wait(5s)
  hold(tab, "down", 1s)
  hold(tab, "up", 1s)
  expect card_shown(tab) == ""
  tab.reload()
  expect tally(tab) == ["Socks: 1/7", "Crumbs: 2/7", "Warm spots: 0/7", "Toys: 0/5"]
}

test "standing on the ball finds it, apart from the keepsakes, in every tab and after a reload" {
  tab = visit(:nine, at(12, 16), north, cushion: :lying(at(12, 16)))
  second = open_second_tab()
  hold(tab, "up", 1s)
  expect tab.texts(css(".find :is(h3, p)")) == ["The ball", "It ran away, and now it knows better."]
  tab.reload()
  for it in [tab, second] {
    expect tally(it) == ["Socks: 0/7", "Crumbs: 0/7", "Warm spots: 0/7", "Toys: 1/5"]
  }
}

test "the ball isn't there to be found a week late" {
  tab = visit(:ten, at(12, 16), north, cushion: :lying(at(12, 16)))
  hold(tab, "up", 2s)
  expect place(tab) == "On the armchair" and card_shown(tab) == ""
  expect toys_shown(tab) == "Toys: 0/5"
}

test "waking on a toy finds it, and its card is shown on getting up" {
  // The bone will be on the kitchen table, which the chair leads to.
  spot = build(27).playground.spot_of(:bone)
  tab = visit(:twelve, spot, north, cushion: :lying(at(31, 21)), toys: [:slipper])
  expect place(tab) == "On the kitchen table"
  sleep_till_morning(tab)
  wait(10s)
  if each(true, false) { tab.click("Get up") } else { tab.press("escape") }
  expect card_shown(tab) == "The bone" and toys_shown(tab) == "Toys: 2/5"
}

// The card has only just come up.
fn find_red_sock() -> BrowserTab {
  tab = visit(:eight, at(22, 18), east)
  tab.key_down("up")
  while card_shown(tab) == "" { wait(20ms) }
  tab.key_up("up")
  tab
}

fn expect_red_sock_for_five_seconds(tab: BrowserTab) {
  always(() => card_shown(tab) == "The red sock", () => wait(4900ms))
  wait(200ms)
  expect card_shown(tab) == ""
}

test "a card that's left alone shows for five seconds" {
  expect_red_sock_for_five_seconds(find_red_sock())
}

test "a card that the plan hides after one second is shown again, but not one that has had three" {
  (tab, seen_for) = (find_red_sock(), each(1s, 3s))
  wait(seen_for)
  tab.press("m")
  wait(5s)
  tab.click("Close")
  if seen_for == 1s {
    expect_red_sock_for_five_seconds(tab)
  } else {
    always(() => card_shown(tab) == "", () => wait(6s))
  }
}

// A card's title, and how long it stayed up without a break.
data Showing { title: Text, time: Duration = 0s }

fn watch_cards(tab: BrowserTab, time: Duration, edit seen: List<Showing>) {
  for _ in 0..time.ms() / 100 {
    wait(100ms)
    title = card_shown(tab)
    if seen.last()?.title == title {
      seen[seen.size - 1].time += 100ms
    } else {
      seen.push(Showing { title })
    }
  }
}

// The cards that stay up for two seconds or more, during a walk ahead and after it.
fn cards_of_walk(tab: BrowserTab, time: Duration) -> List<Text> {
  var seen = List<Showing>()
  tab.key_down("up")
  watch_cards(tab, time, edit seen)
  tab.key_up("up")
  cards_to_come(tab, seen: seen)
}

fn cards_to_come(tab: BrowserTab, take seen: List<Showing> = []) -> List<Text> {
  watch_cards(tab, 12s, edit seen)
  expect card_shown(tab) == ""
  seen.filter(it => it.title != "" and it.time >= 2s).map(it => it.title)
}

test "two things that are found at once each get a card, and the scent of the first goes" {
  tab = visit(:eleven, at(8, 9), pi / 6.0, house: 1, cushion: :lying(at(8, 9)))
  tab.click("Sniff")
  expect hint_shown(tab) == "You smell a toy, 2 feet away."
  expect cards_of_walk(tab, 2s) == ["The rubber duck", "An animal cracker"]
  expect tally(tab) == ["Socks: 0/7", "Crumbs: 1/7", "Warm spots: 0/7", "Toys: 1/5"]
  expect hint_shown(tab) == ""
  tab.click("Sniff")
  expect hint_shown(tab).contains("You smell") and not hint_shown(tab).contains("a toy")
}

test "a find that comes a moment after another waits for that one's card" {
  tab = visit(:eleven, at(10, 8), south, house: 1, cushion: :lying(at(10, 8)))
  expect cards_of_walk(tab, 2s) == ["The rubber duck", "An animal cracker"]
}

// Two seconds' walk from the cushion, and what it finds, in order.
data Dash { start: Game, heading: F64, finds: List<Treasure>, ticks_apart: Int }

fn dash(home: Home, start: Game, heading: F64) -> Dash? {
  legs = legs_of(home.pieces)
  var game = copy start, body = Body(start, heading), finds = List<Treasure>(), ticks = List<Int>()
  for tick in 0..80 {
    _ = body.steer(edit game, legs, Controls { forward: 1.0 }, longest_tick)
    if game.finds.size + game.toys.size == finds.size { continue }
    unfound = game.unfound()
    fresh = start.unfound().filter(it => not unfound.has(it) and not finds.has(it))
    finds.extend(fresh)
    ticks.extend(fresh.map(_ => tick))
  }

  if finds.size != 2 or ticks[1] > 70 { return none }
  Dash { start, heading, finds, ticks_apart: ticks[1] - ticks[0] }
}

// Every such walk that finds two things, from near a toy.
fn dashes_in(home: Home) -> List<Dash> {
  var dashes = List<Dash>()
  for toy in Toy.all {
    goal = home.playground.spot_of(toy)
    for perch in 0..spot_count {
      feet = (column_of(perch) - column_of(goal)).abs() + (row_of(perch) - row_of(goal)).abs()
      if feet > 2 or not home.playground.climbs.is_perch(toy.age, perch) { continue }
      start = Game.resume(home.playground, toy.age, perch, Map(), cushion: :lying(perch))
      if not start.finds.is_empty() { continue }
      for degrees in 0..360 by 2 {
        if dash(home, start, F64(degrees) * pi / 180.0) is some(it) { dashes.push(it) }
      }
    }
  }

  dashes
}

test "however close together two finds are, each gets its card and neither is smelled again" {
  set_time_limit(3m)
  home = build(each(1, 3, 27, 500))
  dashes = dashes_in(home).sorted_by(it => it.ticks_apart)
  for walk in [dashes[0], dashes[dashes.size / 2], dashes[dashes.size - 1]] {
    start = walk.start
    tab = visit(start.age, start.spot, walk.heading, house: home.number, cushion: start.cushion)
    tab.click("Sniff")
    expect cards_of_walk(tab, 2s).sorted() == walk.finds.map(it => "{it.title()}").sorted()
    scent = nearest(start, start.smelled()) else panic("the walk finds something")
    expect tab.is_visible(if walk.finds.has(scent.treasure) { "Sniff" } else { "Follow" })
    tab.close()
  }
}

test "cards that are out of sight wait until they can be seen" {
  set_time_limit(2m)
  tab = visit(:eleven, at(10, 8), south, house: 1, cushion: :lying(at(10, 8)))
  hold(tab, "up", 1200ms)
  match each("plan", "night", "hidden", "other tab") {
    "plan" => {
      tab.press("m")
      wait(20s)
      tab.press("escape")
    }
    "night" => {
      sleep_till_morning(tab)
      wait(20s)
      tab.click("Get up")
    }
    "hidden" => {
      tab.hide()
      wait(20s)
      tab.show()
    }
    else => {
      tab.hide()
      second = open_second_tab()
      sleep_till_morning(second)
      tab.show()
    }
  }

  expect cards_to_come(tab) == ["The rubber duck", "An animal cracker"]
}

test "a toy that's woken on gets its card, even if another tab ends the morning" {
  spot = build(27).playground.spot_of(:bone)
  tab = visit(:twelve, spot, north, cushion: :lying(at(31, 21)), toys: [:slipper])
  second = open_second_tab()
  sleep_till_morning(tab)
  expect card_shown(tab) == ""
  second.key_down("down")
  expect cards_to_come(tab) == ["The bone"]
}

test "no card follows the puppy to another house, whichever tab moves it there" {
  tab = visit(:eleven, at(10, 8), south, house: 1, cushion: :lying(at(10, 8)))
  hold(tab, "up", 1200ms)
  expect card_shown(tab) == "The rubber duck"
  mover = if each(true, false) { tab } else { open_second_tab() }
  move_house(mover, each(1, 3))
  wait(400ms)
  expect card_shown(tab) == ""
}
