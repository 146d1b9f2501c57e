// Finding the toys, and missing them.
import test_tabs { BrowserTab, css, wait }
import ../home/home { build }
import ../rules/age { Age }
import ../rules/cushion { Cushion }
import ../rules/keepsake { Keepsake }
import ../rules/samples { at }
import ../rules/toy { Toy }
import ../visits {
  card_shown, hint_shown, hold, north, open_saved, open_second_tab, place, saved_spots,
  sleep_till_morning, tally, toys_shown, visit, warned_of,
}

with test_tabs

test "each morning from nine weeks to thirteen has its toy's clue" {
  set_time_limit(2m)
  tab = visit(:eight, at(21, 22), north)
  var clues = List<List<Text>>()
  for _ in 9..=14 {
    sleep_till_morning(tab)
    clues.push(tab.texts(css("dialog .clue")))
    tab.click("Get up")
    expect card_shown(tab) == ""
  }

  expect clues[0] == ["Somebody left the ball in the living room, 9 in up."] and clues[5] == []
  home = build(27)
  expect clues[..5].flat_map(it => it) == Toy.all.map(toy => home.clue(toy))
}

test "standing on the ball finds it, apart from the keepsakes, in every tab and after a reload" {
  tab = visit(:nine, at(12, 16), north, cushion: :lying(at(12, 16)))
  second = open_second_tab()
  hold(tab, "up", 1s)
  expect tab.texts(css(".find :is(h3, p)")) == ["The ball", "It ran away, and now it knows better."]
  tab.reload()
  for it in [tab, second] {
    expect tally(it) == ["Socks: 0/7", "Crumbs: 0/7", "Warm spots: 0/7", "Toys: 1/5"]
  }
}

test "the ball isn't there to be found a week late" {
  tab = visit(:ten, at(12, 16), north, cushion: :lying(at(12, 16)))
  hold(tab, "up", 2s)
  expect place(tab) == "On the armchair" and card_shown(tab) == ""
  expect toys_shown(tab) == "Toys: 0/5"
}

test "waking on a toy finds it, and its card is shown on getting up" {
  // The bone will be on the kitchen table, which the chair leads to.
  spot = build(27).playground.spot_of(:bone)
  tab = visit(:twelve, spot, north, cushion: :lying(at(31, 21)), toys: [:slipper])
  expect place(tab) == "On the kitchen table"
  sleep_till_morning(tab)
  wait(10s)
  if each(true, false) { tab.click("Get up") } else { tab.press("escape") }
  expect card_shown(tab) == "The bone" and toys_shown(tab) == "Toys: 2/5"
}

// Whether the ball's green is over the footstool, as it's seen from three tiles south.
fn shows_ball(age: Age, toys: [Toy]) -> Bool {
  tab = visit(age, at(12, 18), north, toys: toys)
  tab.resize(800, 600)
  wait(1s)
  colors = List.filled_by(12, i => tab.color_at(css("#view"), 400.0, 220.0 + 10.0 * F64(i)))
  tab.close()
  colors.any(color => (color.r, color.g, color.b) == (0xb5, 0xd3, 0x34))
}

test "the ball is drawn at nine weeks only, and until it's found" {
  set_time_limit(2m)
  expect Age.all[..3].map(age => shows_ball(age, [])) == [false, true, false]
  expect not shows_ball(:nine, [:ball])
}

test "bedtime warns of the ball alongside the keepsakes, wherever the cushion is" {
  cushion = each(Cushion.carried, :lying(at(12, 16)), :lying(at(5, 23)), :lying(at(20, 25)))
  tab = visit(:nine, at(21, 22), north, cushion: cushion)
  tab.click("Sleep")
  expect warned_of(tab) == ["Some popcorn", "A crumb of cheese", "The ball will be put away"]
  expect tab.texts(css(".at-risk small"))[2] == "On the footstool (living room)"
}

test "with only the ball left, bedtime warns of that alone, and looking on goes back to its clue" {
  house = build(27).house
  found = Keepsake.all.filter(it => house.is_open(:nine, house.spot_of(it)))
  tab = visit(:nine, at(21, 22), north, found: found)
  tab.click("Sleep")
  expect warned_of(tab) == ["The ball will be put away"]
  tab.click("Keep looking")
  expect hint_shown(tab) == "Somebody left the ball in the living room, 9 in up."
}

fn toys_on_shelf(tab: BrowserTab) -> List<Text> {
  tab.press("m")
  tab.click("Keepsakes")
  tab.texts(css(".shelf .toys :is(h3, .prospect)"))
}

test "the shelf says how each toy stands" {
  tab = visit(:eleven, at(21, 22), north, toys: [:rope])
  expect toys_on_shelf(tab) == [
    "Toys: 1 of 5",
    "Put away",
    "Found at 10 weeks",
    "Last chance this week",
    "Wait until 12 weeks",
    "Wait until 13 weeks",
  ]
  expect tab.is_visible("Somebody left the rubber duck in the hall, 13 in up.")
}

test "a ball that's slept past is put away" {
  tab = visit(:nine, at(21, 22), north)
  sleep_till_morning(tab)
  tab.click("Get up")
  expect toys_on_shelf(tab)[1] == "Put away"
}

test "a save from before the cushion opens with its finds, and with earlier weeks' toys put away" {
  tab = open_saved(
    `{"outing": {"house": 27, "age": "twelve", "spot": 1890, "heading": 0, `
      + `"finds": [{"keepsake": "red_sock", "age": "eight"}]}, "is_stand_in": false}`
  )
  expect tally(tab) == ["Socks: 1/7", "Crumbs: 0/7", "Warm spots: 0/7", "Toys: 0/5"]
  expect toys_on_shelf(tab)[1..5] == ["Put away", "Put away", "Put away", "Last chance this week"]
  tab.press("escape")
  hold(tab, "up", 200ms)
  expect saved_spots(tab) == (at(22, 22), :lying(at(20, 25)))
}
