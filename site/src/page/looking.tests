// Where "Keep looking" leads.
import test_tabs { BrowserTab, role, wait }
import ../home/home { build }
import ../rules/keepsake { Keepsake }
import ../rules/samples { at }
import ../visits {
  age_shown, card_shown, east, hint_shown, hold, move_house, north, open_second_tab,
  sleep_till_morning, visit, warned_of,
}

with test_tabs

const ball_clue = "Somebody left the ball in the living room, 9 in up."
const in_the_way = "The cushion is in your way."

// Gives the warning's list.
fn keep_looking(tab: BrowserTab) -> List<Text> {
  tab.click("Sleep")
  listed = warned_of(tab)
  tab.click("Keep looking")
  listed
}

fn with_only_the_ball_at_risk() -> BrowserTab {
  visit(
    :nine,
    at(21, 21),
    north,
    found: [:garden_sock, :striped_sock, :popcorn, :cheese],
    cushion: :lying(at(20, 25)),
  )
}

test "a hasty Enter at a warning is the safe answer" {
  tab = visit(:eight, at(22, 18), east)
  tab.click("Sleep")
  tab.press("enter")
  wait(3s)
  expect age_shown(tab) == "8 weeks old" and tab.count(role(:dialog)) == 0
}

test "keeping on looking leads to what would be outgrown, and not to what's nearest" {
  tab = visit(:nine, at(21, 18), north, found: [:popcorn])
  tab.click("Sniff")
  expect hint_shown(tab).contains("a sock")
  _ = keep_looking(tab)
  tab.click("Follow")
  wait(9s)
  expect card_shown(tab) == "A crumb of cheese"
}

test "with only the ball left, bedtime warns of that alone, and looking on goes back to its clue" {
  house = build(27).house
  found = Keepsake.all.filter(it => house.is_open(:nine, house.spot_of(it)))
  tab = visit(:nine, at(21, 22), north, found: found)
  expect keep_looking(tab) == ["The ball will be put away"]
  expect hint_shown(tab) == ball_clue
}

test "looking on for a toy that can't be walked to gives its clue, though there's more to smell" {
  tab = with_only_the_ball_at_risk()
  expect keep_looking(tab) == ["The ball will be put away"]
  expect hint_shown(tab) == ball_clue
  tab.click("Sniff")
  expect hint_shown(tab) == "You smell something to eat, 13 feet away."
}

test "looking on for the porch's keepsakes blames the carried cushion, until it's put down" {
  tab = visit(:ten, at(29, 22), north, found: [:striped_sock], cushion: :carried)
  expect keep_looking(tab)
    == ["The gardening sock", "The seedlings' warm mat", "The rope will be put away"]
  expect hint_shown(tab) == in_the_way
  tab.click("Put down the cushion")
  expect hint_shown(tab) == ""
  _ = keep_looking(tab)
  expect hint_shown(tab) == "You smell somewhere warm, 9 feet away."
}

test "the hint takes the place of a scent, even one that's being followed" {
  tab = with_only_the_ball_at_risk()
  for button in ["Sniff", "Follow"] { tab.click(button) }
  _ = keep_looking(tab)
  expect hint_shown(tab) == ball_clue and tab.is_enabled("Sniff")
}

test "Escape at a warning isn't Keep looking, and leaves the scent as it was" {
  tab = with_only_the_ball_at_risk()
  for button in ["Sniff", "Sleep"] { tab.click(button) }
  tab.press("escape")
  expect tab.count(role(:dialog)) == 0 and age_shown(tab) == "9 weeks old"
  expect hint_shown(tab) == "You smell something to eat, 13 feet away." and tab.is_enabled("Follow")
}

test "a toy that the cushion leads to is smelled" {
  tab = visit(:nine, at(12, 20), north, found: [:popcorn, :cheese], cushion: :lying(at(12, 16)))
  _ = keep_looking(tab)
  expect hint_shown(tab) == "You smell a toy, 5 feet away."
}

test "the hint outlasts a walk, a bark, a dialog, a hidden tab and a cushion that isn't moved" {
  tab = visit(:ten, at(18, 21), north, found: [:striped_sock], cushion: :carried)
  _ = keep_looking(tab)
  hold(tab, "up", 1s)
  tab.press("c")
  expect tab.is_visible("The cushion needs open floor.")
  for key in ["b", "m", "escape", "n", "escape"] { tab.press(key) }
  tab.hide()
  tab.show()
  wait(10s)
  expect hint_shown(tab) == in_the_way
}

test "the hint goes at a find, a night, a fetch, a new house, another tab's step or a reload" {
  set_time_limit(2m)
  tab = visit(:nine, at(3, 14), north, found: [:popcorn, :cheese])
  _ = keep_looking(tab)
  expect hint_shown(tab) == ball_clue
  match each("find", "night", "fetch", "house", "other tab", "reload") {
    "find" => {
      hold(tab, "up", 1s)
      expect card_shown(tab) == "The sunbeam"
    }
    "night" => {
      sleep_till_morning(tab)
      tab.click("Get up")
    }
    "fetch" => tab.click("Fetch the cushion")
    "house" => move_house(tab, 3)
    "other tab" => {
      second = open_second_tab()
      hold(second, "down", 600ms)
    }
    else => tab.reload()
  }

  expect hint_shown(tab) == "" and tab.is_enabled("Sniff")
}

test "once the hint has gone, the usual one is back" {
  found = Keepsake.all.filter(it => it is not :garden_sock | :seed_bed)
  tab = visit(:ten, at(29, 22), north, found: found, cushion: :carried)
  usual = hint_shown(tab)
  expect usual.starts_with("Somebody left the rope")
  _ = keep_looking(tab)
  expect hint_shown(tab) == in_the_way
  tab.press("f")
  expect hint_shown(tab) == usual
}
