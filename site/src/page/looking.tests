// Where "Keep looking" leads.
import test_tabs { BrowserTab, css }
import ../rules/samples { at }
import ../visits { north, visit }

with test_tabs

const ball_clue = "Somebody left the ball in the living room, 9 in up."
const in_the_way = "The cushion is in your way."

fn hint(tab: BrowserTab) -> Text { tab.texts(css(".hint p")).join("|") }

// Gives the warning's list.
fn keep_looking(tab: BrowserTab) -> List<Text> {
  tab.click("Sleep")
  listed = tab.texts(css(".at-risk strong"))
  tab.click("Keep looking")
  listed
}

fn with_only_the_ball_at_risk() -> BrowserTab {
  visit(
    :nine,
    at(21, 21),
    north,
    found: [:garden_sock, :striped_sock, :popcorn, :cheese],
    cushion: :lying(at(20, 25)),
  )
}

test "looking on for a toy that can't be walked to gives its clue, though there's more to smell" {
  tab = with_only_the_ball_at_risk()
  expect keep_looking(tab) == ["The ball will be put away"]
  expect hint(tab) == ball_clue
  tab.click("Sniff")
  expect hint(tab) == "You smell something to eat, 13 feet away."
}

test "looking on for the porch's keepsakes blames the carried cushion, until it's put down" {
  tab = visit(:ten, at(29, 22), north, found: [:striped_sock], cushion: :carried)
  expect keep_looking(tab)
    == ["The gardening sock", "The seedlings' warm mat", "The rope will be put away"]
  expect hint(tab) == in_the_way
  tab.click("Put down the cushion")
  expect hint(tab) == ""
  _ = keep_looking(tab)
  expect hint(tab) == "You smell somewhere warm, 9 feet away."
}
