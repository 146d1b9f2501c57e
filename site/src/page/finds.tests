// The cards that announce finds, and the scents of things that have been found.
import math { pi }
import test_tabs { BrowserTab, css, wait }
import ../rules/samples { at }
import ../visits { south, visit }

with test_tabs

// A card's title, and how long it stayed up without a break.
data Showing { title: Text, time: Duration = 0s }

fn watch_cards(tab: BrowserTab, time: Duration, edit seen: List<Showing>) {
  for _ in 0..time.ms() / 100 {
    wait(100ms)
    title = tab.texts(css(".find h3")).join("|")
    if seen.last()?.title == title {
      seen[seen.size - 1].time += 100ms
    } else {
      seen.push(Showing { title })
    }
  }
}

// The cards that stay up for two seconds or more, during a walk ahead and after it.
fn cards_of_walk(tab: BrowserTab, time: Duration) -> List<Text> {
  var seen = List<Showing>()
  tab.key_down("up")
  watch_cards(tab, time, edit seen)
  tab.key_up("up")
  watch_cards(tab, 12s, edit seen)
  expect tab.count(css(".find")) == 0
  seen.filter(it => it.title != "" and it.time >= 2s).map(it => it.title)
}

test "two things that are found at once each get a card, and the scent of the first goes" {
  tab = visit(:eleven, at(8, 9), pi / 6.0, house: 1, cushion: :lying(at(8, 9)))
  tab.click("Sniff")
  expect tab.texts(css(".hint p")) == ["You smell a toy, 2 feet away."]
  expect cards_of_walk(tab, 2s) == ["The rubber duck", "An animal cracker"]
  expect tab.texts(css(".tally li"))
    == ["Socks: 0/7", "Crumbs: 1/7", "Warm spots: 0/7", "Toys: 1/5"]
  expect tab.count(css(".hint p")) == 0
  tab.click("Sniff")
  expect tab.has_text(css(".hint p"), "You smell") and not tab.has_text(css(".hint p"), "a toy")
}

test "a find that comes a moment after another waits for that one's card" {
  tab = visit(:eleven, at(10, 8), south, house: 1, cushion: :lying(at(10, 8)))
  expect cards_of_walk(tab, 2s) == ["The rubber duck", "An animal cracker"]
}
