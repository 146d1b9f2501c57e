import test_tabs { BrowserTab, css, open_tab, wait }

with test_tabs

fn hold(tab: BrowserTab, key: Str, time: Duration) {
  tab.key_down(key)
  wait(time)
  tab.key_up(key)
}

test "the puppy walks out of its basket" {
  tab = open_tab("/")
  expect tab.texts(css(".place")) == ["In your basket"]
  hold(tab, "up", 1s)
  expect tab.texts(css(".place")) == ["The hall"]
}
