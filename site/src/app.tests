import test_tabs { open_tab, role }

test "the page shows the puppy's view" with test_tabs {
  expect open_tab("/").is_visible(role(:img, "The puppy's view"))
}
