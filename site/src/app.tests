import test_tabs { open_tab, role }

test "the page opens with a map" with test_tabs {
  expect open_tab("/").is_visible(role(:img, "The map"))
}
