import test_tabs
import ../driver { click_at, open_map, save_in_another_tab, stored_rows }

with test_tabs

test "a tab that slept through another tab's stroke doesn't erase it" {
  tab = open_map("ssss")
  save_in_another_tab(tab, "sssg", is_heard: false)
  click_at(tab, 0, 0)
  expect stored_rows(tab) == "gssg"
}
