import test_tabs { BrowserTab, css }
import ../driver { open_map, save_in_another_tab }

with test_tabs

// Opens a map whose middle cell wants tile 25, and returns that piece's control in one of the
// lists.
fn open_list(panel: Str) -> (BrowserTab, Text) {
  tab = open_map("wsw")
  tab.click(panel)
  (tab, if panel == "Tileset" { "Tile 25: North-south neck" } else { "Draw tile 25" })
}

fn go_to(tab: BrowserTab, target: Str, by_key: Bool) {
  if by_key { tab.focus(target) } else { tab.hover(target) }
}

test "in either list, a piece picks out its cells just while the pointer or the focus is on it" {
  (tab, control) = open_list(each("Missing 1", "Tileset"))
  by_key = each(false, true)
  go_to(tab, control, by_key)
  expect tab.attribute(css(".spotlight"), "d") == "M1 0h1M1 1h1M1 0v1M2 0v1"
  go_to(tab, "Grass", by_key)
  expect tab.count(css(".spotlight")) == 0
}

test "a row that goes puts out its light for good" {
  (tab, control) = open_list("Missing 1")
  by_key = each(false, true)
  go_to(tab, control, by_key)
  save_in_another_tab(tab, "www")
  go_to(tab, "Grass", by_key)
  save_in_another_tab(tab, "wsw")
  expect tab.is_visible(control) and tab.count(css(".spotlight")) == 0
}
