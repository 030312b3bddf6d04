import test_tabs { css }
import ../driver { open_map, point_at }

with test_tabs

test "locks, strips and broken rules are marked on their own cells" {
  tab = open_map("wggGWw")
  tab.click("Automatic strips")
  expect tab.attribute(css(".strips"), "d") == "M1 0{paths.hatching}"
  expect tab.attribute(css(".locks"), "d") == "M3 0{paths.padlock}M4 0{paths.padlock}"
  expect tab.attribute(css(".forbidden-contacts"), "d") == "M3 0h1M3 1h1M3 0v1M4 0h1M4 1h1M5 0v1"
}

test "the grid can be shown, and the brush is outlined under the pointer" {
  tab = open_map("www www")
  expect tab.count(css(".grid-lines")) == 0
  tab.click("Grid")
  expect tab.attribute(css(".grid-lines"), "d") == "M1 0v2M2 0v2M0 1h3"
  point_at(tab, 2, 1)
  expect tab.attribute(css(".cursor"), "d") == "M2 1h1M2 2h1M2 1v1M3 1v1"
}
