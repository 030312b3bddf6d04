import test_tabs { BrowserTab, css }
import ../driver { enter_seed, open_map, point_at, stored }

with test_tabs

fn tile_numbers(tab: BrowserTab) -> List<Text> {
  List.filled_by(5, x => {
    point_at(tab, x, 0)
    tab.texts(css(".inspector .badge"))[0]
  })
}

test "another seed gives other tiles, and the first seed brings the first tiles back" {
  tab = open_map("ggggg")
  first = tile_numbers(tab)
  tab.click("Pick another seed")
  expect tile_numbers(tab) != first and tab.value("Seed") == "{stored(tab).seed}"
  enter_seed(tab, "1")
  expect tile_numbers(tab) == first
}

test "a seed that isn't a number is put back" {
  tab = open_map("g")
  for mistake in ["", "-4", "moss", "99999999999"] {
    enter_seed(tab, mistake)
    tab.focus("Brush size")
    expect stored(tab).seed == 1 and tab.value("Seed") == "1"
  }
}
