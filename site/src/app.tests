import test_tabs { css, open_tab, role }

with test_tabs

test "the page opens with an island that's waiting for a few pieces" {
  tab = open_tab("/")
  expect tab.is_visible(role(:img, "The map")) and tab.is_visible("5 pieces for 9 cells")
}

test "the page fits a phone and a tablet" {
  tab = open_tab("/")
  for width in [360, 800] {
    tab.resize(width, 800)
    for panel in ["Rules", "Tileset", "Missing 9"] {
      tab.click(panel)
      expect not tab.overflows_horizontally(css("html"))
    }

    button = tab.bounding_box("Draw tile 27")
    expect button.x + button.width <= F64(width - 16)
  }
}
