import test_tabs { css, open_tab, role }

with test_tabs

test "the page opens with an island that's waiting for a few pieces" {
  tab = open_tab("/")
  expect tab.is_visible(role(:img, "The map")) and tab.is_visible("5 pieces for 9 cells")
}

test "the page fits a phone and a tablet" {
  tab = open_tab("/")
  for width in [360, 800] {
    tab.resize(width, 800)
    for panel in ["Rules", "Tileset", "Missing 9"] {
      tab.click(panel)
      expect not tab.overflows_horizontally(css("html"))
    }

    button = tab.bounding_box("Draw tile 27")
    expect button.x + button.width <= F64(width - 16)
  }
}

test "a stored map that can't be read is replaced by the sample, with a warning" {
  tab = open_tab("/")
  tab.store(
    each(:unsent, :local),
    "project",
    `{"rows":["ww","w"],"touching":[],"pieces":[],"seed":1}`,
  )
  tab.reload()
  expect tab.is_visible("5 pieces for 9 cells") and tab.has_text(css(".toast"), "couldn't be read")
}

test "random clicks and keys don't break the page" {
  set_time_limit(120s)
  open_tab("/").run_random_steps(60)
}
