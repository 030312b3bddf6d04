import test_tabs { css, open_tab, role }
import ./driver { click_at, exported, exported_tiles, load_art, png_of }
import ./rules/helpers { badged, red, solid }

with test_tabs

test "the page opens with an island that's waiting for a few pieces" {
  tab = open_tab("/")
  expect tab.is_visible(role(:img, "The map")) and tab.is_visible("5 pieces for 9 cells")
}

test "the example in README.md runs as shown" {
  set_time_limit(120s)
  tab = open_tab("/")
  tab.click("Sand")
  tab.type("Brush size", "1")
  click_at(tab, 1, 1)
  expect tab.is_visible("x 1, y 1 · painted sand") and tab.is_visible("Wants tile 31")
  expect tab.is_visible("6 pieces for 10 cells")
  expect exported(tab, "missing.csv").text().lines()[..5] == [
    "cells,tile,family,shape,example x,example y,status",
    "3,27,Sand on water,East tip,25,2,missing",
    "2,22,Sand on water,East-west neck,23,17,missing",
    "2,262,Cliff on grass,East-west neck,14,7,missing",
    "1,31,Sand on water,Lone patch,1,1,missing",
  ]

  var slots = exported_tiles(tab, "to-draw.png")
  expect slots[30] == badged(31, :numbered(4))
  slots[30] = solid(red)
  expect load_art(tab, "to-draw.png", png_of(slots))
    == ["1 piece got its first art, and 0 got different art."]
  tab.click("Missing 9")
  expect tab.is_visible("5 pieces for 9 cells")
  expect exported_tiles(tab, "map.png")[28 + 1] == solid(red)
  expect exported(tab, "map.csv").text().lines()[1].split(',').list()[1] == "31"
}

test "the page fits a phone and a tablet" {
  tab = open_tab("/")
  for width in [360, 800] {
    tab.resize(width, 800)
    for panel in ["Rules", "Tileset", "Missing 9"] {
      tab.click(panel)
      expect not tab.overflows_horizontally(css("html"))
    }

    button = tab.bounding_box("Draw tile 27")
    expect button.x + button.width <= F64(width - 16)
  }
}

test "a stored map that can't be read is replaced by the sample, with a warning" {
  tab = open_tab("/")
  tab.store(
    each(:unsent, :local),
    "project",
    `{"rows":["ww","w"],"touching":[],"pieces":[],"seed":1}`,
  )
  tab.reload()
  expect tab.is_visible("5 pieces for 9 cells") and tab.has_text(css(".toast"), "couldn't be read")
}

test "random clicks and keys don't break the page" {
  set_time_limit(120s)
  open_tab("/").run_random_steps(60)
}
