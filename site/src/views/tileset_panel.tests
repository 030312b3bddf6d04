import test_tabs { css }
import ../driver {
  blue_and_red, cell_colors, color_of, drawn_rows, load_art, numbers, open_map, open_project,
  point_at, stored,
}
import ../rules/helpers { blue, green, project_with, red, solid_art }
import ../rules/saved { Saved }

with test_tabs

test "a piece that's taken out of the tileset goes missing from the map" {
  tab = open_map("ww ss ss")
  tab.click("Tileset")
  expect tab.texts(css("summary small"))[..3] == ["39 of 46", "0 of 46", "39 of 46"]
  tab.click("Tile 17: North edge")
  expect drawn_rows(tab) == "ww ?? ss" and tab.texts(css("summary small"))[0] == "38 of 46"
  tab.click("Tile 17: North edge")
  expect drawn_rows(tab) == "ww ss ss"
}

test "a whole family is added or taken out, and the others are left alone" {
  tab = open_map("ggcc")
  tab.click("Tileset")
  tab.click("Add all: Sand on water")
  tab.click(css("summary span", text: "Grass on sand"))
  tab.click("Take all out: Grass on sand")
  expect tab.texts(css("summary small"))[..6]
    == ["46 of 46", "0 of 46", "0 of 46", "0 of 46", "0 of 46", "39 of 46"]
}

test "a piece picks out its cells while it has the focus" {
  tab = open_map("w s s")
  tab.click("Tileset")
  tab.focus("Tile 17: North edge")
  expect tab.count(css(".spotlight")) == 1
}

test "a piece steps down from art to a stand-in to missing, and a center stops at a stand-in" {
  set_time_limit(120s)
  tab = open_map("wswss wswss")
  _ = load_art(tab, "art.png", blue_and_red())
  expect tab.count(css(".centers button")) == 16 and tab.count(css(".art-mark")) == 2
  var steps: List<Saved> = [stored(tab)]

  tab.click("Take all out: Sand on water")
  expect numbers(tab) == "1,25,1,0,5 3,25,1,0,7" and cell_colors(tab)[1] == red
  steps.push(stored(tab))
  tab.click("Tile 25: North-south neck, has art")
  expect stored(tab).art == solid_art([(1, blue)]) and drawn_rows(tab).starts_with("(0000ff)s(")
  steps.push(stored(tab))
  tab.click("Tile 25: North-south neck")
  expect numbers(tab) == "1,0,1,0,5 3,0,1,0,7"
    and tab.is_visible("Tile 1: Center 1 of water, has art")
  steps.push(stored(tab))
  tab.click("Remove all art")
  expect drawn_rows(tab) == "w?w?s w?w?s" and tab.count(css(".art-mark")) == 0

  last = stored(tab)
  tab.click("Tile 1: Center 1 of water")
  expect stored(tab) == last and tab.is_disabled("Remove all art")
  for step in reverse steps {
    tab.click("Undo")
    expect stored(tab) == step
  }
}

test "Remove all art leaves every such piece a stand-in, in one step" {
  tab = open_project(project_with("wsw", solid_art([(1, blue), (25, red), (1100, green)])))
  start = stored(tab)
  for label in ["Tileset", "Remove all art"] { tab.click(label) }
  expect stored(tab).art.size() == 0 and stored(tab).pieces == start.pieces
  expect drawn_rows(tab) == "wsw"
  tab.click("Undo")
  expect stored(tab) == start and tab.is_disabled("Undo")
}

test "the panels picture a piece by its art, until that's removed" {
  tab = open_project(project_with("wsw", solid_art([(1, blue), (4, green), (25, red)])))
  tab.click("Tileset")
  point_at(tab, 1, 0)
  canvases = [
    `[aria-label^="Tile 25:"] canvas`,
    ".inspector .thumbnail",
    ".inspector .neighbors",
    ".marks button:first-of-type canvas",
  ]

  expect canvases.map(it => color_of(tab.color_at(css(it), 4.0, 4.0))) == [red, red, blue, green]
  tab.press_in("Remove all art", "enter")
  expect canvases.all(it => not [red, green, blue].has(color_of(tab.color_at(css(it), 4.0, 4.0))))
}
