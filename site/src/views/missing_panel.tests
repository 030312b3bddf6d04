import test_tabs { css }
import ../driver { click_at, drawn_rows, letter_for, listed, open_map }

with test_tabs

test "each marked cell is counted, and the most wanted piece is first" {
  tab = open_map("wwwwww ssssww wwwwww wwwwsw")
  expect drawn_rows(tab) == "wwwwww ????ww wwwwww wwww?w"
  expect tab.is_visible("3 pieces for 5 cells") and tab.texts(css("[role=tab] .missing")) == ["5"]
  expect tab.texts(css(".missing-pieces .piece strong"))
    == ["East-west neck", "East tip", "North tip"]
  expect tab.texts(css(".missing-pieces .count")) == ["3", "1", "1"]
}

test "a row shows the piece that's wanted" {
  tab = open_map("wsw")
  across = [1.0, 24.0, 47.0].map(
    x => letter_for(tab.color_at(css(".missing-pieces .piece canvas"), x, 1.0))
  )
  expect across == ["w", "s", "w"]
}

test "drawing a piece mends its cells, and can be undone" {
  tab = open_map("wswsggcg")
  expect tab.texts(css(".missing-pieces .piece small"))
    == ["Sand on water · tile 25", "Cliff on grass · tile 265"]
  tab.click("Draw tile 265")
  expect drawn_rows(tab) == "w?wsggcg" and tab.is_visible("1 piece for 1 cell")
  tab.click("Undo")
  expect drawn_rows(tab) == "w?wsgg?g" and tab.count(css(".spotlight")) == 0
  tab.click("Draw all")
  expect drawn_rows(tab) == "wswsggcg" and tab.is_visible("Every cell has a tile")
}

test "the list follows the brush, and a row picks out its cells" {
  tab = open_map("wwww")
  expect tab.is_visible("Every cell has a tile")
  click_at(tab, 2, 0)
  tab.hover(css(".missing-pieces .piece"))
  expect tab.attribute(css(".spotlight"), "d") == "M2 0h1M2 1h1M2 0v1M3 0v1"
  tab.hover("Grass")
  expect tab.count(css(".spotlight")) == 0
}

test "a piece moves up the list as more cells want it" {
  tab = open_map("wswsggcgggg")
  expect tab.texts(css(".missing-pieces .piece small"))[0] == "Sand on water · tile 25"
  tab.click("Cliff")
  click_at(tab, 9, 0)
  expect tab.texts(css(".missing-pieces .piece small"))[0] == "Cliff on grass · tile 265"
  expect tab.texts(css(".missing-pieces .count")) == ["2", "1"]
}

test "the map isn't left dim by a row that went while the pointer was on it" {
  tab = open_map("wsw")
  tab.click("Draw all")
  tab.click("Undo")
  tab.hover(css(".missing-pieces .piece"))
  tab.press("ctrl+shift+z")
  tab.hover(css(".board"))
  expect tab.is_visible("Every cell has a tile") and tab.count(css(".spotlight")) == 0
}

test "the map isn't left dim by a row that went while it had the focus" {
  tab = open_map("wsw")
  tab.click("Draw all")
  tab.click("Undo")
  tab.press_in("Draw tile 25", "ctrl+shift+z")
  expect tab.is_visible("Every cell has a tile") and tab.count(css(".spotlight")) == 0
}

test "the stand-ins that the map uses are listed below, with a row for each look of a center" {
  tab = open_map("wswss wswss")
  expect tab.is_visible("5 stand-ins for 8 cells")
    and tab.texts(css("[role=tab] .missing")) == ["2"]
  expect tab.texts(css(".stand-ins tbody tr")) == [
    "Center 1 Water · tile 1 3",
    "West edge Sand on water · tile 20 2",
    "Center 3 Water · tile 3 1",
    "Center 1 Sand · tile 5 1",
    "Center 3 Sand · tile 7 1",
  ]

  expect tab.bounding_box(css(".stand-ins")).y > tab.bounding_box("Draw tile 25").y
  tab.click("Draw tile 25")
  expect drawn_rows(tab) == "wswss wswss" and tab.count(css("[role=tab] .missing")) == 0
  expect listed(tab, ".stand-ins") == [1, 20, 25, 3, 5, 7] and listed(tab, ".missing-pieces") == []
}

test "a stand-in's row picks out the cells of its own look" {
  tab = open_map("wswss wswss")
  row = css(".stand-ins tr", showing: "tile 3")
  by_key = each(false, true)
  if by_key { tab.focus(row) } else { tab.hover(row) }
  expect tab.attribute(css(".spotlight"), "d") == "M0 1h1M0 2h1M0 1v1M1 1v1"
  if by_key { tab.focus("Grass") } else { tab.hover("Grass") }
  expect tab.count(css(".spotlight")) == 0
}
