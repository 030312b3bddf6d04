import test_tabs { css }
import ../driver { click_at, drawn_rows, letter_for, open_map }

with test_tabs

test "each marked cell is counted, and the most wanted piece is first" {
  tab = open_map("wwwwww ssssww wwwwww wwwwsw")
  expect drawn_rows(tab) == "wwwwww ????ww wwwwww wwww?w"
  expect tab.is_visible("3 pieces for 5 cells") and tab.texts(css("[role=tab] .missing")) == ["5"]
  expect tab.texts(css(".piece strong")) == ["East-west neck", "East tip", "North tip"]
  expect tab.texts(css(".count")) == ["3", "1", "1"]
}

test "a row shows the piece that's wanted" {
  tab = open_map("wsw")
  across = [1.0, 24.0, 47.0].map(x => letter_for(tab.color_at(css(".piece canvas"), x, 1.0)))
  expect across == ["w", "s", "w"]
}

test "drawing a piece mends its cells, and can be undone" {
  tab = open_map("wswsggcg")
  expect tab.texts(css(".piece small")) == ["Sand on water · tile 25", "Cliff on grass · tile 265"]
  tab.click("Draw tile 265")
  expect drawn_rows(tab) == "w?wsggcg" and tab.is_visible("1 piece for 1 cell")
  tab.click("Undo")
  expect drawn_rows(tab) == "w?wsgg?g" and tab.count(css(".spotlight")) == 0
  tab.click("Draw all")
  expect drawn_rows(tab) == "wswsggcg" and tab.is_visible("Every cell has a tile")
}

test "the list follows the brush, and a row picks out its cells" {
  tab = open_map("wwww")
  expect tab.is_visible("Every cell has a tile")
  click_at(tab, 2, 0)
  tab.hover(css(".piece"))
  expect tab.attribute(css(".spotlight"), "d") == "M2 0h1M2 1h1M2 0v1M3 0v1"
  tab.hover("Grass")
  expect tab.count(css(".spotlight")) == 0
}

test "a piece moves up the list as more cells want it" {
  tab = open_map("wswsggcgggg")
  expect tab.texts(css(".piece small"))[0] == "Sand on water · tile 25"
  tab.click("Cliff")
  click_at(tab, 9, 0)
  expect tab.texts(css(".piece small"))[0] == "Cliff on grass · tile 265"
  expect tab.texts(css(".count")) == ["2", "1"]
}

test "the map isn't left dim by a row that went while the pointer was on it" {
  tab = open_map("wsw")
  tab.click("Draw all")
  tab.click("Undo")
  tab.hover(css(".piece"))
  tab.press("ctrl+shift+z")
  tab.hover(css(".board"))
  expect tab.is_visible("Every cell has a tile") and tab.count(css(".spotlight")) == 0
}

test "the map isn't left dim by a row that went while it had the focus" {
  tab = open_map("wsw")
  tab.click("Draw all")
  tab.click("Undo")
  tab.press_in("Draw tile 25", "ctrl+shift+z")
  expect tab.is_visible("Every cell has a tile") and tab.count(css(".spotlight")) == 0
}
