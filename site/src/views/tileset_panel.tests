import test_tabs { css }
import ../driver { drawn_rows, open_map }

with test_tabs

test "a piece that's taken out of the tileset goes missing from the map" {
  tab = open_map("ww ss ss")
  tab.click("Tileset")
  expect tab.texts(css("summary small"))[..3] == ["39 of 46", "0 of 46", "39 of 46"]
  tab.click("Tile 17: North edge")
  expect drawn_rows(tab) == "ww ?? ss" and tab.texts(css("summary small"))[0] == "38 of 46"
  tab.click("Tile 17: North edge")
  expect drawn_rows(tab) == "ww ss ss"
}

test "a whole family is added or taken out, and the others are left alone" {
  tab = open_map("ggcc")
  tab.click("Tileset")
  tab.click("Add all: Sand on water")
  tab.click(css("summary span", text: "Grass on sand"))
  tab.click("Take all out: Grass on sand")
  expect tab.texts(css("summary small"))[..6]
    == ["46 of 46", "0 of 46", "0 of 46", "0 of 46", "0 of 46", "39 of 46"]
}

test "a piece picks out its cells while it has the focus" {
  tab = open_map("w s s")
  tab.click("Tileset")
  tab.focus("Tile 17: North edge")
  expect tab.count(css(".spotlight")) == 1
}
