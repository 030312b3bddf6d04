import json
import test_tabs { BrowserTab, TestFile, becomes_true, css }
import ../driver { open_map }

with test_tabs

fn exported(tab: BrowserTab, name: Str) -> TestFile {
  tab.click("Export")
  tab.click(css("[role=menuitem] small", text: name))
  expect becomes_true(10s, () => tab.downloads().any(file => file.name == name))
  tab.downloads().last_where(file => file.name == name) else panic("it was just downloaded")
}

test "the tile numbers go row by row, with 0 and a warning for a missing cell" {
  tab = open_map("wsgsw wsgsw")
  for line in exported(tab, "map.csv").text().lines() {
    // Water's center pieces are 1 to 4, and sand's west and east edges are 20 and 18.
    expect line.split(',').filter_map(it => it.to_int()) is [1..=4, 20, 0, 18, 1..=4]
  }

  expect tab.downloads()[0].text().lines().size == 2
  expect tab.is_visible("map.csv has a 0 for 2 cells with no tile yet.")
}

test "the artist's file has the list that the page shows" {
  tab = open_map("wwww sssw wwww")
  expect exported(tab, "missing.csv").text().lines() == [
    "cells,tile,family,shape,example x,example y",
    "2,22,Sand on water,East-west neck,0,1",
    "1,27,Sand on water,East tip,2,1",
  ]
}

// A PNG's header has its width and height at these offsets.
fn size_of(picture: TestFile) -> (Int, Int) {
  (Int(picture.body.be32(16) else 0), Int(picture.body.be32(20) else 0))
}

test "the Tiled map describes the sheet that's exported with it" {
  tab = open_map("sg")
  map = json.parse(exported(tab, "map.tmj").text())
  described = map.at("tilesets").item(0)
  expect (map.at("width").int(), map.at("height").int()) == (2, 1)
  expect map.at("layers").item(0).at("data").item(1).int() == 116
  expect size_of(exported(tab, described.at("image").text()))
    == (described.at("imagewidth").int(), described.at("imageheight").int())
  expect size_of(exported(tab, "map.png")) == (32, 16)
}
