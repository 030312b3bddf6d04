import crc
import json
import test_tabs { BrowserTab, TestFile, css, open_tab }
import ../art/pictures
import ../driver { color_of, drawn_rows, exported, exported_tiles, listed, open_map, open_project }
import ../png { tiles_in }
import ../rules/helpers {
  badged, bytes_of, grid_of, opaque, own_picture, piece_of, project_with, random_art,
}
import ../rules/project { Project }

with test_tabs

test "the tile numbers go row by row, with 0 and a warning for a missing cell" {
  tab = open_map("wsgsw wsgsw")
  for line in exported(tab, "map.csv").text().lines() {
    // Water's center pieces are 1 to 4, and sand's west and east edges are 20 and 18.
    expect line.split(',').filter_map(it => it.to_int()) is [1..=4, 20, 0, 18, 1..=4]
  }

  expect tab.downloads()[0].text().lines().size == 2
  expect tab.is_visible("map.csv has a 0 for 2 cells with no tile yet.")
}

test "where three terrains meet, an edge hides the corners beside it" {
  tab = open_map("wsw wsw ggg ggg")
  for label in ["Rules", "Water and grass"] { tab.click(label) }
  tab.click(css("[role=tab] .missing"))
  tab.click("Draw all")
  expect exported(tab, "map.csv").text().lines() == ["1,25,1", "3,25,1", "65,113,65", "9,9,9"]
}

test "the map for Tiled warns of its missing cells too, and the smallest map is exported" {
  tab = open_tab("/")
  _ = exported(tab, "map.tmj")
  expect tab.is_visible("map.tmj has a 0 for 9 cells with no tile yet.")
  tab.click("New")
  for label in ["Width in cells", "Height in cells"] { tab.type(label, "1") }
  tab.type("Start with", "Open water")
  tab.click("Create")
  expect exported(tab, "map.csv").text().lines() == ["1"]
  expect exported(tab, "missing.csv").text().lines()[1..] == ["1,1,Water,Center 1,0,0,stand-in"]
}

test "the artist's file has the list that the page shows" {
  tab = open_map("wwww sssw wwww")
  lines = exported(tab, "missing.csv").text().lines().map(line => "{line}")
  expect lines[..3] == [
    "cells,tile,family,shape,example x,example y,status",
    "2,22,Sand on water,East-west neck,0,1,missing",
    "1,27,Sand on water,East tip,2,1,missing",
  ]

  expect lines[3..].map(line => line.split(',').list()[1].to_int() else 0)
    == listed(tab, ".stand-ins")
}

test "the artist's file has the missing pieces and then the stand-ins, which Draw adds to" {
  tab = open_map("wswss wswss")
  expect exported(tab, "map.csv").text().lines() == ["1,0,1,20,5", "3,0,1,20,7"]
  expect exported(tab, "missing.csv").text().lines() == [
    "cells,tile,family,shape,example x,example y,status",
    "2,25,Sand on water,North-south neck,1,0,missing",
    "3,1,Water,Center 1,0,0,stand-in",
    "2,20,Sand on water,West edge,3,0,stand-in",
    "1,3,Water,Center 3,0,1,stand-in",
    "1,5,Sand,Center 1,4,0,stand-in",
    "1,7,Sand,Center 3,4,1,stand-in",
  ]

  tab.click("Draw tile 25")
  expect exported(tab, "missing.csv").text().lines()[1..4] == [
    "3,1,Water,Center 1,0,0,stand-in",
    "2,20,Sand on water,West edge,3,0,stand-in",
    "2,25,Sand on water,North-south neck,1,0,stand-in",
  ]
}

// A PNG's header has its width and height at these offsets.
fn size_of(picture: TestFile) -> (Int, Int) {
  (Int(picture.body.be32(16) else 0), Int(picture.body.be32(20) else 0))
}

test "the Tiled map describes the sheet that's exported with it" {
  tab = open_map("sg")
  map = json.parse(exported(tab, "map.tmj").text())
  described = map.at("tilesets").item(0)
  expect (map.at("width").int(), map.at("height").int()) == (2, 1)
  expect map.at("layers").item(0).at("data").item(1).int() == 116
  fields = ["firstgid", "columns", "tilecount", "tilewidth", "tileheight", "margin", "spacing"]
  expect fields.map(it => described.at(it).int()) == [1, 16, 1184, 16, 16, 0, 0]
  expect size_of(exported(tab, described.at("image").text()))
    == (described.at("imagewidth").int(), described.at("imageheight").int())
  expect size_of(exported(tab, "map.png")) == (32, 16)
}

test "each drawn piece is at its own number on the sheet, and every other slot is clear" {
  set_time_limit(120s)
  var project = Project(grid_of("w"))
  project.tileset.set(sheet.pieces(), true)
  undrawn = [piece_of("www sss sss"), piece_of("ggg ccc ccc")]
  project.tileset.set(undrawn, false)

  picture = png.decode(exported(open_project(project), "tiles.png").body)
  expect (picture.width, picture.height) == (256, 74 * 16)
  for slot, pixels in tiles_in(picture) {
    if sheet.piece_at(slot + 1) is some(shape) and not undrawn.has(shape) {
      expect pixels == own_picture(slot + 1)
    } else {
      expect pixels.all(it => it % 256 == 0)
    }
  }
}

test "the exported numbers and sheet rebuild the picture of the map, apart from its pink cells" {
  set_time_limit(120s)
  project = Project(grid_of("wwwwwwwsw wggggggsw wggccccgw wggccccgg wggccCcgg wwggggggg"))
  tab = open_project(project)
  slots = exported_tiles(tab, "tiles.png")
  picture = png.decode(exported(tab, "map.png").body)
  rows = exported(tab, "map.csv")
    .text()
    .lines()
    .map(line => line.split(',').filter_map(it => it.to_int()))
  for_tiled = json.parse(exported(tab, "map.tmj").text())

  tiles = project.layout().tiles
  expect (picture.width, picture.height) == (9 * 16, 6 * 16)
  for i, pixels in tiles_in(picture) {
    number = rows[i / 9][i % 9]
    expect for_tiled.at("layers").item(0).at("data").item(i).int() == number
    expect pixels == opaque(pictures.of_tile(tiles[i]))
    if number == 0 { expect pixels[0] == 0xff2d95ff } else { expect pixels == slots[number - 1] }
  }

  expect rows.any(row => row.has(0)) and Set.of(rows.flat_map(row => row)).size > 12
}

test "the sheet to paint over has each listed piece, a badge on the missing one, and nothing else" {
  set_time_limit(120s)
  picture = png.decode(exported(open_map("wswss wswss"), "to-draw.png").body)
  expect (picture.width, picture.height) == (256, 1184)
  for slot, pixels in tiles_in(picture) {
    if slot + 1 == 25 {
      expect pixels == badged(25, :numbered(1))
    } else if [1, 3, 5, 7, 20].has(slot + 1) {
      expect pixels == own_picture(slot + 1)
    } else {
      expect pixels.all(it => it % 256 == 0)
    }
  }
}

// Checks that to-draw.png has this many pictures, with the digits from 1 up on `numbered`, a plain
// badge on `plain`, and no other pixel that differs from the page's own. Returns its slots.
fn expect_badges(
  tab: BrowserTab,
  count: Int,
  numbered: [Int],
  plain: [Int] = [],
) -> List<List<Int>> {
  slots = exported_tiles(tab, "to-draw.png")
  expect slots.size == 1184 and slots.count(pixels => pixels.any(it => it % 256 != 0)) == count
  for slot, pixels in slots {
    if numbered.find(slot + 1) is some(i) {
      expect pixels == badged(slot + 1, :numbered(i + 1))
    } else if plain.has(slot + 1) {
      expect pixels == badged(slot + 1, :plain)
    } else if pixels.any(it => it % 256 != 0) {
      expect pixels == own_picture(slot + 1)
    }
  }

  slots
}

test "the sample's badges count its missing pieces, and follow the list through Draw and Undo" {
  set_time_limit(120s)
  tab = open_tab("/")
  _ = expect_badges(tab, 57, [27, 22, 262, 267, 271])
  tab.click("Draw tile 27")
  _ = expect_badges(tab, 57, [22, 262, 267, 271])
  tab.click("Undo")
  _ = expect_badges(tab, 57, [27, 22, 262, 267, 271])
}

test "only the first nine missing pieces get a digit, and a tie goes to the lower number" {
  set_time_limit(120s)
  tab = open_tab("/")
  for label in ["Tileset", "Take all out: Sand on water"] { tab.click(label) }
  tab.click(css("[role=tab] .missing"))
  numbered: List<Int> = [17, 19, 20, 23, 21, 24, 26, 18, 33]
  plain: List<Int> = [35, 32, 34, 27, 22, 48, 262, 40, 267, 271]
  expect listed(tab, ".missing-pieces") == numbered + plain
  expect tab.texts(css(".missing-pieces .count"))[8..10] == ["8", "8"]
  slots = expect_badges(tab, 57, numbered, plain: plain)
  expect Set.of(numbered.map(number => slots[number - 1].map(it => it == 0xffffffff))).size == 9
}

test "with no pink cells, the sheet to paint over has just the pictures of tiles.png" {
  set_time_limit(120s)
  tab = open_tab("/")
  tab.click("Draw all")
  drawn = exported_tiles(tab, "tiles.png")
  for slot, pixels in expect_badges(tab, 57, []) {
    expect pixels == drawn[slot] or pixels.all(it => it % 256 == 0)
  }
}

// Whether the pixel at a badge's top left corner is pink, in a picture of one tile.
fn shows_badge(tab: BrowserTab, target: Str) -> Bool {
  corner = tab.bounding_box(css(target)).width * 4.5 / 16.0
  color_of(tab.color_at(css(target), corner, corner)) == 0xff2d95
}

test "exporting the badges leaves none in the other files, the panels or the map" {
  set_time_limit(120s)
  tab = open_map("wswss wswss")
  _ = exported(tab, "to-draw.png")

  // These checksums are of what the page exported before it had badges.
  expect ["map.csv", "map.tmj", "missing.csv"].map(name => crc.crc32(0, exported(tab, name).body))
    == [0xf80ad9bb, 0x699f2e4e, 0x4809cf51]
  for (name, checksum) in [("tiles.png", 0x49356314), ("map.png", 0xc088e556)] {
    expect crc.crc32(0, bytes_of(png.decode(exported(tab, name).body).pixels)) == checksum
  }

  tab.click("Tileset")
  expect not shows_badge(tab, `[aria-label^="Tile 25:"] canvas`)
  tab.click("Missing 2")
  expect not shows_badge(tab, ".missing-pieces .piece canvas") and tab.is_disabled("Undo")
  tab.click("Draw tile 25")
  expect drawn_rows(tab) == "wswss wswss"
}

test "art takes its stand-in's place in tiles.png and map.png, pixel for pixel" {
  set_time_limit(120s)
  art = random_art([1, 25, 1100])
  tab = open_project(project_with("wswss wswss", art))
  slots = exported_tiles(tab, "tiles.png")
  for number, picture in art.pictures {
    expect slots[number - 1].flat_map(it => u32(it).be_bytes()[..3].map(byte => byte))
      == picture.rgb
  }

  expect exported_tiles(tab, "map.png")
    == [1, 25, 1, 20, 5, 3, 25, 1, 20, 7].map(number => slots[number - 1])
}
