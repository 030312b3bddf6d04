import ./grid { Cell }
import ./terrain { Terrain }
import ./helpers { numbered_rules, piece_of, random_art, random_grid, rules_of }

test "a project reads back as it was" (seed: u32, drawn: List<u16>, with_art: List<u8>) {
  var original = Project {
    ..Project(random_grid(seed, locks: 5)),
    rules: numbered_rules(seed % 64),
    seed,
  }

  original.tileset.set(drawn.filter_map(number => sheet.piece_at(number)), true)
  original.tileset.add_art(random_art(with_art.map(number => Int(number)), seed))
  expect Saved.read(json.encode(Saved.of(original)))?.project() == original
}

test "a project with one bad part is refused" {
  good = `{"rows":["wG"],"touching":["water-sand"],"pieces":[17],"seed":3}`
  expect Saved.read(good) is not none
  expect Saved.read(good.replace("wG", "wX")) is none
  expect Saved.read(good.replace("water-sand", "water-lava")) is none
  expect Saved.read(good.replace("17", "63")) is none
  expect Saved.read(good.replace("3", "-3")) is none
  expect Saved.read(good[..30]) is none
}

// A round trip would still work if the writer and the reader changed together.
test "a file that was saved by an earlier version means what it did" {
  text = `{"rows":["wsgc","WSGC"],"touching":["water-sand","sand-cliff"],"pieces":[17,257],"seed":4294967295}`
  expected = Project {
    painted: Grid(4, 2, spot => Cell { terrain: Terrain.all[spot.x], is_locked: spot.y == 1 }),
    rules: rules_of("ws sc"),
    tileset: Tileset(Set.of([piece_of("ggg ccc ccc"), piece_of("www sss sss")])),
    seed: 4_294_967_295,
  }

  expect Saved.read(text)?.project() == expected
  expect json.encode(Saved.of(expected)) == text.replace("}", `,"art":{"pictures":[]}}`)
}

// Tile 25 is solid red.
fn file_with_art(pieces: Str = "25") -> Text {
  picture = json.fill(`{"rgb":?,"checksum":3554427371}`, "/wAA".repeat(256))
  `{"rows":["w"],"touching":[],"pieces":[PIECES],"seed":1,"art":{"pictures":[[25,PICTURE]]}}`
    .replace("PIECES", pieces)
    .replace("PICTURE", picture)
}

test "a file with art means what it did, and its piece is drawn even if it isn't listed" {
  opened = Saved.read(file_with_art(pieces: each("25", "")))?.project() else panic("it's whole")
  expect opened.tileset.art.at(25)?.rgb
    == some(List.filled_by(768, i => u8(if i % 3 == 0 { 255 } else { 0 })))
  expect json.encode(Saved.of(opened)) == file_with_art()
}

test "a file with damaged art is refused" {
  (good, bad) = each(
    (`"/wAA`, `"/wAB`),
    (`"/wAA`, `"`),
    (`"/wAA`, `"/wAA/wAA`),
    (`"/wAA`, `"?wAA`),
    (`"rgb"`, `"rbg"`),
    (`"checksum"`, `"sum"`),
    (`"pictures"`, `"picture"`),
    ("[[25,", "[[63,"),
    ("[[25,", "[[0,"),
    ("[[25,", "[[1185,"),
  )
  expect Saved.read(file_with_art().replace(good, bad)) is none
}
