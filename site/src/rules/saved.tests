import ./helpers { numbered_rules, random_grid }

test "a project reads back as it was" (seed: u32, drawn: List<u16>) {
  var original = Project {
    ..Project(random_grid(seed, locks: 5)),
    rules: numbered_rules(seed % 64),
    seed,
  }

  original.tileset.set(drawn.filter_map(number => sheet.piece_at(number)), true)
  expect Saved.read(json.encode(Saved.of(original)))?.project() == original
}

test "a project with one bad part is refused" {
  good = `{"rows":["wG"],"touching":["water-sand"],"pieces":[17],"seed":3}`
  expect Saved.read(good) is not none
  expect Saved.read(good.replace("wG", "wX")) is none
  expect Saved.read(good.replace("water-sand", "water-lava")) is none
  expect Saved.read(good.replace("17", "63")) is none
  expect Saved.read(good.replace("3", "-3")) is none
  expect Saved.read(good[..30]) is none
}
