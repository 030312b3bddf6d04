import ./helpers { random_grid }
import ./project { Project }

test "each exported number finds that cell's own tile on the exported sheet" (seed: u32) {
  source = Project { ..Project(random_grid(seed, locks: 6)), seed }
  (layout, slots) = (source.layout(), sheet_tiles(source.tileset))
  numbers = tile_numbers(layout)
  for i, number in numbers {
    expect if number == 0 {
      layout.tiles[i] is :missing(_)
    } else {
      slots[number - 1] == layout.tiles[i]
    }
  }

  expect numbers.count(number => number == 0) == layout.missing_count()
}

test "the sheet has the center pieces and the drawn transitions, and gaps for the rest" {
  expect sheet_tiles(Tileset.starter()).count(slot => slot is not none) == 4 * 4 + 3 * 39
}
