import random
import ../art/pictures
import ./artwork { Art, Picture }
import ./badge { Badge }
import ./grid { Cell, Grid, Spot }
import ./piece { Piece }
import ./project { Project }
import ./sheet
import ./terrain { Terrain }
import ./touching { Rules, all_pairs }

// Reads a map whose rows have spaces between them, such as "ww wG".
pub fn grid_of(rows: Str) -> Grid {
  Grid.from_rows(rows.split(' ').map(row => "{row}")) else panic("the test's map is misspelled")
}

// Reads the pairs that may touch, each with its lower terrain first, such as "ws sg".
pub fn rules_of(pairs: Str) -> Rules {
  Rules { pairs: Set.of(all_pairs.filter(it => pairs.contains("{it.low.letter}{it.high.letter}"))) }
}

// There are 64 sets of rules, with one bit of `number` for each pair.
pub fn numbered_rules(number: Int) -> Rules {
  var rules = rules_of("")
  for i, pair in all_pairs { rules.set(pair, (number >> i) % 2 == 1) }
  rules
}

// Makes a map of overlapping blocks, so that it has both wide fields and crowded corners.
pub fn random_grid(seed: u64, locks: Int = 0) -> Grid {
  var rng = random.new(seed)
  base = Terrain.all[rng.below(4)]
  var painted = Grid(9, 7, _ => Cell { terrain: base })
  for _ in 0..rng.below(16) {
    (x, y, side) = (rng.below(9), rng.below(7), 1 + rng.below(4))
    block = painted.spots().filter(it => x <= it.x < x + side and y <= it.y < y + side)
    painted = painted.marked(block, :paint(Terrain.all[rng.below(4)]))
  }

  painted.marked(List.filled_by(locks, _ => painted.spot_of(rng.below(63))), :lock)
}

// Returns the piece for the middle of a map of three rows and three columns.
pub fn piece_of(rows: Str) -> Piece {
  (ground, middle) = (grid_of(rows), Spot { x: 1, y: 1 })
  Piece.fitting(ground.at(middle).terrain, ground.neighbors(middle))
}

// Makes a picture of random pixels for each of these numbers that has a piece.
pub fn random_art(numbers: [Int], seed: u64 = 1) -> Art {
  var rng = random.new(seed), by_number = Map<Int, Frozen<Picture>>()
  for number in numbers.filter(it => sheet.piece_at(it) is not none) {
    by_number[number] = Frozen.of(Picture(List.filled_by(768, _ => u8(rng.below(256)))))
  }

  Art { pictures: Frozen.of(by_number) }
}

pub const red = 0xff0000
pub const green = 0x00ff00
pub const blue = 0x0000ff

// Makes a picture of one color for each number, given as (number, color).
pub fn solid_art(colors: [(Int, Int)]) -> Art {
  by_number = Map.of(colors, ((number, color)) => {
    (number, Frozen.of(Picture(List.filled_by(768, i => u8.wrap(color >> (16 - i % 3 * 8))))))
  })

  Art { pictures: Frozen.of(by_number) }
}

pub fn project_with(rows: Str, art: Art) -> Project {
  var project = Project(grid_of(rows))
  project.tileset.add_art(art)
  project
}

// Makes the pixels of a sheet, as 0xRRGGBBAA. Each slot is given as (number, its 256 pixels), and
// the rest are transparent.
pub fn sheet_with(rows: Size, slots: [(Int, List<Int>)]) -> List<Int> {
  var pixels = List.filled(256 * 16 * rows, 0)
  for (number, tile) in slots {
    corner = (number - 1) / 16 * 16 * 256 + (number - 1) % 16 * 16
    for i, pixel in tile { pixels[corner + i / 16 * 256 + i % 16] = pixel }
  }

  pixels
}

pub fn opaque(colors: [Int]) -> List<Int> { colors.map(color => color * 256 + 0xff) }

pub fn solid(color: Int) -> List<Int> { opaque(List.filled(256, color)) }

// Returns the page's own picture of the piece that has this number.
pub fn own_picture(number: Int) -> List<Int> {
  opaque(pictures.of_tile(:drawn(sheet.piece_at(number) else panic("it has a piece"))))
}

// The same with a badge on it. Only the middle is taken from `Badge.over`, so that a slip there
// can't hide in what a test expects of the rest.
pub fn badged(number: Int, badge: Badge) -> List<Int> {
  (face, own) = (opaque(badge.over(List.filled(256, 0))), own_picture(number))
  List.filled_by(256, i => if i % 16 is 4..=11 and i / 16 is 4..=11 { face[i] } else { own[i] })
}

// Returns each picture as a slot for `sheet_with`.
pub fn slots_with(art: Art) -> List<(Int, List<Int>)> {
  art.pictures.map((number, picture) => (number, opaque(picture.colors())))
}

pub fn bytes_of(pixels: [Int]) -> List<u8> {
  var bytes = List<u8>()
  for pixel in pixels { bytes.put_be32(u32(pixel)) }
  bytes
}
