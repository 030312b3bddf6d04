import ./helpers { piece_of }

test "a pair of terrains has the 46 transitions of a 47-tile blob set" {
  expect pieces().count(it => it.family() == Family { terrain: :grass, under: [:sand] }) == 46
}

test "whatever its neighbors, a cell's piece has a number that leads back to it" {
  top = each(Terrain.all)
  for ring in 0..65_536 {
    var neighbors = [top; 8]
    for i in 0..8 { neighbors[i] = Terrain.all[(ring >> (2 * i)) % 4] }
    wanted = Piece.fitting(top, neighbors)
    expect piece_at(number_of(wanted)) == wanted
  }
}

// Saved tilesets and exported maps hold these numbers.
test "the numbers stay as they are" {
  expect number_of(Piece.center(:water)) == 1
  expect number_of(Piece.center(:cliff, look: 3)) == 16
  expect number_of(piece_of("www sss sss")) == 17
  expect number_of(piece_of("sss ggg ggg")) == 113
  expect number_of(piece_of("ggg ccc ccc")) == 257
  expect piece_at(0) is none and piece_at(63) is none and piece_at(slot_count() + 1) is none
}

// If one number moved, an old file would open with the wrong pieces drawn.
test "no number on the whole sheet has moved" {
  var fingerprint = 0
  for number in 1..=slot_count() {
    parts: List<Int> = if piece_at(number) is some(it) {
      [Int(it.terrain), it.look] + it.around.map(side => Int(side))
    } else {
      [4]
    }

    for part in parts { fingerprint = (fingerprint * 31 + part) % 1_000_000_007 }
  }

  expect (slot_count(), fingerprint) == (1184, 810012627)
}
