// The list for the artist.
import ./piece { Piece }
import ./sheet
import ./tiling { Tile }

// A piece that hasn't been drawn, and how many cells want it.
pub data Want { piece: Piece, count: Int }

// Pieces that are wanted equally often are in the order of their numbers.
pub fn list(tiles: [Tile]) -> List<Want> {
  // Every cell that has no tile is counted, in just one row, and nothing else is.
  claim every tile in tiles {
    if tile is :missing(wanted) {
      any want in result { want.piece == wanted }
    }
  }

  claim every want in result {
    want.count > 0 and want.count == tiles.count(tile => tile == :missing(want.piece))
  }

  claim every i, a in result {
    every j, b in result { i == j or a.piece != b.piece }
  }

  claim result.sum(want => want.count) == tiles.count(tile => tile is :missing(_))

  // The most wanted piece comes first, and then the one with the lower number.
  claim every i in 1..result.size { result[i - 1].count >= result[i].count }
  claim every i in 1..result.size {
    (a, b) = (result[i - 1], result[i])
    if a.count == b.count { sheet.number_of(a.piece) <= sheet.number_of(b.piece) }
  }

  var counts = Map<Piece, Int>()
  for i, tile in tiles {
    invariant every seen in tiles[..i] {
      if seen is :missing(wanted) { counts.has(wanted) }
    }

    invariant every wanted, count in counts {
      count > 0 and count == tiles[..i].count(seen => seen == :missing(wanted))
    }

    invariant counts.values().sum() == tiles[..i].count(seen => seen is :missing(_))

    if tile is :missing(wanted) { counts.get_or_insert(wanted, 0) += 1 }
  }

  wants = counts.map((wanted, count) => Want { piece: wanted, count })
  wants.sorted_by(want => (-want.count, sheet.number_of(want.piece)))
}
