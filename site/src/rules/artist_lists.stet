// The two lists for the artist, of missing pieces and of stand-ins, which are made in the same way.
import ./piece { Piece }
import ./sheet
import ./tiling { Tile }

// A row of either list: a piece that the artist has yet to draw, and how many cells want it.
pub data Want { piece: Piece, count: Int }

// Pieces that are wanted equally often are in the order of their numbers.
pub fn tally(tiles: [Tile], is_listed: fn(Tile) -> Bool) -> List<Want> {
  // Every cell that belongs in the list is counted, in just one row, and nothing else is.
  claim every tile in tiles {
    if is_listed(tile) {
      any want in result { want.piece == tile.piece() }
    }
  }

  claim every want in result {
    want.count > 0
      and want.count == tiles.count(tile => is_listed(tile) and tile.piece() == want.piece)
  }

  claim every i, a in result {
    every j, b in result { i == j or a.piece != b.piece }
  }

  claim result.sum(want => want.count) == tiles.count(tile => is_listed(tile))

  // The most wanted piece comes first, and then the one with the lower number.
  claim every i in 1..result.size { result[i - 1].count >= result[i].count }
  claim every i in 1..result.size {
    (a, b) = (result[i - 1], result[i])
    if a.count == b.count { sheet.number_of(a.piece) <= sheet.number_of(b.piece) }
  }

  var counts = Map<Piece, Int>()
  for i, tile in tiles {
    invariant every seen in tiles[..i] {
      if is_listed(seen) { counts.has(seen.piece()) }
    }

    invariant every wanted, count in counts {
      count > 0 and count == tiles[..i].count(seen => is_listed(seen) and seen.piece() == wanted)
    }

    invariant counts.values().sum() == tiles[..i].count(seen => is_listed(seen))

    if is_listed(tile) { counts.get_or_insert(tile.piece(), 0) += 1 }
  }

  wants = counts.map((wanted, count) => Want { piece: wanted, count })
  wants.sorted_by(want => (-want.count, sheet.number_of(want.piece)))
}
