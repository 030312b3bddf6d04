// The two lists for the artist, of missing pieces and of stand-ins, which are made in the same way.
import ./piece { Piece }
import ./sheet
import ./tiling { Tile }

// A row of either list: a piece that the artist has yet to draw, and how many cells want it.
pub data Want { piece: Piece, count: Int }

// Whether `wants` is the list for the cells that `is_listed` picks.
pub spec fn is_tally(wants: [Want], tiles: [Tile], is_listed: fn(Tile) -> Bool) -> Bool {
  // Every cell that belongs in the list is counted, in just one row, and nothing else is.
  has_every_piece = every tile in tiles {
    if is_listed(tile) {
      any want in wants { want.piece == tile.piece() }
    }
  }

  has_no_piece_twice = every i, a in wants {
    every j, b in wants { i == j or a.piece != b.piece }
  }

  has_right_counts = every want in wants {
    want.count > 0
      and want.count == tiles.count(tile => is_listed(tile) and tile.piece() == want.piece)
  }

  has_right_total = wants.sum(want => want.count) == tiles.count(tile => is_listed(tile))

  // The most wanted piece comes first, and then the one with the lower number.
  is_in_order = every i in 1..wants.size {
    (a, b) = (wants[i - 1], wants[i])
    a.count > b.count
      or (a.count == b.count and sheet.number_of(a.piece) <= sheet.number_of(b.piece))
  }

  has_every_piece and has_no_piece_twice and has_right_counts and has_right_total and is_in_order
}

pub fn tally(tiles: [Tile], is_listed: fn(Tile) -> Bool) -> List<Want> {
  claim is_tally(result, tiles, is_listed)

  var counts = Map<Piece, Int>()
  for i, tile in tiles {
    invariant every seen in tiles[..i] {
      if is_listed(seen) { counts.has(seen.piece()) }
    }

    invariant every wanted, count in counts {
      count > 0 and count == tiles[..i].count(seen => is_listed(seen) and seen.piece() == wanted)
    }

    invariant counts.values().sum() == tiles[..i].count(seen => is_listed(seen))

    if is_listed(tile) { counts.get_or_insert(tile.piece(), 0) += 1 }
  }

  wants = counts.map((wanted, count) => Want { piece: wanted, count })
  wants.sorted_by(want => (-want.count, sheet.number_of(want.piece)))
}
