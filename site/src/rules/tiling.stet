// Chooses a tile for each cell. The choice reads only the cell's neighbors, its position, the seed
// and the tileset.
import ./grid { Grid, Spot }
import ./noise
import ./piece { Piece }
import ./tileset { Tileset }

// The later looks of a center piece catch the eye, so they come up less often.
const look_odds = [0, 0, 0, 0, 0, 0, 0, 0, 1, 1, 1, 1, 2, 2, 2, 3]

// A cell never gets a near match in place of the piece that it wants.
pub type Tile = drawn(Piece) | missing(Piece)

pub fn Tile.piece(self) -> Piece {
  match self {
    :drawn(wanted) | :missing(wanted) => wanted
  }
}

// Returns a tile for each of the ground's cells, in the same order.
pub fn choose(ground: Grid, available: Tileset, seed: u32) -> List<Tile> {
  claim result.size == ground.cells.size
  claim every i, tile in result {
    tile.piece().fits(ground.cells[i].terrain, ground.around(i % ground.width, i / ground.width))
  }

  claim every i, tile in result {
    wanted = piece_for(ground, ground.spot_of(i), seed)
    tile == if available.has(wanted) { Tile.drawn(wanted) } else { Tile.missing(wanted) }
  }

  ground.spots().map(spot => {
    wanted = piece_for(ground, spot, seed)
    if available.has(wanted) { Tile.drawn(wanted) } else { Tile.missing(wanted) }
  })
}

fn piece_for(ground: Grid, spot: Spot, seed: u32) -> Piece {
  claim result.fits(ground.at(spot).terrain, ground.around(spot.x, spot.y))

  shape = Piece.fitting(ground.at(spot).terrain, ground.neighbors(spot))
  if shape.is_center() {
    Piece { ..shape, look: look_odds[noise.below(look_odds.size, spot.x, spot.y, seed)] }
  } else {
    shape
  }
}
