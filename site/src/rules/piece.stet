// A piece is one picture in a tileset: a terrain, and the lower ground that shows round its edges.
// The higher of two neighbors draws the border between them, so each border is drawn once.
import ./grid { Direction }
import ./terrain { Terrain, lower_of }

// A center piece comes in several looks, so that a wide field doesn't repeat.
pub const center_looks = 4

pub const sides: List<Direction> = [:north, :east, :south, :west]
pub const corners: List<Direction> = [:northeast, :southeast, :southwest, :northwest]

// `around` has the terrain that shows toward each Direction, which is the piece's own wherever it
// has no edge.
pub data Piece { terrain: Terrain, around: [Terrain; 8], look: Int = 0 }

// All the pieces of one terrain that border the same lower terrains, such as sand on water.
pub data Family { terrain: Terrain, under: List<Terrain> }

pub fn Piece.center(terrain: Terrain, look: Int = 0) -> Piece {
  Piece { terrain, around: [terrain; 8], look }
}

// Whether a piece is right for a cell that has these neighbors, in the order of Direction.
pub spec fn Piece.fits(self, terrain: Terrain, neighbors: [Terrain; 8]) -> Bool {
  @terrain == terrain and every i in 0..4 {
    (side, corner, next) = (neighbors[2 * i], neighbors[2 * i + 1], neighbors[(2 * i + 2) % 8])
    edge = min(Int(side), Int(next))

    // A side has an edge just where the neighbor is lower, and that neighbor shows there. So does a
    // corner, unless an edge beside it has already cut it off, and then the lower edge shows.
    Int(@around[2 * i]) == min(Int(side), Int(terrain))
      and Int(@around[2 * i + 1])
        == if edge < Int(terrain) { edge } else { min(Int(corner), Int(terrain)) }
  }
}

// Returns the piece for a cell that has these neighbors, in the order of Direction.
pub fn Piece.fitting(terrain: Terrain, neighbors: [Terrain; 8]) -> Piece {
  claim result.fits(terrain, neighbors)

  var around = [terrain; 8]
  for i in 0..4 {
    (side, corner, next_side) = (2 * i, 2 * i + 1, (2 * i + 2) % 8)
    around[side] = lower_of(terrain, neighbors[side])
    edge = lower_of(neighbors[side], neighbors[next_side])
    around[corner] = if edge.is_below(terrain) {
      edge
    } else {
      lower_of(terrain, neighbors[corner])
    }
  }

  Piece { terrain, around }
}

pub fn Piece.showing(self, toward: Direction) -> Terrain { @around[Int(toward)] }

pub fn Piece.is_center(self) -> Bool { @around.all(it => it == @terrain) }

pub fn Piece.family(self) -> Family {
  Family { terrain: @terrain, under: Terrain.all.filter(it => it != @terrain and @around.has(it)) }
}

pub fn Piece.edges(self) -> List<Direction> { sides.filter(it => @showing(it) != @terrain) }

// The corners where lower ground shows although neither side has an edge.
pub fn Piece.inner_corners(self) -> List<Direction> {
  corners.filter(it => {
    (before, after) = (@around[Int(it) - 1], @around[(Int(it) + 1) % 8])
    @showing(it) != @terrain and before == @terrain and after == @terrain
  })
}
