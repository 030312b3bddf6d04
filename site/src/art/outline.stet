// The shape of one layer of a piece. Each layer is measured by how deep a pixel lies inside it.
// Two tiles that meet agree on that depth along their shared side, which is why their borders join.
import ../rules/grid { Direction }
import ../rules/piece { Piece, corners, sides }
import ../rules/sheet { tile_size }
import ../rules/terrain { Terrain }

const size = F64(tile_size)

// `open` has the directions in which the layer ends.
pub type Outline { open: List<Direction>, radius: F64 }

// Returns the outline of the part of a piece that's at least as high as `level`.
pub fn Outline.new(shape: Piece, level: Terrain) -> Outline {
  open = Direction.all.filter(it => shape.showing(it).is_below(level))

  // Two curves have to share a thin piece, and a cliff needs room for its face.
  is_tight = level == :cliff or sides.count(it => open.has(it)) > 2
  Outline { open, radius: if is_tight { size / 2.0 } else { size } }
}

// Returns how many pixels it is from this one's middle to the nearest lower cell.
pub fn Outline.depth_at(self, x: Int, y: Int) -> F64 {
  @open.map(toward => @distance(toward, x, y)).min() else size
}

fn Outline.distance(self, toward: Direction, x: Int, y: Int) -> F64 {
  (across, down) = (gap_to_side(x, toward.dx), gap_to_side(y, toward.dy))
  if toward.dx == 0 { return down }
  if toward.dy == 0 { return across }

  is_outer_corner =
    sides.count(it => @open.has(it) and (it.dx == toward.dx or it.dy == toward.dy)) == 2
  if is_outer_corner and across < @radius and down < @radius {
    @radius - length(@radius - across, @radius - down)
  } else {
    length(max(across, 0.0), max(down, 0.0))
  }
}

fn gap_to_side(pixel: Int, step: Int) -> F64 {
  if step < 0 { F64(pixel) + 0.5 } else { size - F64(pixel) - 0.5 }
}

fn length(across: F64, down: F64) -> F64 { (across * across + down * down).sqrt() }
