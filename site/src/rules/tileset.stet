// Which pieces have been drawn. The center pieces always have.
import ./piece { Piece }
import ./sheet

pub data Tileset { transitions: Set<Piece> }

// A tileset as it might be halfway through a project. Each terrain has edges and corners on the one
// just below it, but not the thin shapes that are left until someone needs them.
pub fn Tileset.starter() -> Tileset {
  Tileset { transitions: Set.of(sheet.pieces().filter(it => is_one_step(it) and not is_thin(it))) }
}

pub fn Tileset.has(self, wanted: Piece) -> Bool {
  claim result == (wanted.around == [wanted.terrain; 8] or @transitions.has(wanted))

  wanted.is_center() or @transitions.has(wanted)
}

pub fn Tileset.set(edit self, pieces: [Piece], is_drawn: Bool) {
  for changed in pieces {
    if is_drawn { @transitions.add(changed) } else { _ = @transitions.swap_remove(changed) }
  }
}

fn is_one_step(shape: Piece) -> Bool {
  shape.family().under is [lower] and Int(lower) + 1 == Int(shape.terrain)
}

fn is_thin(shape: Piece) -> Bool {
  edges = shape.edges()
  (edges.has(:north) and edges.has(:south)) or (edges.has(:east) and edges.has(:west))
}
