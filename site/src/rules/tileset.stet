// Which pieces have been drawn, and which of those have art. The center pieces are always drawn.
import ./artwork { Art, no_art }
import ./piece { Piece }
import ./sheet

// A drawn piece with no art is a stand-in.
pub type Tileset { pub readonly transitions: Set<Piece>, pub readonly art: Art }
  // A piece that has art is never missing.
  claim every number, _ in @art.pictures.value {
    sheet.piece_at(number) is some(shape) and (shape.is_center() or @transitions.has(shape))
  }

// A piece that has art is drawn, whether or not it's in `drawn`.
pub fn Tileset.new(drawn: Set<Piece>, art: Art = no_art) -> Tileset {
  claim identical(result.art, art)
  claim every shape: Piece {
    result.transitions.has(shape) == (drawn.has(shape) or is_drawn_by(art, shape))
  }

  var transitions = copy drawn
  for number, _ in art.pictures {
    shape = sheet.piece_at(number) else panic("art is only for pieces")
    if not shape.is_center() { transitions.add(shape) }
  }

  Tileset { transitions, art }
}

// Whether this is an edge or a corner that has a picture in `art`.
pub spec fn is_drawn_by(art: Art, shape: Piece) -> Bool {
  not shape.is_center() and any number, _ in art.pictures.value { sheet.piece_at(number) == shape }
}

// A tileset as it might be halfway through a project. Each terrain has edges and corners on the one
// just below it, but not the thin shapes that are left until someone needs them.
pub fn Tileset.starter() -> Tileset {
  Tileset(Set.of(sheet.pieces().filter(it => is_one_step(it) and not is_thin(it))))
}

pub fn Tileset.has(self, wanted: Piece) -> Bool {
  claim result == (wanted.around == [wanted.terrain; 8] or @transitions.has(wanted))

  wanted.is_center() or @transitions.has(wanted)
}

pub fn Tileset.has_art(self, wanted: Piece) -> Bool { @art.has(sheet.number_of(wanted)) }

// Adds or takes out stand-ins. A center, or a piece that has art, stays as it is.
pub fn Tileset.set(edit self, pieces: [Piece], is_drawn: Bool) {
  claim identical(@art, old @art)

  for changed in pieces {
    if changed.is_center() or @has_art(changed) { continue }
    if is_drawn { @transitions.add(changed) } else { _ = @transitions.swap_remove(changed) }
  }
}

// Each piece that gets a picture is then drawn, and loses any older art.
pub fn Tileset.add_art(edit self, added: Art) {
  claim every number: Int {
    @art.at(number) == if added.has(number) { added.at(number) } else { (old self).art.at(number) }
  }

  claim every shape: Piece {
    @transitions.has(shape) == ((old self).transitions.has(shape) or is_drawn_by(added, shape))
  }

  var pictures = copy @art.pictures.value
  for number, picture in added.pictures {
    invariant every it: Int {
      pictures.get(it)
        == if added.has(it) and not _rest.has(it) { added.at(it) } else { @art.at(it) }
    }

    pictures[number] = picture
  }

  self = Tileset(@transitions, art: Art { pictures: Frozen.of(pictures) })
}

// Turns those of these pieces that have art back into stand-ins.
pub fn Tileset.remove_art(edit self, pieces: [Piece]) {
  claim @transitions == old @transitions
  claim every shape in pieces { not @has_art(shape) }
  claim every number: Int {
    @art.at(number) == (old self).art.at(number)
      or any shape in pieces { sheet.piece_at(number) == shape }
  }

  var pictures = copy @art.pictures.value
  for changed in pieces { _ = pictures.swap_remove(sheet.number_of(changed)) }
  @art = Art { pictures: Frozen.of(pictures) }
}

fn is_one_step(shape: Piece) -> Bool {
  shape.family().under is [lower] and Int(lower) + 1 == Int(shape.terrain)
}

fn is_thin(shape: Piece) -> Bool {
  edges = shape.edges()
  (edges.has(:north) and edges.has(:south)) or (edges.has(:east) and edges.has(:west))
}
