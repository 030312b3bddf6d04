// The files that a game and an artist get.
import csv
import ./badge { Badge, Digit }
import ./artist_lists { Want }
import ./names
import ./piece { Piece }
import ./project { Layout, Project }
import ./sheet
import ./tiled
import ./tileset { Tileset }
import ./tiling { Tile }

// One slot of the sheet that the artist paints over.
pub data ToDraw { piece: Piece, badge: Badge? }

// A missing cell is 0, which engines read as "no tile", and not the number of an empty slot.
fn tile_numbers(layout: Layout) -> List<Int> {
  claim result.size == layout.tiles.size
  claim every i, tile in layout.tiles {
    if tile is :drawn(shape) { sheet.piece_at(result[i]) == shape } else { result[i] == 0 }
  }

  layout.tiles.map(tile => if tile is :drawn(shape) { sheet.number_of(shape) } else { 0 })
}

pub fn numbers_csv(layout: Layout) -> Text {
  rows = tile_numbers(layout).chunks(layout.ground.width).map(row => row.map(number => "{number}"))
  to_csv(rows)
}

pub fn missing_csv(layout: Layout) -> Text {
  var rows: List<List<Text>> = [
    ["cells", "tile", "family", "shape", "example x", "example y", "status"],
  ]
  for want in layout.missing { rows.push(row_for(want, layout, "missing")) }
  for want in layout.stand_ins { rows.push(row_for(want, layout, "stand-in")) }
  to_csv(rows)
}

fn row_for(want: Want, layout: Layout, status: Str) -> List<Text> {
  example = layout.spots_wanting(want.piece)[0]
  [
    "{want.count}",
    "{sheet.number_of(want.piece)}",
    names.of_family(want.piece.family()),
    names.of_picture(want.piece),
    "{example.x}",
    "{example.y}",
    status,
  ]
}

fn to_csv(rows: [List<Text>]) -> Text {
  var writer = csv.Writer.for_programs(',', line_ending: :lf)
  for row in rows { writer.write_row(row) }
  writer.take_text()
}

pub fn tiled_json(layout: Layout) -> Text {
  tiled.write(layout.ground.width, layout.ground.height, tile_numbers(layout))
}

// Returns what goes in each slot of the sheet's picture. A piece that isn't drawn leaves a gap.
pub fn sheet_tiles(available: Tileset) -> List<Tile?> {
  List.filled_by(sheet.slot_count(), slot => {
    shape = try sheet.piece_at(slot + 1)
    if available.has(shape) { Tile.drawn(shape) } else { none }
  })
}

// The same for the sheet that the artist paints over.
pub fn slots_to_draw(layout: Layout) -> List<ToDraw?> {
  claim result.size == sheet.slot_count()

  // It has just the pieces in the two lists, each in its own slot.
  claim every slot, entry in result {
    if sheet.piece_at(slot + 1) is some(shape)
        and ((any want in layout.missing { want.piece == shape })
          or any want in layout.stand_ins { want.piece == shape }) {
      entry?.piece == shape
    } else {
      entry is none
    }
  }

  // A slot has a badge exactly when its piece is in the missing list.
  claim every slot, entry in result {
    (entry?.badge is not none)
      == any want in layout.missing { sheet.piece_at(slot + 1) == want.piece }
  }

  // A digit is the piece's place in that list, and none of the first nine goes without one.
  claim every slot, entry in result {
    if entry?.badge is some(:numbered(digit)) {
      digit <= layout.missing.size and sheet.piece_at(slot + 1) == layout.missing[digit - 1].piece
    } else {
      every i, want in layout.missing { i >= 9 or sheet.piece_at(slot + 1) != want.piece }
    }
  }

  missing_numbers = layout.missing.map(want => sheet.number_of(want.piece))
  List.filled_by(sheet.slot_count(), slot => {
    shape = try sheet.piece_at(slot + 1)
    if missing_numbers.find(slot + 1) is some(i) {
      ToDraw { piece: shape, badge: badge_for(i + 1) }
    } else if layout.stand_ins.any(want => want.piece == shape) {
      ToDraw { piece: shape, badge: none }
    } else {
      none
    }
  })
}

fn badge_for(place: Int) -> Badge {
  if Digit.of(place) is some(digit) { :numbered(digit) } else { :plain }
}

// A cell is exported as 0 just when its piece is missing. Any other number finds that cell's own
// tile among the slots of the sheet.
pub proof fn numbers_find_their_tiles(source: Project) {
  claim if source.layout() returns layout {
    if tile_numbers(layout) returns numbers {
      slots = sheet_tiles(source.tileset)
      every i, tile in layout.tiles {
        if tile is :missing(_) {
          numbers[i] == 0
        } else {
          1 <= numbers[i] <= slots.size and slots[numbers[i] - 1] == tile
        }
      }
    }
  }
}

// The artist is sent first to every piece that leaves a hole in the game, and to no other. Each of
// those has a picture for its badge to lie on.
pub proof fn badges_mark_the_holes(source: Project) {
  claim if source.layout() returns layout {
    if slots_to_draw(layout) returns slots {
      every slot, entry in slots {
        if sheet.piece_at(slot + 1) is some(shape) and layout.tiles.has(Tile.missing(shape)) {
          entry?.badge is not none and entry?.piece == shape
        } else {
          entry?.badge is none
        }
      }
    }
  }
}
