// Every piece has a fixed slot on the tile sheet, whether or not it has been drawn yet. So a tile's
// number never changes as the tileset grows, and a map that was exported earlier stays right.
import ./grid { Direction }
import ./piece { Family, Piece, center_looks }
import ./terrain { Terrain }

pub const columns = 16

// A tile is this many pixels each way.
pub const tile_size = 16

pub const pixel_width = columns * tile_size
pub const row_count = slot_count() / columns

// `slots` goes row by row. Each family begins a row, which leaves some slots empty.
type Sheet { slots: List<Piece?> = [], numbers: Map<Piece, Int> = Map() }
  claim every shape, number in @numbers {
    1 <= number <= @slots.size and @slots[number - 1] == shape
  }
  claim every i, slot in @slots {
    if slot is some(shape) { @numbers.get(shape) == i + 1 }
  }

const whole = Sheet.laid_out()

pub fn slot_count() -> Int { whole.slots.size }

// Tiles are numbered from 1, as they are in Tiled, which leaves 0 for a cell that has none.
pub fn number_of(wanted: Piece) -> Int {
  // A number leads back to its piece, so no two pieces share one.
  claim piece_at(result) == wanted

  // No other number leads to it, so a piece can't have two pictures.
  claim every number: Int {
    if piece_at(number) == wanted { number == result }
  }

  whole.numbers.get(wanted) else panic("every piece that fits a cell is on the sheet")
}

pub fn piece_at(number: Int) -> Piece? {
  if 1 <= number <= whole.slots.size { whole.slots[number - 1] } else { none }
}

pub fn pieces() -> List<Piece> { whole.numbers.keys() }

pub fn centers() -> List<Piece> { pieces().filter(it => it.is_center()) }

// The families of edges and corners, in the order that they lie on the sheet.
pub fn families() -> List<Family> {
  Set.of(pieces().filter(it => not it.is_center()).map(it => it.family())).keys()
}

pub fn members_of(family: Family) -> List<Piece> { pieces().filter(it => it.family() == family) }

fn Sheet.laid_out() -> Sheet {
  var sheet = Sheet {}
  sheet.add_rows(
    Terrain.all.flat_map(it => List.filled_by(center_looks, look => Piece.center(it, look)))
  )

  var grouped = Map<Family, List<Piece>>()
  for shape in Terrain.all.flat_map(transitions_of).sorted_by(it => it.family().under.size) {
    grouped.get_or_insert(shape.family(), []).push(shape)
  }

  for _, members in grouped {
    sheet.add_rows(
      members.sorted_by(
        it => (it.inner_corners().size, it.edges().size, it.around.map(side => Int(side)))
      )
    )
  }

  sheet
}

fn Sheet.add_rows(edit self, members: [Piece]) {
  for member in members {
    if @numbers.has(member) { panic("a piece has just one slot") }
    @slots.push(member)
    @numbers[member] = @slots.size
  }

  while @slots.size % columns != 0 { @slots.push(none) }
}

// Finds a terrain's edges and corners by starting from its center piece, and lowering each neighbor
// in turn in every piece that's been found so far.
fn transitions_of(top: Terrain) -> List<Piece> {
  var found = Set.of([Piece.center(top)])
  for toward in Direction.all {
    for known in found.keys() {
      for lower in Terrain.all[..Int(top)] {
        var neighbors = copy known.around
        neighbors[Int(toward)] = lower
        found.add(Piece.fitting(top, neighbors))
      }
    }
  }

  found.keys().filter(it => not it.is_center())
}
