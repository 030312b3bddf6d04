// Every piece has a fixed slot on the tile sheet, whether or not it has been drawn yet. So a tile's
// number never changes as the tileset grows, and a map that was exported earlier stays right.
import ./piece { Family, Piece, center_looks }
import ./terrain { Terrain }

pub const columns = 16

// `slots` goes row by row. Each family begins a row, which leaves some slots empty.
type Sheet { slots: List<Piece?> = [], numbers: Map<Piece, Int> = Map() }

const whole = Sheet.laid_out()

pub fn slot_count() -> Int { whole.slots.size }

// Tiles are numbered from 1, as they are in Tiled, which leaves 0 for a cell that has none.
pub fn number_of(wanted: Piece) -> Int {
  whole.numbers.get(wanted) else panic("every piece that fits a cell is on the sheet")
}

pub fn piece_at(number: Int) -> Piece? {
  if 1 <= number <= whole.slots.size { whole.slots[number - 1] } else { none }
}

pub fn pieces() -> List<Piece> { whole.numbers.keys() }

fn Sheet.laid_out() -> Sheet {
  var sheet = Sheet {}
  sheet.add_rows(
    Terrain.all.flat_map(it => List.filled_by(center_looks, look => Piece.center(it, look)))
  )

  var families = Map<Family, List<Piece>>()
  for shape in Terrain.all.flat_map(transitions_of).sorted_by(it => it.family().under.size) {
    families.get_or_insert(shape.family(), []).push(shape)
  }

  for _, members in families {
    sheet.add_rows(
      members.sorted_by(
        it => (it.inner_corners().size, it.edges().size, it.around.map(side => Int(side)))
      )
    )
  }

  sheet
}

fn Sheet.add_rows(edit self, members: [Piece]) {
  for member in members {
    @slots.push(member)
    @numbers[member] = @slots.size
  }

  while @slots.size % columns != 0 { @slots.push(none) }
}

// Finds a terrain's edges and corners by trying every ring of neighbors that are no higher than it.
fn transitions_of(top: Terrain) -> List<Piece> {
  levels = Int(top) + 1
  var found = Set<Piece>()
  for ring in 0..levels.pow(8) {
    var neighbors = [top; 8], rest = ring
    for edit neighbor in neighbors {
      neighbor = Terrain.all[rest % levels]
      rest /= levels
    }

    found.add(Piece.fitting(top, neighbors))
  }

  found.keys().filter(it => not it.is_center())
}
