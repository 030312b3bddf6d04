// What an artist's sheet brings. `rgba` has four bytes for each of its pixels, row by row.
import ./artwork { Art, Picture, tile_pixels }
import ./piece { Piece }
import ./sheet { tile_size }

const full_alpha = 255

pub table Reason | label: Str {
  not_opaque     | "not opaque"
  no_piece       | "no piece belongs there"
}

pub data Skip { key number: Int, reason: Reason }
pub data Batch { art: Art, skipped: List<Skip> }

// `own_colors` gives the page's own picture of a piece, which a sheet that's painted over still has
// wherever the artist hasn't got to.
pub fn batch_in(rgba: [u8], rows: Int, own_colors: fn(Piece) -> List<Int>) -> Batch {
  require rgba.size == 4 * tile_pixels * sheet.columns * rows

  var pictures = Map<Int, Frozen<Picture>>(), skipped = List<Skip>()
  for number in 1..=sheet.columns * rows {
    alphas = List.filled_by(tile_pixels, pixel => rgba[start_of(number, pixel) + 3])
    if alphas.all(alpha => alpha == 0) { continue }

    shape = sheet.piece_at(number) else {
      skipped.push(Skip { number, reason: :no_piece })
      continue
    }

    if alphas.any(alpha => alpha != full_alpha) {
      skipped.push(Skip { number, reason: :not_opaque })
      continue
    }

    picture = Picture(List.filled_by(3 * tile_pixels, i => rgba[start_of(number, i / 3) + i % 3]))
    if picture.colors() != own_colors(shape) { pictures[number] = Frozen.of(picture) }
  }

  Batch { art: Art { pictures: Frozen.of(pictures) }, skipped }
}

// Returns where in `rgba` one of a slot's pixels starts.
fn start_of(number: Int, pixel: Int) -> Int {
  x = (number - 1) % sheet.columns * tile_size + pixel % tile_size
  y = (number - 1) / sheet.columns * tile_size + pixel / tile_size
  4 * (y * sheet.columns * tile_size + x)
}

// How many pieces this gives their first art.
pub fn Batch.first_count(self, before: Art) -> Int {
  @art.pictures.count((number, _) => not before.has(number))
}

// How many it gives art that differs from what they had.
pub fn Batch.different_count(self, before: Art) -> Int {
  @art.pictures.count((number, picture) => before.at(number) is some(older) and older != picture)
}
