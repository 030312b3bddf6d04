// What an artist's sheet brings. `rgba` has four bytes for each of its pixels, row by row.
import ./artwork { Art, Picture, tile_pixels }
import ./badge { Badge, has_whole_badge, matches_with_any_badge }
import ./matching { pictures_match }
import ./piece { Piece }
import ./refusal { Refusal }
import ./sheet { tile_size }

part loading_specs

// This is for one row of slots.
const bytes_in_a_row = 4 * tile_pixels * sheet.columns

// The least and the greatest alpha.
const transparent: u8 = 0
const fully_opaque: u8 = 255

pub table Reason | label: Str {
  not_opaque     | "not opaque"
  no_piece       | "no piece belongs there"
  has_badge      | "its badge hasn't been painted over"
}

pub data Skip { key number: Int, reason: Reason }
pub data Batch { art: Art, skipped: List<Skip> }

// What one slot does for its piece.
type Verdict = stays | skipped(Reason) | art(Frozen<Picture>)

// `own_colors` gives the page's own picture of a piece, which a sheet that's painted over still has
// wherever the artist hasn't got to.
pub fn batch_in(rgba: [u8], rows: Size, own_colors: fn(Piece) -> List<Int>) -> Batch {
  require rgba.size == bytes_in_a_row * rows
  claim fails == is_flattened(rgba, rows)

  claim if succeeds {
    every number: Int {
      result.art.has(number) == (number <= 16 * rows and brings_art(rgba, number, own_colors))
    }
  }

  // That art is the slot's own pixels.
  claim if succeeds {
    every number, picture in result.art.pictures.value { has_bytes(rgba, number, picture.rgb) }
  }

  claim if succeeds {
    every skip: Skip {
      result.skipped.has(skip)
        == (1 <= skip.number <= 16 * rows and is_skipped(rgba, skip, own_colors))
    }
  }

  if rows >= 4 and is_all_opaque(rgba) { fail Refusal.flattened }

  var pictures = Map<Int, Frozen<Picture>>(), skipped = List<Skip>()
  for number in 1..=sheet.columns * rows {
    invariant every done: Int {
      pictures.has(done) == (done < number and brings_art(rgba, done, own_colors))
    }

    invariant every done, picture in pictures { has_bytes(rgba, done, picture.rgb) }
    invariant every skip: Skip {
      skipped.has(skip) == (1 <= skip.number < number and is_skipped(rgba, skip, own_colors))
    }

    match judge_slot(rgba, number, own_colors) {
      :stays => {}
      :skipped(reason) => skipped.push(Skip { number, reason })
      :art(picture) => pictures[number] = picture
    }
  }

  Batch { art: Art { pictures: Frozen.of(pictures) }, skipped }
}

// These are the four rules of README.md's table. Only an opaque slot with a piece can match the
// page's picture, so that half of the first rule waits until the second has been tried.
fn judge_slot(rgba: [u8], number: Int, own_colors: fn(Piece) -> List<Int>) -> Verdict {
  require has_slot(rgba, number)
  claim (result is :art(_)) == brings_art(rgba, number, own_colors)
  claim if result is :art(picture) { has_bytes(rgba, number, picture.rgb) }
  claim every reason: Reason {
    (result == :skipped(reason)) == is_skipped(rgba, Skip { number, reason }, own_colors)
  }

  if is_every_alpha(rgba, number, transparent) { return :stays }
  shape = sheet.piece_at(number) else return :skipped(:no_piece)
  if not is_every_alpha(rgba, number, fully_opaque) { return :skipped(:not_opaque) }

  picture = picture_in(rgba, number)
  (colors, own) = (picture.colors(), own_colors(shape))
  proof compares_alike(rgba, number, colors, own)
  prove matches_own_picture(colors, own) == shows_own_picture(rgba, number, own)
  if matches_own_picture(colors, own) { return :stays }
  if has_whole_badge(colors) { return :skipped(:has_badge) }
  :art(Frozen.of(picture))
}

fn matches_own_picture(colors: [Int], own: [Int]) -> Bool {
  pictures_match(colors, own) or matches_with_any_badge(colors, own)
}

// Whether the sheet goes down as far as this slot.
fn has_slot(rgba: [u8], number: Int) -> Bool {
  1 <= number and bytes_in_a_row * ((number - 1) / sheet.columns + 1) <= rgba.size
}

fn is_all_opaque(rgba: [u8]) -> Bool {
  claim result == every pixel in 0..rgba.size / 4 { rgba[4 * pixel + 3] == 255 }

  for pixel in 0..rgba.size / 4 {
    if rgba[4 * pixel + 3] != fully_opaque { return false }
  }

  true
}

fn is_every_alpha(rgba: [u8], number: Int, alpha: u8) -> Bool {
  require has_slot(rgba, number)
  claim result == has_alpha(rgba, number, alpha)

  for pixel in 0..tile_pixels {
    if rgba[start_of(number, pixel) + 3] != alpha { return false }
  }

  true
}

fn picture_in(rgba: [u8], number: Int) -> Picture {
  require has_slot(rgba, number)
  claim has_bytes(rgba, number, result.rgb)
  claim has_colors(rgba, number, result.colors())

  Picture(List.filled_by(3 * tile_pixels, i => rgba[start_of(number, i / 3) + i % 3]))
}

// Returns where in `rgba` one of a slot's pixels starts.
fn start_of(number: Int, pixel: Int) -> Int {
  x = (number - 1) % sheet.columns * tile_size + pixel % tile_size
  y = (number - 1) / sheet.columns * tile_size + pixel / tile_size
  4 * (y * sheet.columns * tile_size + x)
}

// How many pieces this gives their first art.
pub fn Batch.first_count(self, before: Art) -> Int {
  @art.pictures.count((number, _) => not before.has(number))
}

// How many it gives art that differs from what they had.
pub fn Batch.different_count(self, before: Art) -> Int {
  @art.pictures.count((number, picture) => before.at(number) is some(older) and older != picture)
}
