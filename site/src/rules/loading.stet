// What an artist's sheet brings. `rgba` has four bytes for each of its pixels, row by row.
import ./artwork { Art, Picture, tile_pixels }
import ./badge { Badge, has_badge, is_badged }
import ./matching { colors_match, pictures_match }
import ./piece { Piece }
import ./sheet { tile_size }
import ./sheet_file { Refusal }

pub table Reason | label: Str {
  not_opaque     | "not opaque"
  no_piece       | "no piece belongs there"
  has_badge      | "its badge hasn't been painted over"
}

pub data Skip { key number: Int, reason: Reason }
pub data Batch { art: Art, skipped: List<Skip> }

// The red (0), green (1), blue (2) or alpha (3) of a pixel of a slot. It doesn't use `start_of`, so
// that a slip there can't hide in the claims too.
spec fn sample(rgba: [u8], number: Int, pixel: Int, channel: Int) -> u8 {
  (row, column) = ((number - 1) / 16, (number - 1) % 16)
  rgba[16_384 * row + 1024 * (pixel / 16) + 64 * column + 4 * (pixel % 16) + channel]
}

spec fn has_alpha(rgba: [u8], number: Int, alpha: Int) -> Bool {
  every pixel in 0..256 { sample(rgba, number, pixel, 3) == alpha }
}

spec fn has_bytes(rgba: [u8], number: Int, rgb: [u8]) -> Bool {
  every i in 0..768 { rgb[i] == sample(rgba, number, i / 3, i % 3) }
}

spec fn has_colors(rgba: [u8], number: Int, colors: [Int]) -> Bool {
  colors.size == 256 and every pixel in 0..256 {
    colors[pixel]
      == 65_536 * Int(sample(rgba, number, pixel, 0))
        + 256 * Int(sample(rgba, number, pixel, 1))
        + Int(sample(rgba, number, pixel, 2))
  }
}

// Whether an opaque slot's pixel has a red, a green and a blue that are each within 3 of a color's.
spec fn matches(rgba: [u8], number: Int, pixel: Int, color: Int) -> Bool {
  -3 <= Int(sample(rgba, number, pixel, 0)) - color / 65_536 <= 3
    and -3 <= Int(sample(rgba, number, pixel, 1)) - color / 256 % 256 <= 3
    and -3 <= Int(sample(rgba, number, pixel, 2)) - color % 256 <= 3
}

spec fn shows(rgba: [u8], number: Int, colors: [Int]) -> Bool {
  every pixel in 0..256 { matches(rgba, number, pixel, colors[pixel]) }
}

// Slots 63 and 64 have no piece, so a sheet that reaches them should be transparent somewhere.
spec fn is_flattened(rgba: [u8], rows: Int) -> Bool {
  rows >= 4 and every pixel in 0..rgba.size / 4 { rgba[4 * pixel + 3] == 255 }
}

// The list may have changed since the sheet was exported, so any badge counts, on any piece.
spec fn is_unpainted(rgba: [u8], number: Int, own: [Int]) -> Bool {
  own.size == 256
    and (shows(rgba, number, own) or any badge: Badge { shows(rgba, number, badge.over(own)) })
}

spec fn shows_badge(rgba: [u8], number: Int) -> Bool {
  any badge: Badge {
    every pixel in 0..256 {
      if badge.color_at(pixel) is some(color) { matches(rgba, number, pixel, color) }
    }
  }
}

// Whether a slot has a piece, is opaque, and doesn't match the page's own picture, bare or with a
// badge.
spec fn is_painted(rgba: [u8], number: Int, own_colors: fn(Piece) -> List<Int>) -> Bool {
  sheet.piece_at(number) is some(shape)
    and has_alpha(rgba, number, 255)
    and not is_unpainted(rgba, number, own_colors(shape))
}

// A slot that isn't wholly transparent is skipped if it has no piece, or else if it isn't opaque,
// or else if it's painted and still has a badge.
spec fn is_skipped(rgba: [u8], skip: Skip, own_colors: fn(Piece) -> List<Int>) -> Bool {
  not has_alpha(rgba, skip.number, 0) and match skip.reason {
    :no_piece => sheet.piece_at(skip.number) is none
    :not_opaque => sheet.piece_at(skip.number) is not none and not has_alpha(rgba, skip.number, 255)
    :has_badge => is_painted(rgba, skip.number, own_colors) and shows_badge(rgba, skip.number)
  }
}

// `own_colors` gives the page's own picture of a piece, which a sheet that's painted over still has
// wherever the artist hasn't got to.
pub fn batch_in(rgba: [u8], rows: Size, own_colors: fn(Piece) -> List<Int>) -> Batch {
  require rgba.size == 4 * tile_pixels * sheet.columns * rows
  claim fails == is_flattened(rgba, rows)

  // A slot brings art just if it's painted and has no whole badge left.
  claim if succeeds {
    every number: Int {
      result.art.has(number)
        == (number <= 16 * rows
          and is_painted(rgba, number, own_colors)
          and not shows_badge(rgba, number))
    }
  }

  // That art is the slot's own pixels.
  claim if succeeds {
    every number, picture in result.art.pictures.value { has_bytes(rgba, number, picture.rgb) }
  }

  claim if succeeds {
    every skip: Skip {
      result.skipped.has(skip)
        == (1 <= skip.number <= 16 * rows and is_skipped(rgba, skip, own_colors))
    }
  }

  if rows >= 4 and is_opaque(rgba) { fail Refusal.flattened }

  var pictures = Map<Int, Frozen<Picture>>(), skipped = List<Skip>()
  for number in 1..=sheet.columns * rows {
    invariant every done: Int {
      pictures.has(done)
        == (done < number and is_painted(rgba, done, own_colors) and not shows_badge(rgba, done))
    }

    invariant every done, picture in pictures { has_bytes(rgba, done, picture.rgb) }
    invariant every skip: Skip {
      skipped.has(skip) == (1 <= skip.number < number and is_skipped(rgba, skip, own_colors))
    }

    if is_all(rgba, number, 0) { continue }

    shape = sheet.piece_at(number) else {
      skipped.push(Skip { number, reason: :no_piece })
      continue
    }

    if not is_all(rgba, number, 255) {
      skipped.push(Skip { number, reason: :not_opaque })
      continue
    }

    picture = picture_in(rgba, number)
    (colors, own) = (picture.colors(), own_colors(shape))
    proof compares_alike(rgba, number, colors, own)
    is_left_alone = pictures_match(colors, own) or is_badged(colors, own)
    prove is_left_alone == is_unpainted(rgba, number, own)
    if is_left_alone { continue }

    if has_badge(colors) {
      skipped.push(Skip { number, reason: :has_badge })
    } else {
      pictures[number] = Frozen.of(picture)
    }
  }

  Batch { art: Art { pictures: Frozen.of(pictures) }, skipped }
}

// Comparing a slot's colors gives the same answers as comparing its bytes.
proof fn compares_alike(rgba: [u8], number: Int, colors: [Int], own: [Int]) {
  require 1 <= number and 16_384 * ((number - 1) / 16 + 1) <= rgba.size
  require has_colors(rgba, number, colors)
  claim has_badge(colors) == shows_badge(rgba, number)
  claim pictures_match(colors, own) == (own.size == 256 and shows(rgba, number, own))
  claim if own.size == 256 {
    every badge: Badge {
      pictures_match(colors, badge.over(own)) == shows(rgba, number, badge.over(own))
    }
  }
}

fn is_opaque(rgba: [u8]) -> Bool {
  claim result == every pixel in 0..rgba.size / 4 { rgba[4 * pixel + 3] == 255 }

  for pixel in 0..rgba.size / 4 {
    if rgba[4 * pixel + 3] != 255 { return false }
  }

  true
}

fn is_all(rgba: [u8], number: Int, alpha: u8) -> Bool {
  require 1 <= number and 16_384 * ((number - 1) / 16 + 1) <= rgba.size
  claim result == has_alpha(rgba, number, alpha)

  for pixel in 0..tile_pixels {
    if rgba[start_of(number, pixel) + 3] != alpha { return false }
  }

  true
}

fn picture_in(rgba: [u8], number: Int) -> Picture {
  require 1 <= number and 16_384 * ((number - 1) / 16 + 1) <= rgba.size
  claim has_bytes(rgba, number, result.rgb)
  claim has_colors(rgba, number, result.colors())

  Picture(List.filled_by(3 * tile_pixels, i => rgba[start_of(number, i / 3) + i % 3]))
}

// Returns where in `rgba` one of a slot's pixels starts.
fn start_of(number: Int, pixel: Int) -> Int {
  x = (number - 1) % sheet.columns * tile_size + pixel % tile_size
  y = (number - 1) / sheet.columns * tile_size + pixel / tile_size
  4 * (y * sheet.columns * tile_size + x)
}

// How many pieces this gives their first art.
pub fn Batch.first_count(self, before: Art) -> Int {
  @art.pictures.count((number, _) => not before.has(number))
}

// How many it gives art that differs from what they had.
pub fn Batch.different_count(self, before: Art) -> Int {
  @art.pictures.count((number, picture) => before.at(number) is some(older) and older != picture)
}
