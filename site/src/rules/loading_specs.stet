// README.md's table of slots, in the words that the claims use. These read the sheet's bytes for
// themselves, and don't share the code's way of finding or comparing them.
part of loading

// The red (0), green (1), blue (2) or alpha (3) of a pixel of a slot. It doesn't use `start_of`, so
// that a slip there can't hide in the claims too.
spec fn sample(rgba: [u8], number: Int, pixel: Int, channel: Int) -> u8 {
  (row, column) = ((number - 1) / 16, (number - 1) % 16)
  rgba[16_384 * row + 1024 * (pixel / 16) + 64 * column + 4 * (pixel % 16) + channel]
}

spec fn has_alpha(rgba: [u8], number: Int, alpha: Int) -> Bool {
  every pixel in 0..256 { sample(rgba, number, pixel, 3) == alpha }
}

spec fn has_bytes(rgba: [u8], number: Int, rgb: [u8]) -> Bool {
  every i in 0..768 { rgb[i] == sample(rgba, number, i / 3, i % 3) }
}

spec fn has_colors(rgba: [u8], number: Int, colors: [Int]) -> Bool {
  colors.size == 256 and every pixel in 0..256 {
    colors[pixel]
      == 65_536 * Int(sample(rgba, number, pixel, 0))
        + 256 * Int(sample(rgba, number, pixel, 1))
        + Int(sample(rgba, number, pixel, 2))
  }
}

// Whether an opaque slot's pixel has a red, a green and a blue that are each within 3 of a color's.
spec fn matches(rgba: [u8], number: Int, pixel: Int, color: Int) -> Bool {
  -3 <= Int(sample(rgba, number, pixel, 0)) - color / 65_536 <= 3
    and -3 <= Int(sample(rgba, number, pixel, 1)) - color / 256 % 256 <= 3
    and -3 <= Int(sample(rgba, number, pixel, 2)) - color % 256 <= 3
}

spec fn shows(rgba: [u8], number: Int, colors: [Int]) -> Bool {
  every pixel in 0..256 { matches(rgba, number, pixel, colors[pixel]) }
}

// Slots 63 and 64 have no piece, so a sheet that reaches them should be transparent somewhere.
spec fn is_flattened(rgba: [u8], rows: Int) -> Bool {
  rows >= 4 and every pixel in 0..rgba.size / 4 { rgba[4 * pixel + 3] == 255 }
}

// Whether a slot was left alone. The list may have changed since the sheet was exported, so any
// badge counts, on any piece.
spec fn shows_own_picture(rgba: [u8], number: Int, own: [Int]) -> Bool {
  own.size == 256
    and (shows(rgba, number, own) or any badge: Badge { shows(rgba, number, badge.over(own)) })
}

// Whether the middle of a slot matches a badge, whatever is round it.
spec fn shows_whole_badge(rgba: [u8], number: Int) -> Bool {
  any badge: Badge {
    every pixel in 0..256 {
      if badge.color_at(pixel) is some(color) { matches(rgba, number, pixel, color) }
    }
  }
}

// Whether a slot has a piece, is opaque, and doesn't match the page's own picture, bare or with a
// badge.
spec fn shows_new_picture(rgba: [u8], number: Int, own_colors: fn(Piece) -> List<Int>) -> Bool {
  sheet.piece_at(number) is some(shape)
    and has_alpha(rgba, number, 255)
    and not shows_own_picture(rgba, number, own_colors(shape))
}

// A slot that isn't wholly transparent is skipped if it has no piece, or else if it isn't opaque,
// or else if it has a new picture with a whole badge.
spec fn is_skipped(rgba: [u8], skip: Skip, own_colors: fn(Piece) -> List<Int>) -> Bool {
  not has_alpha(rgba, skip.number, 0) and match skip.reason {
    :no_piece => sheet.piece_at(skip.number) is none
    :not_opaque => sheet.piece_at(skip.number) is not none and not has_alpha(rgba, skip.number, 255)
    :has_badge =>
      shows_new_picture(rgba, skip.number, own_colors) and shows_whole_badge(rgba, skip.number)
  }
}

spec fn brings_art(rgba: [u8], number: Int, own_colors: fn(Piece) -> List<Int>) -> Bool {
  shows_new_picture(rgba, number, own_colors) and not shows_whole_badge(rgba, number)
}

// Comparing a slot's colors gives the same answers as comparing its bytes.
proof fn compares_alike(rgba: [u8], number: Int, colors: [Int], own: [Int]) {
  require has_slot(rgba, number)
  require has_colors(rgba, number, colors)
  claim has_whole_badge(colors) == shows_whole_badge(rgba, number)
  claim pictures_match(colors, own) == (own.size == 256 and shows(rgba, number, own))
  claim if own.size == 256 {
    every badge: Badge {
      pictures_match(colors, badge.over(own)) == shows(rgba, number, badge.over(own))
    }
  }
}
