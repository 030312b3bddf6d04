// The mark on a missing piece's picture, on the sheet that the artist paints over.
import ./artwork { tile_pixels }
import ./matching { colors_match, pictures_match }
import ./sheet { tile_size }

// The color that marks a missing piece, here and on the map.
pub const missing_pink = 0xff2d95

pub type Digit = Int where 1 <= it <= 9
pub type Badge = plain | numbered(Digit)

const all: List<Badge> = List.filled_by(9, i => Badge.numbered(i + 1)) + [Badge.plain]

// This many pixels of the picture stay in view on every side.
const border = 4
const side = tile_size - 2 * border
const white = 0xffffff

// The nine numbered badges, side by side. Load art knows a badge by its pixels, so a change here
// would turn the badges on older sheets into art.
const faces: List<Text> = [
  "                                                                        ",
  "    #      ##     ###     #  #    ####     ##     ####     ##      ##   ",
  "   ##     #  #       #    #  #    #       #          #    #  #    #  #  ",
  "    #        #     ##     #  #    ###     ###       #      ##     #  #  ",
  "    #       #        #    ####       #    #  #     #      #  #     ###  ",
  "    #      #         #       #       #    #  #     #      #  #       #  ",
  "   ###    ####    ###        #    ###      ##      #       ##      ##   ",
  "                                                                        ",
]

// Returns a picture's pixels, row by row, with this badge on them.
pub fn Badge.over(self, colors: [Int]) -> List<Int> {
  claim result.size == colors.size

  // The middle 8 by 8 pixels are pink, or white for a digit, and the rest are as they were.
  claim every pixel, color in result {
    if 4 <= pixel % 16 < 12 and 4 <= pixel / 16 < 12 {
      color == 0xff2d95 or (color == 0xffffff and self != :plain)
    } else {
      color == colors[pixel]
    }
  }

  List.filled_by(colors.size, pixel => @color_at(pixel) else colors[pixel])
}

// Whether `colors` matches the picture `under` with a badge on it.
pub fn matches_with_any_badge(colors: [Int], under: [Int]) -> Bool {
  require colors.size == tile_pixels and under.size == tile_pixels
  claim result == any badge: Badge { pictures_match(colors, badge.over(under)) }

  // Every badge is pink at its top left corner.
  corner = border * tile_size + border
  prove every badge: Badge { badge.over(under)[corner] == missing_pink }

  // Hardly any art is pink there, so looking first spares drawing ten badges for each slot.
  colors_match(colors[corner], missing_pink)
    and all.any(badge => pictures_match(colors, badge.over(under)))
}

// Whether the middle of `colors` matches one of the badges, whatever is round it.
pub fn has_whole_badge(colors: [Int]) -> Bool {
  claim result == any badge: Badge { badge.is_whole_in(colors) }

  all.any(badge => badge.is_whole_in(colors))
}

pub fn Badge.is_whole_in(self, colors: [Int]) -> Bool {
  claim result == every pixel, found in colors {
    if @color_at(pixel) is some(color) { colors_match(found, color) }
  }

  for pixel, found in colors {
    if @color_at(pixel) is some(color) and not colors_match(found, color) { return false }
  }

  true
}

// This is none for a pixel of the tile that the badge doesn't cover.
pub fn Badge.color_at(self, pixel: Int) -> Int? {
  claim (result is not none) == (4 <= pixel % 16 < 12 and 4 <= pixel / 16 < 12)

  (x, y) = (pixel % tile_size - border, pixel / tile_size - border)
  if not (0 <= x < side and 0 <= y < side) { return none }
  is_ink = self is :numbered(digit) and faces[y][(digit - 1) * side + x] == '#'
  if is_ink { white } else { missing_pink }
}
