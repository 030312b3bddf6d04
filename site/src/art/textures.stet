// The colors of each terrain, and the small details that tell its center pieces apart.
import ../rules/noise
import ../rules/terrain { Terrain }

// Written as 0xRRGGBB.
pub type Color = Int

pub data Shades { base: Color, light: Color, dark: Color, deep: Color, accent: Color }

pub table shades_of(ground: Terrain) -> Shades {
  :water => Shades { base: 0x3a86c8, light: 0x74b9e8, dark: 0x357dbf, deep: 0x2c6cab, accent: 0xe8f7fc }
  :sand  => Shades { base: 0xecd59b, light: 0xf7e8bd, dark: 0xdfc385, deep: 0xcdab6e, accent: 0xe8825e }
  :grass => Shades { base: 0x6db553, light: 0x8fce63, dark: 0x5da54b, deep: 0x3d8040, accent: 0xfff6dc }
  :cliff => Shades { base: 0xab9c8a, light: 0xcbbfab, dark: 0x9b8b7b, deep: 0x6e5e58, accent: 0x7fa65a }
}

// A small drawing, with its top left corner at (x, y). Its letters are read by `shade_for`.
data Detail { x: Int = 0, y: Int = 0, rows: List<Text> = [] }

// Each terrain has one detail for each look. They keep clear of the tile's border, so that any two
// looks can lie side by side.
const details: List<List<Detail>> = [
  [
    Detail {},
    Detail { x: 8, y: 11, rows: ["ddd  ", "  ddd"] },
    Detail { x: 3, y: 4, rows: [" ll    ", "l  ll l", "     l "] },
    Detail { x: 5, y: 7, rows: ["  aaa   ", "ll   lll", "  ###   "] },
  ],
  [
    Detail {},
    Detail { x: 3, y: 10, rows: [" lll  ", "d   dd"] },
    Detail { x: 8, y: 3, rows: ["l    ", "#    ", "   ll", "   ##"] },
    Detail { x: 6, y: 6, rows: ["  a  ", "aaaaa", " aaa ", " a#a ", " # # "] },
  ],
  [
    Detail {},
    Detail { x: 9, y: 9, rows: ["d  d", " dd "] },
    Detail { x: 3, y: 3, rows: ["  l  ", "l l l", "d d d", " ### "] },
    Detail {
      x: 4,
      y: 5,
      rows: [" a      ", "ala     ", " a    a ", " #   ala", "      a ", "      # "],
    },
  ],
  [
    Detail {},
    Detail { x: 3, y: 9, rows: ["dd   ", "  dd ", "  d d"] },
    Detail { x: 9, y: 3, rows: [" aa ", "aaaa", " da "] },
    Detail { x: 5, y: 5, rows: [" llll ", "lllld#", "lldd##", " #### "] },
  ],
]

// Returns the color of open ground at one pixel of a tile.
pub fn color_at(ground: Terrain, look: Int, x: Int, y: Int) -> Color {
  shades = shades_of(ground)
  detail = details[Int(ground)][look]
  letter = detail.rows.get(y - detail.y)?.bytes.get(x - detail.x) else ' '
  is_speck = noise.below(18, x, y, u32.wrap(look)) == 0
  shade_for(letter, shades) else if is_speck { shades.dark } else { shades.base }
}

fn shade_for(letter: u8, shades: Shades) -> Color? {
  match letter {
    'l' => shades.light
    'd' => shades.dark
    '#' => shades.deep
    'a' => shades.accent
    else => none
  }
}
