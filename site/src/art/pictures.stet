// Draws any piece as pixel art, by stacking its terrains from the lowest up.
import math { tau }
import ../rules/artwork { Art }
import ../rules/badge { missing_pink }
import ../rules/noise
import ../rules/piece { Piece }
import ../rules/sheet { tile_size }
import ../rules/terrain { Terrain }
import ../rules/tiling { Tile }
import ./outline { Outline }
import ./textures { Color, shades_of }

const foam = 0xeef9fb
const shallows = 0x5fb0dc
pub const rock_face: List<Color> = [0x8a7468, 0x786359, 0x64514d]
const rock_foot = 0x463a3e
const white = 0xffffff

const question_mark: List<Text> = [
  " #### ", "##  ##", "    ##", "   ## ", "  ##  ", "      ", "  ##  ", "  ##  ",
]

// Returns a tile's pixels, row by row, which are the artist's if its piece has art.
pub fn with_art(tile: Tile, art: Art) -> List<Color> {
  art.at(sheet.number_of(tile.piece()))?.colors() else of_tile(tile)
}

// Returns the page's own picture of a tile.
pub fn of_tile(tile: Tile) -> List<Color> {
  match tile {
    :drawn(shape) => of_piece(shape)
    :missing(shape) => each_pixel((x, y) => placeholder(shape.terrain, x, y))
  }
}

fn each_pixel(color_at: fn(Int, Int) -> Color) -> List<Color> {
  List.filled_by(tile_size * tile_size, i => color_at(i % tile_size, i / tile_size))
}

fn of_piece(shape: Piece) -> List<Color> {
  levels = shape.family().under + [shape.terrain]
  var pixels = each_pixel((x, y) => textures.color_at(levels[0], shape.look, x, y))
  for level in levels[1..] {
    layer = Outline(shape, level)
    pixels = each_pixel((x, y) => cover(pixels[y * tile_size + x], level, layer, x, y))
  }

  pixels
}

fn cover(under: Color, level: Terrain, layer: Outline, x: Int, y: Int) -> Color {
  match level {
    :water => panic("nothing lies under water")
    :sand => beach(under, layer, x, y)
    :grass => turf(under, layer, x, y)
    :cliff => crag(under, layer, x, y)
  }
}

fn beach(under: Color, layer: Outline, x: Int, y: Int) -> Color {
  depth = layer.depth_at(x, y) + 0.6 * ripple(x, y, waves: 1.0)
  if depth < 1.2 { return under }
  if depth < 3.6 { return shallows }
  if depth < 4.8 { return foam }
  if depth < 6.0 { return shades_of(:sand).deep }
  textures.color_at(:sand, 0, x, y)
}

fn turf(under: Color, layer: Outline, x: Int, y: Int) -> Color {
  depth = layer.depth_at(x, y) + 0.7 * ripple(x, y, waves: 3.0)
  if depth < 2.6 { return under }
  if depth < 3.6 { return shaded(under, 90) }
  if depth < 4.7 { return shades_of(:grass).deep }
  if depth < 5.7 { return shades_of(:grass).light }
  textures.color_at(:grass, 0, x, y)
}

// A cliff is seen a little from the south, so its top is its footprint moved up, and the rock face
// shows in what that leaves uncovered.
fn crag(under: Color, layer: Outline, x: Int, y: Int) -> Color {
  wobble = 0.5 * ripple(x, y, waves: 2.0)
  depth = layer.depth_at(x, y) + wobble
  if depth < 1.2 {
    return if layer.depth_at(x, y - 2) > 1.2 { shaded(under, 78) } else { under }
  }

  if depth < 2.3 { return rock_foot }

  top_depth = min(depth, layer.depth_at(x, y + 6) + wobble)
  if top_depth < 2.3 {
    return rock_face[noise.below(rock_face.size, x / 2, (y + x / 2) / 4, 3)]
  }

  if top_depth < 3.4 { return shades_of(:cliff).light }
  textures.color_at(:cliff, 0, x, y)
}

// Returns a number from -1 to 1. A whole number of waves fits a tile, so they carry on into the
// next.
fn ripple(x: Int, y: Int, waves: F64 = 1.0) -> F64 {
  (F64(x + y) * waves * tau / F64(tile_size)).sin()
}

fn shaded(color: Color, percent: Int) -> Color {
  [16, 8, 0].sum(shift => (((color >> shift) & 0xff) * percent / 100) << shift)
}

// A pink frame and a question mark, over enough of the terrain's color to tell what it is.
fn placeholder(ground: Terrain, x: Int, y: Int) -> Color {
  if min(x, y) == 0 or max(x, y) == tile_size - 1 { return missing_pink }
  if question_mark.get(y - 4)?.bytes.get(x - 5) == '#' { return white }
  if (x + y) % 4 == 0 { missing_pink } else { shaded(shades_of(ground).base, 60) }
}
