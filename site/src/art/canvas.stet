// Puts tiles on the browser's canvases.
import browser
import ../rules/artwork { Art, no_art }
import ../rules/badge { Badge }
import ../rules/sheet { tile_size }
import ../rules/tiling { Tile }
import ./pictures
import ./textures { Color }

// A map uses the same few tiles many times over, so each is drawn just once, until the art changes.
var images = Map<Tile, ImageData>()
var art_in_images = no_art

// Fills a canvas with tiles, row by row, and leaves it clear where there's none. Any
// `badges` are in the same order.
pub fn show(
  target: HTMLCanvasElement,
  tiles: [Tile?],
  columns: Int,
  art: Art,
  badges: [Badge?] = [],
) {
  if art != @art_in_images { @images.clear() }
  @art_in_images = art
  target.width = columns * tile_size
  target.height = tiles.size.ceil_div(columns) * tile_size
  pen = target.get_context("2d", will_read_frequently: true) else return
  for i, slot in tiles {
    tile = slot else continue

    // A badged picture stays out of `images`, which the map and the panels are drawn from.
    image = if badges.get(i) is some(some(badge)) {
      image_from(badge.over(pictures.with_art(tile, art)))
    } else {
      image_of(tile, art)
    }

    pen.put_image_data(image, i % columns * tile_size, i / columns * tile_size)
  }
}

fn image_of(tile: Tile, art: Art) -> ImageData {
  if @images.get(tile) is some(image) { return image }

  image = image_from(pictures.with_art(tile, art))
  @images[tile] = image
  image
}

fn image_from(colors: [Color]) -> ImageData {
  var bytes = List<u8>()
  for color in colors { bytes.put_be32(u32((color << 8) | 0xff)) }
  ImageData(Uint8ClampedArray(bytes), tile_size)
}
