// Puts tiles on the browser's canvases.
import browser
import ../rules/artwork { Art, no_art }
import ../rules/sheet { tile_size }
import ../rules/tiling { Tile }
import ./pictures

// A map uses the same few tiles many times over, so each is drawn just once, until the art changes.
var images = Map<Tile, ImageData>()
var art_in_images = no_art

// Fills a canvas with tiles, row by row, and leaves it clear where there's none.
pub fn show(target: HTMLCanvasElement, tiles: [Tile?], columns: Int, art: Art) {
  if art != @art_in_images { @images.clear() }
  @art_in_images = art
  target.width = columns * tile_size
  target.height = tiles.size.ceil_div(columns) * tile_size
  pen = target.get_context("2d", will_read_frequently: true) else return
  for i, slot in tiles {
    tile = slot else continue
    pen.put_image_data(image_of(tile, art), i % columns * tile_size, i / columns * tile_size)
  }
}

fn image_of(tile: Tile, art: Art) -> ImageData {
  if @images.get(tile) is some(image) { return image }

  var bytes = List<u8>()
  for color in pictures.with_art(tile, art) { bytes.put_be32(u32((color << 8) | 0xff)) }
  image = ImageData(Uint8ClampedArray(bytes), tile_size)
  @images[tile] = image
  image
}
