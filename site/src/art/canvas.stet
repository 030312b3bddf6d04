// Puts tiles on the browser's canvases.
import browser
import ../rules/artwork { Art, no_art }
import ../rules/exports { ToDraw }
import ../rules/sheet { tile_size }
import ../rules/tiling { Tile }
import ./pictures
import ./textures { Color }

// A map uses the same few tiles many times over, so each is drawn just once, until the art changes.
var images = Map<Tile, ImageData>()
var art_in_images = no_art

pub fn show(target: HTMLCanvasElement, tiles: [Tile?], columns: Int, art: Art) {
  drop_stale_images(art)
  fill(target, tiles, columns, tile => image_of(tile, art))
}

// Returns a new canvas with these tiles on it.
pub fn of_tiles(tiles: [Tile?], columns: Int, art: Art) -> HTMLCanvasElement {
  target = document.create_element("canvas")
  show(target, tiles, columns, art)
  target
}

// Returns a new canvas with the sheet that the artist paints over.
pub fn of_slots_to_draw(slots: [ToDraw?], art: Art) -> HTMLCanvasElement {
  drop_stale_images(art)
  target = document.create_element("canvas")
  fill(target, slots, sheet.columns, slot => {
    tile = Tile.drawn(slot.piece)
    badge = slot.badge else return image_of(tile, art)

    // A badged picture stays out of `images`, which the map and the panels are drawn from.
    image_from(badge.over(pictures.with_art(tile, art)))
  })

  target
}

// Fills a canvas with an image for each slot, row by row, and leaves it clear where there's none.
fn fill<T>(target: HTMLCanvasElement, slots: [T?], columns: Int, image_for: fn(T) -> ImageData) {
  target.width = columns * tile_size
  target.height = slots.size.ceil_div(columns) * tile_size
  pen = target.get_context("2d", will_read_frequently: true) else return
  for i, slot in slots {
    if slot is some(filled) {
      pen.put_image_data(image_for(filled), i % columns * tile_size, i / columns * tile_size)
    }
  }
}

fn drop_stale_images(art: Art) {
  if art != @art_in_images { @images.clear() }
  @art_in_images = art
}

fn image_of(tile: Tile, art: Art) -> ImageData {
  if @images.get(tile) is some(image) { return image }

  image = image_from(pictures.with_art(tile, art))
  @images[tile] = image
  image
}

fn image_from(colors: [Color]) -> ImageData {
  var bytes = List<u8>()
  for color in colors { bytes.put_be32(u32((color << 8) | 0xff)) }
  ImageData(Uint8ClampedArray(bytes), tile_size)
}
