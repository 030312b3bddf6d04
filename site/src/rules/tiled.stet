// The JSON format of the Tiled map editor, which many engines also load. The fields have its names.
import json { Json }
import ./sheet { tile_size }

// The map looks for the sheet beside it, under this name.
pub const sheet_file = "tiles.png"

data TiledMap is Json {
  type: Text = "map",
  version: Text = "1.10",
  orientation: Text = "orthogonal",
  renderorder: Text = "right-down",
  infinite: Bool = false,
  width: Int,
  height: Int,
  tilewidth: Int = tile_size,
  tileheight: Int = tile_size,
  nextlayerid: Int = 2,
  nextobjectid: Int = 1,
  tilesets: List<TiledSheet>,
  layers: List<TiledLayer>,
}

data TiledSheet {
  firstgid: Int = 1,
  name: Text = "terrain",
  image: Text = sheet_file,
  imagewidth: Int = sheet.columns * tile_size,
  imageheight: Int,
  columns: Int = sheet.columns,
  tilecount: Int,
  tilewidth: Int = tile_size,
  tileheight: Int = tile_size,
  margin: Int = 0,
  spacing: Int = 0,
}

data TiledLayer {
  type: Text = "tilelayer",
  id: Int = 1,
  name: Text = "Ground",
  x: Int = 0,
  y: Int = 0,
  opacity: Int = 1,
  visible: Bool = true,
  width: Int,
  height: Int,
  data: List<Int>,
}

pub fn write(width: Int, height: Int, numbers: [Int]) -> Text {
  tilecount = sheet.slot_count()
  tiles = TiledSheet { imageheight: tilecount / sheet.columns * tile_size, tilecount }
  ground = TiledLayer { width, height, data: numbers }
  json.encode(TiledMap { width, height, tilesets: [tiles], layers: [ground] })
}
