import browser
import icons { Icon }
import widgets/menus
import widgets/toasts
import ../art/canvas
import ../rules/exports
import ../rules/sheet
import ../rules/tiled
import ../state/editor
import ../state/painting

table Export   | label: Str            | file_name: Str {
  numbers      | "Tile numbers"        | "map.csv"
  tiled_map    | "Map for Tiled"       | "map.tmj"
  tile_sheet   | "Tile sheet"          | tiled.sheet_file
  missing_list | "List for the artist" | "missing.csv"
  to_draw      | "Sheet to paint over" | "to-draw.png"
  picture      | "Picture of the map"  | "map.png"
}

pub view ExportMenu() {
  <menus.Menu class="primary">
    view label() { <Icon name={icons.download}/>"Export" }
    for choice in Export.all {
      <menus.MenuItem on.click={download(choice)}>
        {choice.label}<small class="muted end">{choice.file_name}</small>
      </menus.MenuItem>
    }
  </menus.Menu>
}

fn download(choice: Export) {
  (layout, name) = (painting.layout, choice.file_name)
  match choice {
    :numbers => download_map(name, exports.numbers_csv(layout))
    :tiled_map => download_map(name, exports.tiled_json(layout))
    :tile_sheet => {
      tiles = exports.sheet_tiles(editor.current.tileset)
      download_picture(name, canvas.of_tiles(tiles, sheet.columns, editor.art))
    }
    :missing_list => Files.download(File([exports.missing_csv(layout)], name))
    :to_draw =>
      download_picture(name, canvas.of_slots_to_draw(exports.slots_to_draw(layout), editor.art))
    :picture => {
      tiles = layout.tiles.map(tile => some(tile))
      download_picture(name, canvas.of_tiles(tiles, layout.ground.width, editor.art))
    }
  }
}

fn download_map(name: Str, text: Str) {
  Files.download(File([text], name))
  gaps = painting.layout.missing_count()
  if gaps > 0 {
    toasts.show("{name} has a 0 for {gaps.with_noun("cell", "cells")} with no tile yet.")
  }
}

action download_picture(name: Text, drawing: HTMLCanvasElement) {
  queue if running

  if await drawing.blob("image/png") is some(picture) {
    Files.download(File([picture], name))
  } else {
    toasts.show("This browser couldn't make {name}.", kind: :error)
  }
}
