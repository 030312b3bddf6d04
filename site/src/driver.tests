// What the page tests share: opening a small map, painting on it and reading it back.
import json
import test_tabs { BrowserTab, TestColor, TestFile, becomes_true, css, open_blank_tab }
import ./art/pictures
import ./art/textures
import ./png
import ./rules/artwork { Art, no_art }
import ./rules/helpers { blue, bytes_of, grid_of, red, sheet_with, solid }
import ./rules/project { Project }
import ./rules/saved { Saved }
import ./rules/terrain { Terrain }

// Opens the page on a map whose rows have spaces between them, with a brush of one cell.
pub fn open_map(rows: Str) -> BrowserTab { open_project(Project(grid_of(rows))) }

pub fn open_project(source: Project) -> BrowserTab {
  tab = open_blank_tab()
  tab.resize(1400, 900)
  tab.store(:local, "project", json.encode(Saved { ..Saved.of(source), art: no_art }))
  tab.visit("/")
  if source.tileset.art != no_art { store_art(tab, source.tileset.art) }
  tab.type("Brush size", "1")
  tab
}

// A test can only fill :local before the page opens, and the project stays there until it's
// changed.
pub fn stored(tab: BrowserTab) -> Saved {
  text = tab.stored(:unsent, "project") else tab.stored(:local, "project") else ""
  Saved { ..Saved.read(text) else panic("no project is stored"), art: stored_art(tab) }
}

fn stored_art(tab: BrowserTab) -> Art {
  text = tab.stored(:unsent, "art") else return no_art
  json.try_decode<Art>(text) else panic("the stored art is damaged")
}

// Changes the art as another tab would.
pub fn store_art(tab: BrowserTab, art: Art, is_heard: Bool = true) {
  tab.store(:unsent, "art", json.encode(art), is_heard: is_heard)
}

pub fn stored_rows(tab: BrowserTab) -> Text { stored(tab).rows.join(" ") }

// A tab doesn't hear of a save while it's frozen, or in the browser's back and forward cache.
pub fn save_in_another_tab(tab: BrowserTab, rows: Str, is_heard: Bool = true) {
  written = Saved { ..stored(tab), rows: grid_of(rows).rows(), art: no_art }
  tab.store(:unsent, "project", json.encode(written), is_heard: is_heard)
}

// Returns where a cell's middle is, in pixels from the map's corner. It goes by the map that's
// shown, which the browser may not have stored.
pub fn middle_of(tab: BrowserTab, x: Int, y: Int) -> (F64, F64) {
  pixels = tab.attribute(css(".board canvas"), "width")?.to_int() else panic("no map is shown")
  cell = tab.bounding_box(css(".board")).width / F64(pixels / 16)
  ((F64(x) + 0.5) * cell, (F64(y) + 0.5) * cell)
}

pub fn point_at(tab: BrowserTab, x: Int, y: Int) {
  (left, top) = middle_of(tab, x, y)
  tab.point_at(css(".board"), left, top)
}

pub fn press_at(tab: BrowserTab, x: Int, y: Int) {
  point_at(tab, x, y)
  tab.pointer_down()
}

pub fn click_at(tab: BrowserTab, x: Int, y: Int) {
  press_at(tab, x, y)
  tab.pointer_up()
}

pub fn enter_seed(tab: BrowserTab, text: Str) {
  tab.type("Seed", text)
  tab.press("enter")
}

// Gives Open a file. Earlier toasts are dismissed first, so that none is taken for the answer.
pub fn choose_file(tab: BrowserTab, name: Str, text: Str) {
  for left in reverse 0..tab.count(css(".toast")) {
    tab.click(css(".toast:last-child button"))
    expect becomes_true(5s, () => tab.count(css(".toast")) <= left)
  }

  tab.add_file(name, "application/json", text.bytes)
  tab.type(css(".top-bar input[type=file]"), name)
}

// Gives Open a good file, and returns whether the page asks about it. If not, it has to be opened.
pub fn asks_to_open(tab: BrowserTab, name: Str, contents: Saved) -> Bool {
  choose_file(tab, name, contents.file_text())
  expect becomes_true(5s, () => tab.is_visible("Open {name}?") or tab.is_visible("Opened {name}."))
  is_asking(tab)
}

pub fn is_asking(tab: BrowserTab) -> Bool { tab.count(css("dialog[open]")) == 1 }

// Returns each download so far, or none for one that isn't a project.
pub fn downloaded(tab: BrowserTab) -> List<Saved?> {
  tab.downloads().map(it => Saved.read(it.text()))
}

// Presses Save, and returns what it wrote.
pub fn saved_file(tab: BrowserTab) -> Saved {
  tab.click("Save")
  Saved.read(tab.downloads().last()?.text() else "") else panic("Save writes a whole project")
}

// Chooses a file for Load art, and leaves the Tileset tab open.
pub fn choose_art(tab: BrowserTab, name: Str, file: [u8]) {
  tab.click("Tileset")
  tab.add_file(name, "image/png", file)
  tab.type(css(".side-panel input[type=file]"), name)
}

// Loads a sheet, and returns the lines of its report. Each load needs a new name.
pub fn load_art(tab: BrowserTab, name: Str, file: [u8]) -> List<Text> {
  choose_art(tab, name, file)
  expect becomes_true(10s, () => tab.count(css(".report strong", text: name)) == 1)
  tab.texts(css(".report:first-child :is(p, li)"))
}

// Makes a PNG from the same slots as `sheet_with`.
pub fn sheet_png(rows: Size, slots: [(Int, List<Int>)], chunks: [u8] = []) -> List<u8> {
  png.encode(256, 16 * rows, bytes_of(sheet_with(rows, slots)), chunks: chunks)
}

// The same from every slot in order, as `exported_tiles` gives them.
pub fn png_of(slots: [List<Int>]) -> List<u8> {
  sheet_png(slots.size / 16, List.filled_by(slots.size, i => (i + 1, copy slots[i])))
}

pub fn blue_and_red() -> List<u8> { sheet_png(2, [(1, solid(blue)), (25, solid(red))]) }

pub fn numbers(tab: BrowserTab) -> Text { exported(tab, "map.csv").text().lines().join(" ") }

pub fn exported(tab: BrowserTab, name: Str) -> TestFile {
  earlier = tab.downloads().size
  tab.click("Export")
  tab.click(css("[role=menuitem] small", text: name))
  expect becomes_true(10s, () => tab.downloads().size > earlier)
  tab.downloads()[earlier..].first_where(file => file.name == name)
    else panic("it has another name")
}

// Exports a picture, and returns the pixels of each of its tiles, row by row.
pub fn exported_tiles(tab: BrowserTab, name: Str) -> List<List<Int>> {
  png.tiles_in(png.decode(exported(tab, name).body))
}

// Returns the numbers of the tiles in one of Missing's two lists.
pub fn listed(tab: BrowserTab, list: Str) -> List<Int> {
  tab.texts(css("{list} .piece small")).filter_map(it => it.cut_last(' ').1?.to_int())
}

pub fn drawn_rows(tab: BrowserTab) -> Text {
  rows = stored(tab).rows
  read_canvas(tab, css(".board canvas"), rows[0].size, rows.size)
}

// Returns the terrain in the middle of each tile as a letter, or "?" if it's marked as missing.
pub fn read_canvas(tab: BrowserTab, target: Str, columns: Size, rows: Size) -> Text {
  pixel = tab.bounding_box(target).width / F64(16 * columns)
  lines = List.filled_by(rows, y => List.filled_by(columns, x => {
    letter_for(tab.color_at(target, (F64(16 * x) + 8.5) * pixel, (F64(16 * y) + 8.5) * pixel))
  }))

  lines.map(letters => letters.join("")).join(" ")
}

// Returns the color in the middle of each of the map's cells, row by row, as 0xRRGGBB.
pub fn cell_colors(tab: BrowserTab) -> List<Int> {
  rows = stored(tab).rows
  (width, target) = (rows[0].size, css(".board canvas"))
  cell = tab.bounding_box(target).width / F64(width)
  List.filled_by(width * rows.size, i => {
    color_of(tab.color_at(target, (F64(i % width) + 0.53) * cell, (F64(i / width) + 0.53) * cell))
  })
}

pub fn color_of(seen: TestColor) -> Int { (seen.r << 16) | (seen.g << 8) | seen.b }

pub fn letter_for(seen: TestColor) -> Text {
  color = color_of(seen)
  if color == 0xffffff { return "?" }  // Only the question mark is pure white.
  if pictures.rock_face.has(color) { return "c" }
  for ground in Terrain.all {
    shades = textures.shades_of(ground)
    if [shades.base, shades.light, shades.dark, shades.deep, shades.accent].has(color) {
      return ground.letter
    }
  }

  "({color.hex(6)})"
}
