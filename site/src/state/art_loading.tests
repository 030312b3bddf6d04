import test_tabs { BrowserTab, becomes_true, css, open_tab, wait }
import ../driver {
  blue_and_red, cell_colors, choose_art, click_at, drawn_rows, exported, exported_tiles, listed,
  load_art, numbers, open_map, open_project, png_of, sheet_png, store_art, stored,
}
import ../png
import ../rules/helpers {
  blue, bytes_of, green, own_picture, project_with, random_art, red, sheet_with, slots_with, solid,
  solid_art,
}

with test_tabs

const small_map = "wswss wswss"
const no_art_came = "0 pieces got their first art, and 0 got different art."
const one_first = "1 piece got its first art, and 0 got different art."
const two_first = "2 pieces got their first art, and 0 got different art."

fn with_palette() -> List<u8> {
  indexes = sheet_with(2, [(1, List.filled(256, 1)), (25, List.filled(256, 2))]).map(it => u8(it))
  palette = png.chunk("PLTE", [9, 9, 9, 0, 0, 255, 255, 0, 0]) + png.chunk("tRNS", [0])
  png.encode(256, 32, indexes, color_type: 3, chunks: palette)
}

test "a sheet's art is on the map and off the lists, as one step for Undo" {
  set_time_limit(120s)
  tab = open_map(small_map)
  (start, before) = (stored(tab), cell_colors(tab))
  expect load_art(tab, "art.png", if each(false, true) { with_palette() } else { blue_and_red() })
    == [two_first]
  expect stored(tab).art == solid_art([(1, blue), (25, red)])
  expect numbers(tab) == "1,25,1,20,5 3,25,1,20,7"
  expect cell_colors(tab) == [blue, red, blue] + before[3..6] + [red, blue] + before[8..]
  cells = exported_tiles(tab, "map.png")
  expect [blue, red].map(color => cells.count(it => it == solid(color))) == [3, 2]

  tab.click("Missing")
  expect listed(tab, ".stand-ins") == [20, 3, 5, 7] and listed(tab, ".missing-pieces") == []
  slots = exported_tiles(tab, "to-draw.png")
  expect List
      .filled_by(1184, i => i + 1)
      .filter(number => slots[number - 1].any(it => it % 256 != 0))
    == [3, 5, 7, 20]

  tab.click("Undo")
  expect stored(tab) == start and cell_colors(tab) == before and tab.is_disabled("Undo")
  expect listed(tab, ".missing-pieces") == [25] and listed(tab, ".stand-ins") == [1, 20, 3, 5, 7]
}

test "loading a sheet as it was exported changes nothing, and leaves Undo and Redo alone" {
  set_time_limit(120s)
  tab = open_map(small_map)
  tab.click("Draw tile 25")
  tab.click("Undo")
  start = stored(tab)
  for name in ["to-draw.png", "tiles.png"] {
    expect load_art(tab, name, exported(tab, name).body) == [no_art_came]
  }

  expect stored(tab) == start and drawn_rows(tab) == "w?wss w?wss"
  expect tab.is_disabled("Undo") and tab.is_enabled("Redo")
}

test "a badged sheet brings just what was painted, even after the list has changed" {
  set_time_limit(120s)
  tab = open_tab("/")
  for label in ["Tileset", "Take all out: Sand on water"] { tab.click(label) }
  var slots = List<(Int, List<Int>)>()
  for slot, pixels in exported_tiles(tab, "to-draw.png") {
    slots.push((slot + 1, if slot + 1 == 19 { solid(green) } else { pixels }))
  }

  // Of the nineteen pieces with badges, one gets art meanwhile, and most get stand-ins again.
  tab.click("Undo")
  _ = load_art(tab, "first.png", sheet_png(2, [(27, solid(red))]))
  expect load_art(tab, "second.png", sheet_png(74, slots)) == [one_first]
  expect stored(tab).art == solid_art([(19, green), (27, red)])
  tab.click(css("[role=tab] .missing"))
  expect listed(tab, ".missing-pieces") == [22, 262, 267, 271]
}

test "a second batch replaces only what it brings, and its skipped slots stay up until dismissed" {
  set_time_limit(120s)
  tab = open_map(small_map)
  _ = load_art(tab, "first.png", blue_and_red())
  var yellow = solid(0xffff00)
  yellow[40] = 0xffff0080
  skips: List<Text> = [
    "Slot 20 was skipped: not opaque.",
    "Slot 63 was skipped: no piece belongs there.",
  ]
  expect load_art(tab, "second.png", sheet_png(4, [
    (1, own_picture(1)),
    (20, yellow),
    (25, solid(green)),
    (63, solid(0)),
  ])) == ["0 pieces got their first art, and 1 got different art."] + skips
  expect stored(tab).art == solid_art([(1, blue), (25, green)])
    and cell_colors(tab)[..2] == [blue, green]

  expect load_art(tab, "third.png", sheet_png(1, [(2, solid(red))])) == [one_first]
  tab.click("Missing")
  tab.set_frame_rate(1)
  wait(2m)
  expect listed(tab, ".stand-ins").has(20) and tab.texts(css(".report li")) == skips
  tab.click("Dismiss the report on second.png")
  expect tab.texts(css(".report strong")) == ["third.png"]
}

test "any other file is refused with the reason, and changes nothing" {
  set_time_limit(120s)
  tab = open_map(small_map)
  for x in 0..2 { click_at(tab, x, 0) }
  tab.click("Undo")
  start = stored(tab)
  good = blue_and_red()
  files: List<(List<u8>, Text)> = [
    (png.encode(512, 32, List.filled(4 * 512 * 32, u8(255))), "is 512 by 32 pixels"),
    (png.encode(256, 24, List.filled(4 * 256 * 24, u8(255))), "is 256 by 24 pixels"),
    (png.encode(256, 1200, List.filled(4 * 256 * 1200, u8(255))), "is 256 by 1200 pixels"),
    (concat(["Here's the art, with love."]), "isn't a PNG"),
    (concat([good[..good.size - 2000]]), "is a damaged PNG"),
    (png.encode(256, 32, List.filled(4 * 256 * 16, u8(255))), "is a damaged PNG"),
  ]

  for (file, reason) in files {
    choose_art(tab, "art.png", file)
    expect becomes_true(5s, () => tab.has_text(css(".toast[data-kind=error]"), "art.png {reason}"))
    tab.click(css(".toast button"))
    expect becomes_true(5s, () => tab.count(css(".toast")) == 0)
  }

  expect stored(tab) == start and tab.count(css(".report")) == 0
  expect tab.is_enabled("Undo") and tab.is_enabled("Redo")
}

test "colors are taken as written, whatever the file says of its gamma or its rotation" {
  tab = open_map(small_map)
  art = random_art([1, 25])
  upside_down =
    concat(["MM", [0, 42, 0, 0, 0, 8, 0, 1, 1, 18, 0, 3, 0, 0, 0, 1, 0, 3, 0, 0, 0, 0, 0, 0]])
  chunks = png.chunk("gAMA", [0, 1, 0x86, 0xa0]) + png.chunk("eXIf", upside_down)
  expect load_art(tab, "art.png", sheet_png(2, slots_with(art), chunks: chunks)) == [two_first]
  expect stored(tab).art == art
}

test "a load adds to the art of a tab that this one slept through, and counts from that" {
  tab = open_map(small_map)
  theirs = solid_art([(1, green), (2, green)])
  store_art(tab, theirs, is_heard: false)
  expect load_art(tab, "art.png", blue_and_red())
    == ["1 piece got its first art, and 1 got different art."]
  expect stored(tab).art == solid_art([(1, blue), (2, green), (25, red)])
  tab.click("Undo")
  expect stored(tab).art == theirs and tab.is_disabled("Undo")
}

test "art that couldn't be kept is still shown, and is kept with the next change" {
  tab = open_map(small_map)
  tab.set_storage_full(true)
  _ = load_art(tab, "art.png", blue_and_red())
  expect cell_colors(tab)[..2] == [blue, red] and stored(tab).art.size() == 0
  tab.set_storage_full(false)
  tab.click("Pick another seed")
  tab.reload()
  expect cell_colors(tab)[1] == red and tab.browser_messages() == []
}

test "two open tabs take turns to load, paint and remove art, and neither loses the other's work" {
  set_time_limit(120s)
  (one, two) = (open_map(small_map), open_tab("/"))
  _ = load_art(one, "first.png", blue_and_red())
  expect becomes_true(5s, () => cell_colors(two)[..2] == [blue, red])
  _ = load_art(two, "second.png", sheet_png(2, [(20, solid(green))]))
  expect becomes_true(5s, () => cell_colors(one)[3] == green) and one.is_disabled("Undo")
  one.click("Water")
  click_at(one, 4, 1)
  two.click("Tile 1: Center 1 of water, has art")
  expect becomes_true(5s, () => one.is_visible("Tile 1: Center 1 of water"))
  expect stored(one).art == solid_art([(20, green), (25, red)]) and stored(two).rows[1] == "wswsw"
}

test "a new report is in sight, even if a long one was scrolled to its end" {
  set_time_limit(120s)
  tab = open_map(small_map)
  expect load_art(tab, "faint.png", png.encode(256, 64, List.filled(4 * 256 * 64, u8(9)))).size
    == 65
  tab.scroll_by(css(".reports"), 0.0, 5000.0)
  _ = load_art(tab, "art.png", blue_and_red())
  expect tab.bounding_box(css(".report:first-child")).overlaps(tab.bounding_box(css(".reports")))
}

// Exports to-draw.png, and returns it as an editor that changes each pixel would save it.
fn sheet_to_draw(tab: BrowserTab, change: fn(Int) -> Int) -> List<u8> {
  sheet = png.decode(exported(tab, "to-draw.png").body)
  png.encode(sheet.width, sheet.height, bytes_of(sheet.pixels.map(change)))
}

fn expect_refused_as_flat(tab: BrowserTab, file: [u8]) {
  choose_art(tab, "flat.png", file)
  expect becomes_true(10s, () => tab.has_text(css("body"), "flat.png"))
  expect tab.has_text(
    css(".toast[data-kind=error]"),
    "flat.png has lost its transparent background, and should be saved with one.",
  )
}

test "a sheet that's flattened onto white is refused, and leaves the art and Undo alone" {
  set_time_limit(120s)
  tab = open_tab("/")
  _ = load_art(tab, "first.png", sheet_png(2, [(1, solid(blue)), (27, solid(red))]))
  expect_refused_as_flat(tab, sheet_to_draw(tab, it => if it % 256 == 0 { 0xffffffff } else { it }))
  expect stored(tab).art == solid_art([(1, blue), (27, red)])
  tab.click("Undo")
  expect stored(tab).art.size() == 0 and tab.is_disabled("Undo")
}

fn red_sheet(rows: Size, slots: Size) -> List<u8> {
  sheet_png(rows, List.filled_by(slots, i => (i + 1, solid(red))))
}

test "a wholly red sheet is refused at four rows, but not at three or with two clear slots" {
  set_time_limit(120s)
  tab = open_tab("/")
  expect_refused_as_flat(tab, red_sheet(4, 64))
  expect tab.is_disabled("Undo")
  expect load_art(tab, "four.png", red_sheet(4, 62))
    == ["62 pieces got their first art, and 0 got different art."]
  tab.click("Undo")
  expect load_art(tab, "three.png", red_sheet(3, 48))
    == ["48 pieces got their first art, and 0 got different art."]
}

fn blue_rgb_sheet(rows: Size) -> List<u8> {
  samples = List.filled_by(3 * 256 * 16 * rows, i => u8(if i % 3 == 2 { 255 } else { 0 }))
  png.encode(256, 16 * rows, samples, color_type: 2)
}

test "a sheet may have 16 bits to a color, and one with no alpha loads unless it's flattened" {
  set_time_limit(120s)
  tab = open_tab("/")
  deep = bytes_of(sheet_with(1, [(1, solid(red))])).flat_map(byte => [byte, byte])
  expect load_art(tab, "deep.png", png.encode(256, 16, deep, bit_depth: 16)) == [one_first]
  expect exported_tiles(tab, "tiles.png")[0] == solid(red)
  expect_refused_as_flat(tab, blue_rgb_sheet(4))
  expect load_art(tab, "blue.png", blue_rgb_sheet(1))
    == ["15 pieces got their first art, and 1 got different art."]
}

// Moves an opaque pixel's green up, or down where it would pass 255.
fn with_green_moved(pixel: Int, amount: Int) -> Int {
  if pixel % 256 != 255 { return pixel }
  pixel + 0x10000 * if (pixel >> 16) % 256 + amount > 255 { -amount } else { amount }
}

fn missing_on(tab: BrowserTab) -> List<Int> {
  tab.click(css("[role=tab] .missing"))
  listed(tab, ".missing-pieces")
}

test "an untouched sheet brings no art when its greens are a little off" {
  set_time_limit(120s)
  (tab, amount) = (open_tab("/"), each(1, 3))
  expect load_art(tab, "off.png", sheet_to_draw(tab, it => with_green_moved(it, amount)))
    == [no_art_came]
  expect missing_on(tab) == [27, 22, 262, 267, 271] and tab.is_disabled("Undo")
}

test "one pixel that's off by 4 makes a slot art, just as it's written, and one off by 3 doesn't" {
  set_time_limit(120s)
  tab = open_tab("/")
  var slots = exported_tiles(tab, "to-draw.png")
  expect slots[0][0] == 0x3a86c8ff
  slots[0][0] = 0x3a89c8ff
  expect load_art(tab, "three.png", png_of(slots)) == [no_art_came]
  slots[0][0] = 0x3a8ac8ff
  expect load_art(tab, "four.png", png_of(slots)) == [one_first]
  expect exported_tiles(tab, "tiles.png")[0] == slots[0]
}

test "a slot whose badge is left stays in Missing, until the badge is painted over" {
  set_time_limit(120s)
  (tab, amount) = (open_tab("/"), each(0, 1))
  middle = List.filled_by(64, i => 16 * (4 + i / 8) + 4 + i % 8)
  var slots = exported_tiles(tab, "to-draw.png")
  slots[21][0] = 0x000000ff
  slots[26] = solid(red)
  for pixel in middle {
    slots[21][pixel] = with_green_moved(slots[21][pixel], amount)
  }

  expect load_art(tab, "first.png", png_of(slots))
    == [one_first, "Slot 22 was skipped: its badge hasn't been painted over."]
  expect missing_on(tab) == [22, 262, 267, 271] and stored(tab).art == solid_art([(27, red)])

  for pixel in middle { slots[21][pixel] = 0x0000ffff }
  expect load_art(tab, "second.png", png_of(slots)) == [one_first]
  expect exported_tiles(tab, "tiles.png")[21] == slots[21]
}

test "art that a project already has stays, even with a badge, and a skipped slot doesn't replace it" {
  mine = solid_art([(1, blue), (25, 0xff2d95)])
  tab = open_project(project_with(small_map, mine))
  expect load_art(tab, "pink.png", sheet_png(1, [(1, solid(0xff2d95))]))
    == [no_art_came, "Slot 1 was skipped: its badge hasn't been painted over."]
  tab.reload()
  expect stored(tab).art == mine and cell_colors(tab)[..2] == [blue, 0xff2d95]
}
