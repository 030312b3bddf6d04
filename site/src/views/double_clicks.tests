import test_tabs { BrowserTab, css, open_blank_tab, wait }
import ../driver { asks_to_open, click_at, open_map, open_project, stored, stored_rows }
import ../rules/helpers { grid_of }
import ../rules/project { Project }
import ../rules/sample
import ../rules/saved { Saved }

with test_tabs

// The second click goes to whatever is under the pointer by then.
fn click_twice(tab: BrowserTab, target: Str, gap: Duration) {
  tab.hover(target)
  tab.pointer_down()
  tab.pointer_up()
  wait(gap)
  tab.pointer_down()
  tab.pointer_up()
}

fn water(width: Size, height: Size) -> Text { "{"w".repeat(width)} ".repeat(height).trim() }

fn sea(width: Size, height: Size) -> Saved { Saved.of(Project(grid_of(water(width, height)))) }

test "a double click on Cancel fills nothing, and a click there a second later fills as usual" {
  set_time_limit(120s)
  tab = open_project(sample.island())
  start = stored(tab)
  for label in ["Fill", "New"] { tab.click(label) }
  click_twice(tab, "Cancel", each(60ms, 300ms))
  expect stored(tab) == start and tab.is_disabled("Undo")

  wait(1s)
  tab.pointer_down()
  tab.pointer_up()
  expect stored_rows(tab).bytes.count(it => it == 'g')
    == start.rows.join("").bytes.count(it => it == 'g') + 331
}

test "two quick clicks of the brush both paint, even on cells that are side by side" {
  tab = open_map(water(64, 2))
  click_at(tab, 30, 0)
  wait(60ms)
  click_at(tab, 31, 0)
  expect stored(tab).rows[0][29..33] == "wggw"
}

test "a double click on an answer to Open's question opens the file as it is, in one step" {
  set_time_limit(120s)
  tab = open_project(sample.island())
  for label in ["Draw tile 27", "Fill"] { tab.click(label) }
  island = stored(tab)
  expect asks_to_open(tab, "sea.json", sea(28, 24))
  (answer, saves) = each(("Save and open", 1), ("Open without saving", 0))
  click_twice(tab, answer, 150ms)
  expect stored_rows(tab) == water(28, 24) and tab.downloads().size == saves
  tab.click("Undo")
  expect stored(tab) == island
}

test "a double click on Create gives just the new map" {
  tab = open_project(sample.island())
  for label in ["Fill", "New"] { tab.click(label) }
  tab.type("Start with", "Open water")
  click_twice(tab, "Create", 150ms)
  expect stored_rows(tab) == water(32, 26)
}

type Dialog = new_map | open | help

fn show(tab: BrowserTab, dialog: Dialog) {
  match dialog {
    :new_map => {
      tab.click("New")
      tab.type("Start with", "Open water")
    }
    :open => expect asks_to_open(tab, "sea.json", sea(8, 8))
    :help => tab.click("Help")
  }
}

fn place_of(tab: BrowserTab, target: Str) -> (F64, F64) {
  box = tab.bounding_box(target)
  (box.x + box.width / 2.0, box.y + box.height / 2.0)
}

// Presses a point of the window, whatever is there.
fn press(tab: BrowserTab, place: (F64, F64), is_finger: Bool) {
  front = if tab.count(css("dialog[open]")) == 1 { css("dialog[open]") } else { css("html") }
  corner = tab.bounding_box(front)
  (x, y) = (place.0 - corner.x, place.1 - corner.y)
  if is_finger {
    tab.finger_down(front, x, y)
    tab.finger_up()
  } else {
    tab.point_at(front, x, y)
    tab.pointer_down()
    tab.pointer_up()
  }
}

// All that a stray press could change.
data Outcome { kept: Saved, shown: Text, map_width: F64, downloads: Int }

// Shows a dialog in a fresh browser, and presses `target` or whatever covers it. Each further press
// comes after its gap, and a few pixels on, as a hand's would.
fn outcome_of(
  dialog: Dialog,
  target: Str,
  is_finger: Bool,
  tool: Str,
  gaps: [Duration],
) -> Outcome {
  tab = open_blank_tab(browser: "{gaps.size} more")
  tab.resize(1400, 900)
  tab.visit("/")
  for label in ["Draw tile 27", tool] { tab.click(label) }
  show(tab, dialog)
  before = stored(tab)
  (x, y) = place_of(tab, target)
  press(tab, (x, y), is_finger)
  for gap in gaps {
    wait(gap)
    press(tab, (x + if is_finger { 12.0 } else { 2.0 }, y), is_finger)
  }

  // The line below the map follows the pointer, so every run leaves that in the same place.
  tab.hover(css("h1"))
  wait(1s)
  expect tab.count(css("dialog[open]")) == 0
  expect (stored(tab) != before) == (target is "Create" | "Open without saving" | "Save and open")
  Outcome {
    kept: stored(tab),
    shown: tab.screen(),
    map_width: tab.bounding_box(css(".board")).width,
    downloads: tab.downloads().size,
  }
}

test "however a dialog is closed, more clicks or taps in a row do just what one does" {
  set_time_limit(120s)

  // A press outside New or Help closes it too, and these have controls or the map behind them.
  (dialog, target, tool) = each(
    (Dialog.new_map, "Cancel", "Brush"),
    (Dialog.new_map, "Cancel", "Move"),
    (Dialog.new_map, "Create", "Box"),
    (Dialog.new_map, css(".top-bar [aria-label=Undo]"), "Brush"),
    (Dialog.new_map, css(".toolbox input[type=range]"), "Brush"),
    (Dialog.open, "Cancel", "Fill"),
    (Dialog.open, "Open without saving", "Brush"),
    (Dialog.open, "Save and open", "Box"),
    (Dialog.help, "Close", "Fill"),
    (Dialog.help, css(".missing-pieces header button"), "Brush"),
  )

  is_finger = each(false, true)
  expect outcome_of(dialog, target, is_finger, tool, [60ms, 450ms, 300ms])
    == outcome_of(dialog, target, is_finger, tool, [])
}

test "straight after a dialog closes, a click elsewhere paints, and so does any after Escape" {
  tab = open_map("ssss ssss ssss")
  for label in ["New", "Cancel"] { tab.click(label) }
  click_at(tab, 0, 0)
  expect stored_rows(tab) == "gsss ssss ssss"
  tab.press("4")
  tab.press("?")
  expect tab.is_visible("Close")
  tab.press("escape")
  click_at(tab, 0, 0)
  expect stored_rows(tab) == "csss ssss ssss"
}

test "the keys still press a button after a double click" {
  tab = open_map("ssss")
  tab.click("New")
  click_twice(tab, "Cancel", 60ms)
  expect tab.is_focused("New")
  tab.press("enter")
  expect tab.is_visible("Create")
}
