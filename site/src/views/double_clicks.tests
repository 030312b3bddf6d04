import test_tabs { BrowserTab, becomes_true, css, open_tab, wait }
import ../driver { click_at, open_map, open_project, stored, stored_rows }
import ../rules/helpers { grid_of }
import ../rules/project { Project }
import ../rules/sample
import ../rules/saved { Saved }

with test_tabs

// The second click goes to whatever is under the pointer by then.
fn click_twice(tab: BrowserTab, target: Str, gap: Duration) {
  tab.hover(target)
  tab.pointer_down()
  tab.pointer_up()
  wait(gap)
  tab.pointer_down()
  tab.pointer_up()
}

fn water(width: Size, height: Size) -> Text { "{"w".repeat(width)} ".repeat(height).trim() }

fn ask_to_open(tab: BrowserTab, rows: Str) {
  tab.add_file("sea.json", "application/json", Saved.of(Project(grid_of(rows))).file_text().bytes)
  tab.type(css(".top-bar input[type=file]"), "sea.json")
  expect becomes_true(5s, () => tab.is_visible("Open sea.json?"))
}

test "a double click on Cancel fills nothing, and a click there a second later fills as usual" {
  set_time_limit(120s)
  tab = open_project(sample.island())
  start = stored(tab)
  for label in ["Fill", "New"] { tab.click(label) }
  click_twice(tab, "Cancel", each(60ms, 300ms))
  expect stored(tab) == start and tab.is_disabled("Undo")

  wait(1s)
  tab.pointer_down()
  tab.pointer_up()
  expect stored_rows(tab).bytes.count(it => it == 'g')
    == start.rows.join("").bytes.count(it => it == 'g') + 331
}

test "two quick clicks of the brush both paint, even on cells that are side by side" {
  tab = open_map(water(64, 2))
  click_at(tab, 30, 0)
  wait(60ms)
  click_at(tab, 31, 0)
  expect stored(tab).rows[0][29..33] == "wggw"
}

test "a double click on an answer to Open's question opens the file as it is, in one step" {
  set_time_limit(120s)
  tab = open_project(sample.island())
  for label in ["Draw tile 27", "Fill"] { tab.click(label) }
  island = stored(tab)
  ask_to_open(tab, water(28, 24))
  (answer, saves) = each(("Save and open", 1), ("Open without saving", 0))
  click_twice(tab, answer, 150ms)
  expect stored_rows(tab) == water(28, 24) and tab.downloads().size == saves
  tab.click("Undo")
  expect stored(tab) == island
}

test "a double click on Create gives just the new map" {
  tab = open_project(sample.island())
  for label in ["Fill", "New"] { tab.click(label) }
  tab.type("Start with", "Open water")
  click_twice(tab, "Create", 150ms)
  expect stored_rows(tab) == water(32, 26)
}
