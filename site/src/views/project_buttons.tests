import test_tabs { BrowserTab, becomes_true, css, open_tab, wait }
import ../driver {
  click_at, drawn_rows, open_map, open_project, save_in_another_tab, stored, stored_rows,
}
import ../rules/helpers { grid_of }
import ../rules/project { Project }
import ../rules/sample
import ../rules/saved { Saved }

with test_tabs

test "a new map needs a size within the limit, keeps the rules, and can be undone" {
  tab = open_map("ww")
  tab.click("Rules")
  tab.click("Water and cliff")
  tab.click("New")
  for mistake in ["", "0", "65", "wide"] {
    tab.type("Width in cells", mistake)
    expect tab.is_disabled("Create") and tab.is_visible("A map is from 1 to 64 cells each way.")
  }

  tab.type("Width in cells", "3")
  tab.type("Height in cells", "2")
  tab.type("Start with", "A field of grass")
  tab.click("Create")
  expect drawn_rows(tab) == "ggg ggg" and tab.is_checked("Water and cliff")
  tab.click("Undo")
  expect drawn_rows(tab) == "ww"
}

test "a canceled map changes nothing, and the largest can be made" {
  tab = open_map("ww")
  tab.click("New")
  tab.click("Cancel")
  expect stored_rows(tab) == "ww"
  tab.click("New")
  tab.type("Width in cells", "64")
  tab.type("Height in cells", "64")
  tab.click("Create")
  expect stored(tab).rows.size == 64 and stored_rows(tab).contains("g")
}

test "a saved project opens as it was, and any other file is refused" {
  tab = open_map("wswsgC")
  before = stored(tab)
  tab.click("Save")
  tab.add_file("mine.json", "application/json", tab.downloads()[0].body)
  tab.add_file("other.json", "application/json", `{"rows":["lava"]}`.bytes)
  tab.click("Draw all")
  changed = stored(tab)

  tab.type(css("input[type=file]"), "other.json")
  expect becomes_true(5s, () => tab.count(css(".toast[data-kind=error]")) == 1)
  expect stored(tab) == changed and changed != before
  tab.type(css("input[type=file]"), "mine.json")
  expect becomes_true(5s, () => tab.is_visible("Opened mine.json."))
  expect stored(tab) == before
}

const file_a = Saved.of(Project(grid_of("wwss")))
const file_b = Saved.of(Project(grid_of("ssgg")))

fn is_asking(tab: BrowserTab) -> Bool { tab.count(css("dialog[open]")) == 1 }

// Chooses a good file, and returns whether the page asks about it. If not, it has to be opened.
fn asks_to_open(tab: BrowserTab, name: Str, contents: Saved) -> Bool {
  while tab.count(css(".toast")) > 0 { wait(1s) }
  tab.add_file(name, "application/json", contents.file_text().bytes)
  tab.type(css("input[type=file]"), name)
  expect becomes_true(5s, () => is_asking(tab) or tab.is_visible("Opened {name}."))
  is_asking(tab)
}

fn downloaded(tab: BrowserTab) -> List<Saved?> { tab.downloads().map(it => Saved.read(it.text())) }

test "Open asks once only the seed has changed, and Cancel or Escape changes nothing" {
  tab = open_tab("/")
  expect not asks_to_open(tab, "a.json", file_a) and not asks_to_open(tab, "b.json", file_b)
  for seed in ["8", "9"] {
    tab.type("Seed", seed)
    tab.press("enter")
  }

  tab.click("Undo")
  expect asks_to_open(tab, "a.json", file_a)
  expect tab.texts(css("dialog h2")) == ["Open a.json?"]
  expect tab.has_text(css("dialog"), "The present project will be replaced")
  expect tab.texts(css("dialog button")) == ["Cancel", "Open without saving", "Save and open"]
  tab.click("Cancel")
  expect asks_to_open(tab, "a.json", file_a)
  tab.press("ctrl+z")
  tab.press("escape")
  expect not is_asking(tab) and tab.downloads().is_empty()
  expect drawn_rows(tab) == "ssgg" and tab.value("Seed") == "8"
  tab.click("Redo")
  expect tab.value("Seed") == "9"
  for seed in [8, 1] {
    tab.click("Undo")
    expect stored(tab) == Saved { ..file_b, seed: u32(seed) }
  }
}

test "Save and open downloads the map that's replaced, and is one step for Undo" {
  tab = open_project(sample.island())
  click_at(tab, 1, 1)
  painted = stored(tab)
  expect painted.rows[1].starts_with("wgw") and asks_to_open(tab, "a.json", file_a)
  tab.click("Save and open")
  expect downloaded(tab) == [some(painted)] and tab.downloads()[0].name == "tile-map.json"
  expect drawn_rows(tab) == "wwss" and not is_asking(tab)
  tab.click("Undo")
  expect stored(tab) == painted
}

test "a map that's back as it was saved is replaced with no question, until the page is reloaded" {
  is_reloaded = each(false, true)
  tab = open_project(sample.island())
  click_at(tab, 1, 1)
  tab.click("Save")
  click_at(tab, 3, 1)
  tab.click("Undo")
  if is_reloaded { tab.reload() }
  expect asks_to_open(tab, "a.json", file_a) == is_reloaded
  if is_reloaded { tab.click("Open without saving") }
  expect drawn_rows(tab) == "wwss" and tab.downloads().size == 1
}

test "Open asks about another tab's stroke that this one slept through, and saves it" {
  tab = open_tab("/")
  expect not asks_to_open(tab, "a.json", file_a)
  save_in_another_tab(tab, "wsss", is_heard: false)
  expect asks_to_open(tab, "b.json", file_b)
  tab.click("Save and open")
  expect downloaded(tab) == [some(Saved { ..file_a, rows: ["wsss"] })]
  expect drawn_rows(tab) == "ssgg"
}
