import test_tabs { becomes_true, css }
import ../driver { drawn_rows, open_map, stored, stored_rows }

with test_tabs

test "a new map needs a size within the limit, keeps the rules, and can be undone" {
  tab = open_map("ww")
  tab.click("Rules")
  tab.click("Water and cliff")
  tab.click("New")
  for mistake in ["", "0", "65", "wide"] {
    tab.type("Width in cells", mistake)
    expect tab.is_disabled("Create") and tab.is_visible("A map is from 1 to 64 cells each way.")
  }

  tab.type("Width in cells", "3")
  tab.type("Height in cells", "2")
  tab.type("Start with", "A field of grass")
  tab.click("Create")
  expect drawn_rows(tab) == "ggg ggg" and tab.is_checked("Water and cliff")
  tab.click("Undo")
  expect drawn_rows(tab) == "ww"
}

test "a canceled map changes nothing, and the largest can be made" {
  tab = open_map("ww")
  tab.click("New")
  tab.click("Cancel")
  expect stored_rows(tab) == "ww"
  tab.click("New")
  tab.type("Width in cells", "64")
  tab.type("Height in cells", "64")
  tab.click("Create")
  expect stored(tab).rows.size == 64 and stored_rows(tab).contains("g")
}

test "a saved project opens as it was, and any other file is refused" {
  tab = open_map("wswsgC")
  before = stored(tab)
  tab.click("Save")
  tab.add_file("mine.json", "application/json", tab.downloads()[0].body)
  tab.add_file("other.json", "application/json", `{"rows":["lava"]}`.bytes)
  tab.click("Draw all")
  changed = stored(tab)

  tab.type(css("input[type=file]"), "other.json")
  expect becomes_true(5s, () => tab.count(css(".toast[data-kind=error]")) == 1)
  expect stored(tab) == changed and changed != before
  tab.type(css("input[type=file]"), "mine.json")
  expect becomes_true(5s, () => tab.is_visible("Opened mine.json."))
  expect stored(tab) == before
}
