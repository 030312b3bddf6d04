import test_tabs
import ../driver { drawn_rows, open_map, stored, stored_rows }

with test_tabs

test "a new map needs a size within the limit, keeps the rules, and can be undone" {
  tab = open_map("ww")
  tab.click("Rules")
  tab.click("Water and cliff")
  tab.click("New")
  for mistake in ["", "0", "65", "wide"] {
    tab.type("Width in cells", mistake)
    expect tab.is_disabled("Create") and tab.is_visible("A map is from 1 to 64 cells each way.")
  }

  tab.type("Width in cells", "3")
  tab.type("Height in cells", "2")
  tab.type("Start with", "A field of grass")
  tab.click("Create")
  expect drawn_rows(tab) == "ggg ggg" and tab.is_checked("Water and cliff")
  tab.click("Undo")
  expect drawn_rows(tab) == "ww"
}

test "a canceled map changes nothing, and the largest can be made" {
  tab = open_map("ww")
  tab.click("New")
  tab.click("Cancel")
  expect stored_rows(tab) == "ww"
  tab.click("New")
  tab.type("Width in cells", "64")
  tab.type("Height in cells", "64")
  tab.click("Create")
  expect stored(tab).rows.size == 64 and stored_rows(tab).contains("g")
}
