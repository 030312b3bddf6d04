import test_tabs { BrowserTab }
import ../driver {
  asks_to_open, cell_colors, click_at, drawn_rows, enter_seed, open_map, save_in_another_tab,
  store_art, stored, stored_rows,
}
import ../rules/helpers { red, solid_art }
import ../rules/sample

with test_tabs

test "a tab that slept through another tab's stroke doesn't erase it" {
  tab = open_map("ssss")
  save_in_another_tab(tab, "sssg", is_heard: false)
  click_at(tab, 0, 0)
  expect stored_rows(tab) == "gssg"
}

// Every way to change a project, apart from Undo and Redo.
type Edit = stroke | draw | rule | tileset | seed | new_map | open_file

fn make(tab: BrowserTab, change: Edit) {
  match change {
    :stroke => click_at(tab, 0, 0)
    :draw => tab.click("Draw all")
    :rule => for label in ["Rules", "Water and cliff"] { tab.click(label) }
    :tileset => for label in ["Tileset", "Tile 17: North edge"] { tab.click(label) }
    :seed => tab.click("Pick another seed")
    :new_map => for label in ["New", "Create"] { tab.click(label) }
    :open_file => {
      expect asks_to_open(tab, "mine.json", Saved.of(sample.island()))
      tab.click("Open without saving")
      expect tab.is_visible("Opened mine.json.")
    }
  }
}

test "every edit is one step on from the newest saved project, whether or not the tab heard of it" {
  set_time_limit(120s)
  tab = open_map("sssgs")
  click_at(tab, 1, 0)
  save_in_another_tab(tab, "sgsgg", is_heard: each(true, false))
  theirs = stored(tab)
  make(tab, each(Edit.all))
  expect stored(tab) != theirs
  tab.click("Undo")
  expect stored(tab) == theirs and tab.is_disabled("Undo")
}

test "Undo and Redo give way to a save that the tab slept through" {
  tab = open_map("ssss")
  for x in 0..2 { click_at(tab, x, 0) }
  tab.click("Undo")
  save_in_another_tab(tab, "gssg", is_heard: false)
  tab.click(each("Undo", "Redo"))
  expect stored_rows(tab) == "gssg" and drawn_rows(tab) == "gssg"
  expect tab.is_disabled("Undo") and tab.is_disabled("Redo")
}

test "another tab's art is shown, and no stroke, Undo or Redo here erases it" {
  set_time_limit(120s)
  tab = open_map("wsw")
  for seed in ["2", "3"] { enter_seed(tab, seed) }
  tab.click("Undo")
  (step, is_heard) = each(
    ("Undo", false),
    ("Redo", false),
    ("Pick another seed", false),
    ("Pick another seed", true),
  )
  store_art(tab, solid_art([(25, red)]), is_heard: is_heard)
  tab.click(step)
  if step == "Pick another seed" { tab.click("Undo") }
  expect stored(tab).seed == 2 and stored(tab).art == solid_art([(25, red)])
  expect cell_colors(tab)[1] == red and tab.is_disabled("Undo")
}
