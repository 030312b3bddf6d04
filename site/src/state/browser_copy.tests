import random
import test_tabs { BrowserTab, TabStorageArea, becomes_true, css, open_blank_tab, open_tab, wait }
import ../driver {
  blue_and_red, cell_colors, click_at, downloaded, drawn_rows, enter_seed, exported, exported_tiles,
  load_art, open_map, open_project, save_in_another_tab, saved_file, sheet_png, stored, stored_rows,
}
import ../rules/helpers { blue, project_with, red, solid, solid_art }

with test_tabs

test "a tab whose save failed doesn't erase what another has saved since" {
  tab = open_map("ssss")
  tab.set_storage_full(true)
  click_at(tab, 0, 0)
  tab.set_storage_full(false)
  save_in_another_tab(tab, "sssg")
  click_at(tab, 1, 0)
  expect stored_rows(tab) == "sssg" and drawn_rows(tab) == "ggss"
  tab.click("Undo")
  expect stored_rows(tab) == "sssg" and drawn_rows(tab) == "gsss"
}

test "the browser asks before leaving just while the map couldn't be kept" {
  tab = open_map("ssss")
  tab.set_storage_full(true)
  click_at(tab, 0, 0)
  tab.set_storage_full(false)
  click_at(tab, 1, 0)
  tab.reload()
  expect drawn_rows(tab) == "ggss" and tab.browser_messages() == []

  tab.set_storage_full(true)
  click_at(tab, 3, 0)
  tab.click("Dismiss")
  tab.reload()
  expect tab.browser_messages() == ["Leave site?"]
}

// A test can't kill the browser.
test "a stroke is kept in the one area of storage that outlasts a crash" {
  tab = open_map("ssss")
  click_at(tab, 0, 0)
  expect Saved.read(tab.stored(:unsent, "project") else "")?.rows == some(["gsss"])
}

test "a map that an earlier version kept is opened, and gives way to the changes made since" {
  tab = open_blank_tab()
  text = `{"rows":["ssgg"],"touching":["sand-grass"],"pieces":[116],"seed":7}`
  tab.store(:local, "project", text)
  tab.visit("/")
  expect drawn_rows(tab) == "ssgg" and tab.value("Seed") == "7"
  click_at(tab, 0, 0)
  tab.reload()
  expect drawn_rows(tab) == "gggg" and tab.value("Seed") == "7"
  expect tab.stored(:local, "project") == text
}

test "art outlasts a reload, a new map and a stroke by an earlier version of the page" {
  mine = solid_art([(1, blue), (25, red)])
  tab = open_project(project_with("ssss", mine))
  for label in ["New", "Create"] { tab.click(label) }
  tab.store(:unsent, "project", `{"rows":["wsw"],"touching":["water-sand"],"pieces":[],"seed":1}`)
  tab.reload()
  expect cell_colors(tab) == [blue, red, blue] and stored(tab).art == mine
}

test "art that can't be read is left out with a warning, and the map is kept" {
  tab = open_project(project_with("wsw", solid_art([(25, red)])))
  damaged = (tab.stored(:unsent, "art") else "").replace(`"/wAA`, `"/wAB`)
  tab.store(:unsent, "art", damaged)
  tab.reload()
  expect tab.has_text(css(".toast"), "The art that was kept in this browser couldn't be read")
  expect tab.is_visible("Every cell has a tile") and tab.count(css(".stand-ins .piece")) == 2

  // The next art that's loaded sets the damaged text aside, and ends the warnings.
  _ = load_art(tab, "art.png", blue_and_red())
  tab.reload()
  expect tab.count(css(".toast")) == 0 and tab.stored(:unsent, "art.unread") == damaged
}

fn clear_site_data(tab: BrowserTab, is_heard: Bool = true) {
  for area in [TabStorageArea.unsent, :local] {
    for key in tab.stored_keys(area) { tab.store(area, key, none, is_heard: is_heard) }
  }
}

fn is_warning(tab: BrowserTab) -> Bool {
  tab.count(css(".toast"), showing: "This browser no longer has your project") == 1
}

fn red_cells(tab: BrowserTab) -> Int {
  exported_tiles(tab, "map.png").count(it => it == solid(red))
}

test "a tab keeps its project when the site's data is cleared, and the next stroke stores it all" {
  set_time_limit(120s)
  tab = open_tab("/")
  _ = load_art(tab, "art.png", sheet_png(2, [(27, solid(red))]))
  click_at(tab, 0, 0)
  (before, picture) = (saved_file(tab), exported(tab, "map.png").body)
  expect not is_warning(tab) and red_cells(tab) == 3

  clear_site_data(tab)
  expect saved_file(tab) == before and exported(tab, "map.png").body == picture and is_warning(tab)

  click_at(tab, 6, 0)
  after = saved_file(tab)
  expect becomes_true(5s, () => not is_warning(tab)) and after.rows != before.rows
  tab.reload()
  expect saved_file(tab) == after and after.rows[0].starts_with("g") and red_cells(tab) == 3
  expect tab.browser_messages() == []
}

test "the browser asks before leaving a project that it no longer has" {
  tab = open_map("ssss")
  clear_site_data(tab)
  tab.reload()
  expect tab.browser_messages() == ["Leave site?"]
}

test "Undo stores a project that the browser had lost, and ends the warning" {
  tab = open_map("ssss")
  click_at(tab, 0, 0)
  clear_site_data(tab)
  expect becomes_true(5s, () => is_warning(tab))
  tab.click("Undo")
  expect becomes_true(5s, () => not is_warning(tab)) and tab.is_enabled("Redo")
  tab.reload()
  expect tab.browser_messages() == [] and drawn_rows(tab) == "ssss"
}

fn expect_kept(tab: BrowserTab, wanted: Saved) {
  expect becomes_true(5s, () => not is_warning(tab))
  fresh = open_tab("/")
  expect saved_file(fresh) == wanted
  fresh.close()
}

type Step = seed | load | remove_art | undo | redo

// The model is the list of versions that Undo and Redo move along. Removals aren't in it at all.
test "whatever is removed from the browser, and whenever, the tab goes on as if nothing had been" {
  set_time_limit(120s)
  tab = open_map("wsw")
  tab.click("Tileset")
  var rng = random.new(each(1, 2, 3)), versions: List<Saved> = [saved_file(tab)], at = 0
  for turn in 0..12 {
    for area in [TabStorageArea.unsent, :local] {
      for key in tab.stored_keys(area) {
        if rng.below(2) == 0 { tab.store(area, key, none, is_heard: rng.below(3) > 0) }
      }
    }

    expect saved_file(tab) == versions[at]
    var next = copy versions[at]
    step = Step.all[rng.below(Step.all.size)]
    if step == :undo and at > 0 {
      tab.click("Undo")
      at -= 1
    } else if step == :redo and at + 1 < versions.size {
      tab.click("Redo")
      at += 1
    } else {
      if step == :load {
        _ = load_art(tab, "{turn}.png", sheet_png(1, [(1, solid(turn))]))
        next.art = solid_art([(1, turn)])
      } else if step == :remove_art and next.art != no_art {
        tab.click("Remove all art")
        next.art = no_art
      } else {
        next.seed = u32(100 + turn)
        enter_seed(tab, "{next.seed}")
      }

      at += 1
      versions.truncate(at)
      versions.push(next)
    }

    expect_kept(tab, versions[at])
  }
}

// Opens a map with art, and makes a change so that it's stored as this version stores it.
fn open_work() -> BrowserTab {
  tab = open_project(project_with("wsw", solid_art([(25, red)])))
  tab.click("Pick another seed")
  tab
}

test "of two tabs that lose the browser's copy, one's change stores it and the other follows" {
  set_time_limit(120s)
  (one, two) = (open_work(), open_tab("/"))
  clear_site_data(one)
  expect becomes_true(5s, () => is_warning(one) and is_warning(two))
  for (changer, follower) in [(one, two), (two, one)] {
    changer.click("Pick another seed")
    latest = saved_file(changer)
    expect latest.art == solid_art([(25, red)])
    expect becomes_true(5s, () => saved_file(follower) == latest)
    expect_kept(follower, latest)
  }
}

test "a project that's begun in the emptied browser doesn't replace an open tab's, nor the reverse" {
  set_time_limit(120s)
  older = open_work()
  mine = saved_file(older)
  clear_site_data(older, is_heard: each(true, false))
  newer = open_tab("/")
  click_at(newer, 0, 0)
  theirs = saved_file(newer)
  expect becomes_true(5s, () => is_warning(older)) and saved_file(older) == mine
  expect theirs.art == no_art and not is_warning(newer)

  older.click("Undo")
  expect_kept(older, Saved { ..mine, seed: 1 })
  expect becomes_true(5s, () => is_warning(newer)) and saved_file(newer) == theirs
  newer.click("Pick another seed")
  expect_kept(newer, Saved { ..theirs, seed: saved_file(newer).seed })
}

test "a project that didn't fit is kept by the next change once the data has been cleared" {
  set_time_limit(120s)
  tab = open_work()
  is_cleared_first = each(false, true)
  if is_cleared_first { clear_site_data(tab) }
  tab.set_storage_full(true)
  _ = load_art(tab, "art.png", blue_and_red())
  tab.click("Pick another seed")
  before = saved_file(tab)
  if not is_cleared_first { clear_site_data(tab) }
  tab.set_storage_full(false)
  expect saved_file(tab) == before and before.art == solid_art([(1, blue), (25, red)])
  expect becomes_true(5s, () => is_warning(tab))
  tab.click("Pick another seed")
  expect_kept(tab, Saved { ..before, seed: saved_file(tab).seed })
}

test "a tab that has only ever shown the sample has nothing to lose, and follows another tab" {
  tab = open_tab("/")
  clear_site_data(tab)
  other = open_tab("/")
  click_at(other, 0, 0)
  expect becomes_true(5s, () => saved_file(tab) == saved_file(other)) and not is_warning(tab)
}

fn copy_site_data(from: BrowserTab, to: BrowserTab) {
  for area in [TabStorageArea.local, :unsent] {
    for key in from.stored_keys(area) { to.store(area, key, from.stored(area, key)) }
  }
}

// The two tabs are in different browsers, so each sleeps through what isn't copied to it.
test "a tab follows another that stores their project again, unless that one had slept through work" {
  set_time_limit(120s)
  (one, two) = (open_work(), open_tab("/", browser: "apart"))
  copy_site_data(one, two)
  is_ahead = each(false, true)
  click_at(if is_ahead { one } else { two }, 0, 0)
  mine = saved_file(one)
  for tab in [one, two] { clear_site_data(tab) }
  two.click("Pick another seed")
  copy_site_data(two, one)
  expect becomes_true(5s, () => is_warning(one) == is_ahead)
  expect saved_file(one) == if is_ahead { mine } else { saved_file(two) }
}

test "the warning's button downloads the project, and the warning stays" {
  tab = open_work()
  before = stored(tab)
  clear_site_data(tab)
  tab.click("Download it")
  expect downloaded(tab) == [some(before)]
  wait(1m)
  expect is_warning(tab)
}
