import json
import random
import test_tabs { BrowserTab, becomes_true, css, open_tab }
import ../driver {
  asks_to_open, blue_and_red, cell_colors, choose_file, click_at, downloaded, drawn_rows,
  enter_seed, exported, is_asking, load_art, open_map, open_project, save_in_another_tab,
  saved_file, sheet_png, store_art, stored,
}
import ../png
import ../rules/artwork { no_art }
import ../rules/helpers { blue, grid_of, project_with, random_art, red, sheet_with, slots_with }
import ../rules/islands
import ../rules/sheet

with test_tabs

test "a saved project opens as it was, and any other file is refused" {
  tab = open_map("wswsgC")
  before = stored(tab)
  tab.click("Save")
  tab.click("Draw all")
  changed = stored(tab)

  choose_file(tab, "other.json", `{"rows":["lava"]}`)
  expect becomes_true(5s, () => tab.count(css(".toast[data-kind=error]")) == 1)
  expect stored(tab) == changed and changed != before
  expect not is_asking(tab)
  choose_file(tab, "mine.json", tab.downloads()[0].text())
  expect becomes_true(5s, () => is_asking(tab))
  tab.click("Open without saving")
  expect becomes_true(5s, () => tab.is_visible("Opened mine.json."))
  expect stored(tab) == before
}

const file_a = Saved.of(Project(grid_of("wwss")))
const file_b = Saved.of(Project(grid_of("ssgg")))

test "a file of 10,000,000 bytes is opened, and one that's a byte longer is refused" {
  set_time_limit(120s)
  tab = open_tab("/")
  choose_file(tab, "over.json", file_a.file_text().pad_end(10_000_001))
  refusal = "over.json isn't a project that this page saved. Your map is unchanged."
  expect becomes_true(10s, () => tab.is_visible(refusal))
  expect saved_file(tab) == Saved.of(sample.island())
  choose_file(tab, "full.json", file_a.file_text().pad_end(10_000_000))
  expect becomes_true(10s, () => tab.is_visible("Opened full.json.")) and stored(tab) == file_a
}

test "Open asks once only the seed has changed, and Cancel or Escape changes nothing" {
  tab = open_tab("/")
  expect not asks_to_open(tab, "a.json", file_a) and not asks_to_open(tab, "b.json", file_b)
  for seed in ["8", "9"] { enter_seed(tab, seed) }
  tab.click("Undo")
  expect asks_to_open(tab, "a.json", file_a)
  expect tab.texts(css("dialog h2")) == ["Open a.json?"]
  expect tab.has_text(css("dialog"), "The present project will be replaced")
  expect tab.texts(css("dialog button")) == ["Cancel", "Open without saving", "Save and open"]
  tab.click("Cancel")
  expect asks_to_open(tab, "a.json", file_a)
  tab.press("ctrl+z")
  tab.press("escape")
  expect not is_asking(tab) and tab.downloads().is_empty()
  expect drawn_rows(tab) == "ssgg" and tab.value("Seed") == "8"
  tab.click("Redo")
  expect tab.value("Seed") == "9"
  for seed in [8, 1] {
    tab.click("Undo")
    expect stored(tab) == Saved { ..file_b, seed: u32(seed) }
  }
}

test "Save and open downloads the map that's replaced, and is one step for Undo" {
  tab = open_project(sample.island())
  click_at(tab, 1, 1)
  painted = stored(tab)
  expect painted.rows[1].starts_with("wgw") and asks_to_open(tab, "a.json", file_a)
  tab.click("Save and open")
  expect downloaded(tab) == [some(painted)] and tab.downloads()[0].name == "tile-map.json"
  expect drawn_rows(tab) == "wwss" and not is_asking(tab)
  tab.click("Undo")
  expect stored(tab) == painted
}

test "a map that's back as it was saved is replaced with no question, until the page is reloaded" {
  set_time_limit(120s)
  is_reloaded = each(false, true)
  tab = open_project(sample.island())
  click_at(tab, 1, 1)
  tab.click("Save")
  click_at(tab, 3, 1)
  tab.click("Undo")
  if is_reloaded { tab.reload() }
  expect asks_to_open(tab, "a.json", file_a) == is_reloaded
  if is_reloaded { tab.click("Open without saving") }
  expect drawn_rows(tab) == "wwss" and tab.downloads().size == 1
}

test "Open asks about another tab's stroke that this one slept through, and saves it" {
  tab = open_tab("/")
  expect not asks_to_open(tab, "a.json", file_a)
  save_in_another_tab(tab, "wsss", is_heard: false)
  expect asks_to_open(tab, "b.json", file_b)
  tab.click("Save and open")
  expect downloaded(tab) == [some(Saved { ..file_a, rows: ["wsss"] })]
  expect drawn_rows(tab) == "ssgg"
}

// Each of these differs from `start` in just one of the things that a project has.
fn near_misses(start: Saved) -> List<Saved> {
  rest = start.rows[0][1..]
  [
    Saved { ..start, rows: ["g{rest}"] + start.rows[1..] },
    Saved { ..start, rows: ["W{rest}"] + start.rows[1..] },
    Saved { ..start, touching: start.touching[1..] },
    Saved { ..start, pieces: start.pieces[1..] },
    Saved { ..start, seed: start.seed + 1 },
    Saved { ..start, art: random_art([1]) },
  ]
}

fn store_unheard(tab: BrowserTab, written: Saved) {
  tab.store(:unsent, "project", json.encode(Saved { ..written, art: no_art }), is_heard: false)
  store_art(tab, written.art, is_heard: false)
}

type Backup = the_sample | being_opened | last_saved | last_opened

test "any one difference from what's in a file counts as work, but the order of its lists doesn't" {
  set_time_limit(120s)
  backup = each(Backup.all)
  safe = if backup == :the_sample { Saved.of(sample.island()) } else { file_a }
  chosen = if backup == :being_opened { file_a } else { file_b }
  shuffled = Saved { ..safe, touching: safe.touching.reversed(), pieces: safe.pieces.reversed() }
  tab = open_map("wwss")
  if backup == :last_saved { tab.click("Save") }
  if backup == :last_opened { expect not asks_to_open(tab, "first.json", shuffled) }
  for work in near_misses(safe) {
    store_unheard(tab, work)
    expect asks_to_open(tab, "next.json", chosen)
    tab.click("Cancel")
    expect stored(tab) == work
  }

  store_unheard(tab, shuffled)
  expect not asks_to_open(tab, "next.json", chosen) and stored(tab) == chosen
}

// What may happen between one Open and the next.
type Event = change | undo | redo | save | export | reload | bad_file | heard_tab | unheard_tab

// The model is just `latest_file`. Beside it, `on_disk` is for the harm, which is losing a project
// that no file has.
test "whatever came before, Open asks just when it should, and loses nothing unasked" {
  set_time_limit(120s)
  (untouched, tab) = (Saved.of(sample.island()), open_map("wwss"))
  projects = [untouched, file_a, file_b, Saved { ..file_a, seed: 2 }]
  var rng = random.new(each(1, 2, 3)), latest_file: Saved? = none
  var on_disk: List<Saved?> = [untouched]
  for _ in 0..20 {
    for _ in 0..rng.below(4) {
      match Event.all[rng.below(Event.all.size)] {
        :change => tab.click("Pick another seed")
        :undo => if tab.is_enabled("Undo") { tab.click("Undo") }
        :redo => if tab.is_enabled("Redo") { tab.click("Redo") }
        :save => {
          tab.click("Save")
          latest_file = downloaded(tab).last() else panic("Save downloads a file")
        }
        :export => {
          tab.click("Export")
          tab.click(css("[role=menuitem] small", text: "map.tmj"))
        }
        :reload => {
          tab.reload()
          latest_file = none
        }
        :bad_file => {
          choose_file(tab, "bad.json", "[]")
          expect becomes_true(5s, () => tab.count(css(".toast[data-kind=error]")) == 1)
          expect not is_asking(tab)
        }
        :heard_tab => tab.store(:unsent, "project", json.encode(projects[rng.below(4)]))
        :unheard_tab => store_unheard(tab, projects[rng.below(4)])
      }
    }

    (chosen, earlier) = (projects[rng.below(4)], downloaded(tab))
    var present = stored(tab)
    on_disk.push(chosen)
    is_asked = asks_to_open(tab, "next.json", chosen)
    expect is_asked or (on_disk + earlier).has(present)
    expect is_asked == (present != untouched and present != chosen and present != latest_file)
    var answer = ""
    if is_asked {
      expect stored(tab) == present
      if rng.below(3) == 0 {
        present = Saved { ..present, seed: present.seed + 10 }
        store_unheard(tab, present)
      }

      answer = ["Save and open", "Open without saving", "Cancel"][rng.below(3)]
      tab.click(answer)
    }

    expect downloaded(tab)
      == if answer == "Save and open" { earlier + [some(present)] } else { earlier }
    expect stored(tab) == if answer == "Cancel" { present } else { chosen }
    expect not is_asking(tab)
    if answer != "Cancel" { latest_file = chosen }
  }
}

test "a map that couldn't be kept in the browser is asked about, and can be saved" {
  tab = open_tab("/")
  expect not asks_to_open(tab, "a.json", file_a)
  tab.set_storage_full(true)
  tab.click("Pick another seed")
  seed = tab.value("Seed")
  expect seed != "1" and asks_to_open(tab, "b.json", file_b)
  tab.click("Save and open")
  expect downloaded(tab).map(it => "{it?.seed else 1}") == [seed] and drawn_rows(tab) == "ssgg"
}

test "Save and open has what another tab did while the question was up" {
  tab = open_map("ssss")
  expect asks_to_open(tab, "a.json", file_a)
  save_in_another_tab(tab, "sssg", is_heard: each(true, false))
  theirs = stored(tab)
  tab.click("Save and open")
  expect downloaded(tab) == [some(theirs)] and stored(tab) == file_a
}

test "Open asks about work in a tab that still has an earlier version of the page" {
  tab = open_tab("/")
  tab.store(:local, "project", json.encode(file_b), is_heard: false)
  expect asks_to_open(tab, "a.json", file_a)
  tab.click("Save and open")
  expect downloaded(tab) == [some(file_b)] and stored(tab) == file_a
}

test "the question about a long name fits a phone, and the largest maps are saved and opened" {
  set_time_limit(120s)
  (mine, theirs) = (Project(islands.paint(64, 64, 1)), Project(islands.paint(64, 64, 2)))
  tab = open_project(mine)
  tab.resize(360, 740)
  expect asks_to_open(tab, "{"long_name_".repeat(12)}.json", Saved.of(theirs))
  expect not tab.overflows_horizontally(css("dialog"))
  tab.click("Save and open")
  expect downloaded(tab) == [some(Saved.of(mine))] and stored(tab) == Saved.of(theirs)
}

test "Open brings a file's art and no other, Undo brings the old back, and damaged art is refused" {
  (mine, theirs) =
    (project_with("wsw", random_art([1, 25])), project_with("wsw", random_art([2, 25], seed: 2)))
  tab = open_project(mine)
  choose_file(tab, "bad.json", Saved.of(theirs).file_text().replace(`"rgb": "`, `"rgb": "AAAA`))
  expect becomes_true(5s, () => tab.count(css(".toast[data-kind=error]")) == 1)
  expect stored(tab) == Saved.of(mine) and asks_to_open(tab, "a.json", Saved.of(theirs))
  tab.click("Save and open")
  expect downloaded(tab) == [some(Saved.of(mine))] and stored(tab) == Saved.of(theirs)
  tab.click("Undo")
  expect stored(tab) == Saved.of(mine)
}

fn open_in_fresh_browser(text: Str) -> BrowserTab {
  tab = open_tab("/", browser: "fresh")
  choose_file(tab, "mine.json", text)
  expect becomes_true(10s, () => tab.is_visible("Opened mine.json."))
  tab
}

test "art that's loaded into an older file's map counts as work, and goes with Save and open" {
  set_time_limit(120s)
  older = `{"rows":["wswss","wswss"],"touching":["water-sand","sand-grass","grass-cliff"],"pieces":[20],"seed":1}`
  tab = open_tab("/")
  choose_file(tab, "older.json", older)
  expect becomes_true(5s, () => tab.is_visible("Opened older.json."))
  _ = load_art(tab, "art.png", blue_and_red())
  choose_file(tab, "older.json", older)
  expect becomes_true(5s, () => is_asking(tab))
  tab.click("Save and open")
  expect drawn_rows(tab) == "w?wss w?wss" and stored(tab).art == no_art

  colors = cell_colors(open_in_fresh_browser(tab.downloads()[0].text()))
  expect [0, 1, 2, 6, 7].map(cell => colors[cell]) == [blue, red, blue, red, blue]
}

test "art for every piece comes out as it went in, through Undo, a reload, New, Save and Open" {
  set_time_limit(300s)
  art = random_art(List.filled_by(sheet.slot_count(), slot => slot + 1))
  slots = slots_with(art)
  tab = open_project(Project(islands.paint(64, 64, 1)))
  expect load_art(tab, "all.png", sheet_png(74, slots))
    == ["1,116 pieces got their first art, and 0 got different art."]
  click_at(tab, 0, 0)
  for label in ["Undo", "Undo", "Redo"] { tab.click(label) }
  tab.reload()
  for label in ["New", "Create", "Save"] { tab.click(label) }
  expect tab.browser_messages() == []

  fresh = open_in_fresh_browser(tab.downloads()[0].text())
  pixels = png.decode(exported(fresh, "tiles.png").body).pixels
  is_as_loaded = pixels == sheet_with(74, slots)  // A failure would otherwise print every pixel.
  expect is_as_loaded
  expect exported(fresh, "missing.csv").text().lines().size == 1
}
