import test_tabs { BrowserTab, css }
import ../driver { open_map, point_at, read_canvas }

with test_tabs

fn inspect(tab: BrowserTab, x: Int, y: Int) -> List<Text> {
  point_at(tab, x, y)
  tab.texts(css(".inspector :is(strong, p, .badge)"))
}

test "pointing at a cell tells its piece, its number and where its terrain came from" {
  tab = open_map("ww gg gg GG WW")
  expect inspect(tab, 0, 1)
    == ["Sand on water: North edge", "x 0, y 1 · a strip over painted grass", "Tile 17"]
  expect inspect(tab, 1, 2) == ["Grass on sand: North edge", "x 1, y 2 · painted grass", "Tile 113"]
  expect inspect(tab, 1, 3) == [
    "Grass on water: South edge",
    "x 1, y 3 · locked as grass",
    "Breaks a rule",
    "Wants tile 67",
  ]
}

test "the neighbors are shown where they lie, with their strips" {
  tab = open_map("wgg ggg ggg ccg")
  point_at(tab, 1, 2)
  expect read_canvas(tab, css(".neighbors"), 3, 3) == "ssg ggg ccg"
}
