import ./helpers { grid_of }

test "a stroke changes the cells that it covers, and doesn't wrap round an edge" {
  spots = [Spot { x: 2, y: 0 }, Spot { x: 3, y: 0 }, Spot { x: 1, y: 1 }, Spot { x: 0, y: -1 }]
  expect grid_of("www www").marked(spots, :paint(:sand)).rows() == ["wws", "wsw"]
}

test "painting keeps a lock, and locking keeps the paint" {
  first = [Spot { x: 0, y: 0 }]
  expect grid_of("Gg").marked(first, :paint(:cliff)).rows() == ["Cg"]
  expect grid_of("gg").marked(first, :lock).rows() == ["Gg"]
  expect grid_of("GG").marked(first, :unlock).rows() == ["gG"]
}

test "a grid reads back from its rows" (width: Side, cells: [Cell; 7]) {
  painted = Grid(width, 3, spot => cells[(spot.x + 3 * spot.y) % 7])
  expect Grid.from_rows(painted.rows()) == painted
}

test "rows that aren't a map are refused" {
  expect Grid.from_rows([]) is none
  expect Grid.from_rows([""]) is none
  expect Grid.from_rows(["ww", "w", "www"]) is none
  expect Grid.from_rows(["wx"]) is none
  expect Grid.from_rows(["é"]) is none
  expect Grid.from_rows(["w".repeat(65)]) is none
}
