import random
import ./grid { Cell }
import ./helpers { grid_of, numbered_rules, piece_of, random_art, random_grid, rules_of }
import ./names
import ./sample

fn missing_of(project: Project) -> List<Text> {
  project.layout().missing.map(it => "{it.count} {names.of_shape(it.piece)}")
}

fn numbers_of(project: Project) -> List<Int> {
  project.layout().tiles.map(it => sheet.number_of(it.piece()))
}

test "the starter tileset covers a plump island but not a thin bar" {
  expect missing_of(Project(grid_of("wwww wssw wssw wwww"))).is_empty()
  expect missing_of(Project(grid_of("wwwwww wssssw wwwwww")))
    == ["2 East-west neck", "1 East tip", "1 West tip"]
}

test "a piece leaves the list once it's drawn" {
  var project = Project(grid_of("wwwwww wssssw wwwwww"))
  project.tileset.set([piece_of("www sss www")], true)
  expect missing_of(project) == ["1 East tip", "1 West tip"]
}

test "letting two terrains touch takes the strip away, and wants pieces for the new border" {
  var project = Project(grid_of("www ggg ggg"))
  expect missing_of(project).is_empty()
  project.rules = rules_of("ws sg gc wg")
  expect project.layout().missing == [Want { piece: piece_of("www ggg ggg"), count: 3 }]
}

test "the seed changes the looks of center pieces, and nothing else" {
  project = Project(grid_of("wwwssss wwwssss wwwssss"))
  reseeded = Project { ..project, seed: 2 }
  expect numbers_of(project) != numbers_of(reseeded)
  for i, tile in project.layout().tiles {
    expect tile.piece().around == reseeded.layout().tiles[i].piece().around
  }
}

test "a stroke leaves the tiles that are far from it alone" {
  before = numbers_of(Project(grid_of("cccccccccccc")))
  expect numbers_of(Project(grid_of("wccccccccccc")))[4..] == before[4..]
}

test "painting a map cell by cell, in any order and over anything, gives the same tiles" (
  seed: u64,
) {
  target = Project { ..Project(random_grid(seed, locks: 4)), rules: numbered_rules(Int(seed % 64)) }
  var strokes = List<(Spot, Mark)>(), rng = random.new(seed)
  for spot in target.painted.spots() {
    cell = target.painted.at(spot)
    strokes.push((spot, :paint(cell.terrain)))
    strokes.push((spot, if cell.is_locked { :lock } else { :unlock }))
  }

  rng.shuffle(edit strokes)
  var painted = random_grid(seed +% 1, locks: 9)
  for (spot, mark) in strokes { painted = painted.marked([spot], mark) }
  expect numbers_of(Project { ..target, painted }) == numbers_of(target)
}

test "with the rules in a ring, a beach that runs into a sea cliff is reported" {
  project = Project { ..Project(grid_of("wwww ggcc ggcc")), rules: rules_of("ws sg gc wc") }
  expect project.layout().ground.rows() == ["wwww", "sscc", "gggc"]
  expect project.layout().forbidden_contacts.map(it => (it.x, it.y)) == [(1, 1), (2, 1)]
}

// Lays out three of each row, under the usual rules plus water and cliff.
fn with_sea_cliffs(rows: [Str]) -> Layout {
  painted = grid_of(rows.map(row => "{row} {row} {row}").join(" "))
  Project { ..Project(painted), rules: rules_of("ws sg gc wc") }.layout()
}

test "allowing sea cliffs leaves the sample island as it was" {
  allowed = Project { ..sample.island(), rules: rules_of("ws sg gc wc") }.layout()
  expect allowed.forbidden_contacts == []
  expect allowed.tiles == sample.island().layout().tiles
}

test "where sea cliffs are allowed, they stay, and other borders get their usual strips" {
  (painted, shown) = each(
    ("wwwgccc", "wwwsgcc"),
    ("sssccc", "sssgcc"),
    ("wwwccc", "wwwccc"),
    ("wwwgccccccccwww", "wwwsgcccccccwww"),
    ("wwwgCcc", "wwsgCcc"),
  )
  layout = with_sea_cliffs([painted])
  expect layout.ground.rows() == [shown, shown, shown]
  expect layout.forbidden_contacts == []
}

test "a beach and a sea cliff are each whole, with a forbidden contact only where they meet" {
  layout = with_sea_cliffs(["wwwggg", "wwwggg", "wwwccc", "wwwccc"])
  rows = layout.ground.rows()
  expect rows[..6].all(row => row == "wwwsgg") and rows[7..].all(row => row == "wwwccc")
  expect rows[6] == "wwwcgc"
  expect layout.forbidden_contacts.map(it => (it.x, it.y)) == [(3, 5), (3, 6)]
}

// The claims say nothing of a call that panics.
test "the largest map is laid out, however crowded it is" {
  set_time_limit(120s)
  var rng = random.new(1)
  cells = List.filled_by(64 * 64, _ => Cell {
    terrain: Terrain.all[rng.below(4)],
    is_locked: rng.below(8) == 0,
  })

  painted = grid.Grid(64, 64, spot => cells[spot.y * 64 + spot.x])
  expect numbers_of(Project { ..Project(painted), rules: numbered_rules(each(0..64)) }).size
    == 64 * 64
}

test "art takes a piece off either list, and changes no cell's piece" {
  plain = Project(grid_of("wswss wswss"))
  var project = copy plain
  project.tileset.add_art(random_art([1, 25]))
  expect missing_of(project).is_empty() and numbers_of(project) == numbers_of(plain)
  expect project.layout().stand_ins.map(it => (it.count, sheet.number_of(it.piece)))
    == [(2, 20), (1, 3), (1, 5), (1, 7)]
}
