// What the game maker has painted. Strips and tiles are worked out from this and are never written
// back, so a grid has no memory of the order of its strokes.
import ./terrain { Terrain }

// The whole map is tiled again as the brush moves, and this size keeps that quick.
pub const max_side = 64

pub type Side = Int where 1 <= it <= max_side

// A place on the map, counted from 0 at the top left.
pub data Spot { x: Int, y: Int }

// How many cells apart two spots are. Those that touch, at a side or a corner, are 1 apart.
pub spec fn distance(a: Spot, b: Spot) -> Int {
  max(max(a.x - b.x, b.x - a.x), max(a.y - b.y, b.y - a.y))
}

// The eight neighbors of a cell, clockwise from the top.
pub table Direction | dx: Int | dy: Int | initials: Str {
  north             | 0       | -1      | "N"
  northeast         | 1       | -1      | "NE"
  east              | 1       | 0       | "E"
  southeast         | 1       | 1       | "SE"
  south             | 0       | 1       | "S"
  southwest         | -1      | 1       | "SW"
  west              | -1      | 0       | "W"
  northwest         | -1      | -1      | "NW"
}

pub fn Spot.step(self, toward: Direction) -> Spot { Spot { x: @x + toward.dx, y: @y + toward.dy } }

pub data Cell { terrain: Terrain, is_locked: Bool = false }

// What a stroke does to each cell that it covers.
pub type Mark = paint(Terrain) | lock | unlock

// `cells` goes row by row, from the top.
pub type Grid {
  pub readonly width: Side,
  pub readonly height: Side,
  pub readonly cells: List<Cell>,
}
  claim @cells.size == @width * @height

pub fn Grid.new(width: Side, height: Side, cell_at: fn(Spot) -> Cell) -> Grid {
  cells = List.filled_by(width * height, i => cell_at(Spot { x: i % width, y: i / width }))
  Grid { width, height, cells }
}

pub fn Grid.has(self, spot: Spot) -> Bool { 0 <= spot.x < @width and 0 <= spot.y < @height }

pub fn Grid.spot_of(self, index: Size) -> Spot { Spot { x: index % @width, y: index / @width } }

pub fn Grid.spots(self) -> List<Spot> {
  claim every spot: Spot { result.has(spot) == @has(spot) }
  claim every j in 0..result.size {
    every i in 0..j { result[i] != result[j] }
  }

  all = List.filled_by(@cells.size, i => @spot_of(i))
  prove every spot: Spot {
    if @has(spot) { all[@index_of(spot)] == spot }
  }

  all
}

pub fn Grid.index_of(self, spot: Spot) -> Size {
  require @has(spot)
  claim result < @cells.size and @spot_of(result) == spot

  spot.y * @width + spot.x
}

pub fn Grid.at(self, spot: Spot) -> Cell {
  require @has(spot)
  claim result == @cell(spot)

  @cells[@index_of(spot)]
}

pub fn Grid.put(edit self, spot: Spot, cell: Cell) {
  require @has(spot)
  claim @width == old @width and @height == old @height
  claim every it: Spot {
    @cell(it) == if it == spot { cell } else { (old self).cell(it) }
  }

  @cells[@index_of(spot)] = cell
}

// Returns the spot on the map that's closest to this one.
pub fn Grid.nearest(self, spot: Spot) -> Spot {
  claim @has(result)
  claim if @has(spot) { result == spot }

  Spot { x: spot.x.clamp(0, @width - 1), y: spot.y.clamp(0, @height - 1) }
}

// The cell at a spot, as the claims read it. None of them relies on what it gives off the map.
pub spec fn Grid.cell(self, spot: Spot) -> Cell {
  opaque

  if @has(spot) { @cells[spot.y * @width + spot.x] } else { Cell { terrain: :water } }
}

pub spec fn Grid.terrain(self, spot: Spot) -> Terrain { @cell(spot).terrain }

// The ground is taken to go on past the map's border, so that the border doesn't look like a shore.
pub spec fn Grid.terrain_at(self, x: Int, y: Int) -> Terrain {
  @terrain(Spot { x: max(0, min(x, @width - 1)), y: max(0, min(y, @height - 1)) })
}

// The terrains around a position, clockwise from the one above it. It doesn't use Direction, so
// that a slip in that table can't hide in the claims too.
pub spec fn Grid.around(self, x: Int, y: Int) -> [Terrain; 8] {
  [
    @terrain_at(x, y - 1),
    @terrain_at(x + 1, y - 1),
    @terrain_at(x + 1, y),
    @terrain_at(x + 1, y + 1),
    @terrain_at(x, y + 1),
    @terrain_at(x - 1, y + 1),
    @terrain_at(x - 1, y),
    @terrain_at(x - 1, y - 1),
  ]
}

// Returns the terrain of a neighbor.
pub fn Grid.beside(self, spot: Spot, toward: Direction) -> Terrain {
  claim result == @terrain_at(spot.x + toward.dx, spot.y + toward.dy)

  @at(@nearest(spot.step(toward))).terrain
}

pub fn Grid.neighbors(self, spot: Spot) -> [Terrain; 8] {
  claim result == @around(spot.x, spot.y)

  var found = [Terrain.water; 8]
  for toward in Direction.all { found[Int(toward)] = @beside(spot, toward) }
  found
}

// Returns the grid with a new terrain for each cell that isn't locked.
pub fn Grid.with_unlocked(self, terrain_at: fn(Spot) -> Terrain) -> Grid {
  claim result.width == @width and result.height == @height
  claim every spot: Spot {
    if @has(spot) {
      result.cell(spot)
        == if @cell(spot).is_locked { @cell(spot) } else { Cell { terrain: terrain_at(spot) } }
    }
  }

  cells = List.filled_by(@cells.size, i => {
    if @cells[i].is_locked { @cells[i] } else { Cell { terrain: terrain_at(@spot_of(i)) } }
  })

  Grid { ..self, cells }
}

// A lock only keeps strips out, so painting by hand changes a locked cell and leaves it locked.
fn Cell.marked(self, mark: Mark) -> Cell {
  match mark {
    :paint(terrain) => Cell { ..self, terrain }
    :lock => Cell { ..self, is_locked: true }
    :unlock => Cell { ..self, is_locked: false }
  }
}

// Returns the grid after one stroke. Spots that are off the map are ignored.
pub fn Grid.marked(self, spots: [Spot], mark: Mark) -> Grid {
  claim result.width == @width and result.height == @height
  claim every i, cell in @cells {
    result.cells[i] == if spots.has(@spot_of(i)) { cell.marked(mark) } else { cell }
  }

  var cells = copy @cells
  for spot in spots {
    if @has(spot) { cells[@index_of(spot)] = @at(spot).marked(mark) }
  }

  Grid { ..self, cells }
}

// Whether the rows have each cell's letter in its place, and nothing else.
pub spec fn Grid.is_written_as(self, rows: [Text]) -> Bool {
  rows.size == @height and every y in 0..@height {
    rows[y].size == @width and every x in 0..@width { rows[y][x] == @cell(Spot { x, y }).code() }
  }
}

pub spec fn Cell.code(self) -> u8 {
  match @terrain {
    :water => if @is_locked { 'W' } else { 'w' }
    :sand => if @is_locked { 'S' } else { 's' }
    :grass => if @is_locked { 'G' } else { 'g' }
    :cliff => if @is_locked { 'C' } else { 'c' }
  }
}

// Writes a letter for each cell, which is a capital if the cell is locked.
pub fn Grid.rows(self) -> List<Text> {
  claim @is_written_as(result)

  List.filled_by(@height, y => @row(y))
}

fn Grid.row(self, y: Int) -> Text {
  claim result.size == @width and every x in 0..@width { result[x] == @cell(Spot { x, y }).code() }

  var letters = ""
  for x in 0..@width { letters.add(@at(Spot { x, y }).letter()) }
  letters
}

// Reads what `rows` wrote. Returns none unless it's a rectangle of known letters, within the limit.
pub fn Grid.from_rows(rows: [Text]) -> Grid? {
  claim every written: Grid {
    if written.is_written_as(rows) { result == written }
  }

  height = try Side.of(rows.size)
  width = try Side.of(rows[0].size)
  var cells = List<Cell>()
  for y, row in rows {
    invariant cells.size == y * width
    invariant every written: Grid {
      if written.is_written_as(rows) { cells.is_prefix_of(written.cells) }
    }

    if row.size != width { return none }
    for letter in row.bytes { cells.push(try Cell.from_letter(letter)) }
  }

  Grid { width, height, cells }
}

fn Cell.letter(self) -> Text {
  claim result.size == 1 and result[0] == @code()

  if @is_locked { @terrain.letter.upper_ascii() } else { @terrain.letter }
}

fn Cell.from_letter(letter: u8) -> Cell? {
  claim every cell: Cell { (result == cell) == (letter == cell.code()) }

  terrain = try Terrain.all.first_where(it => it.letter[0] == letter.lower_ascii())
  Cell { terrain, is_locked: letter != terrain.letter[0] }
}
