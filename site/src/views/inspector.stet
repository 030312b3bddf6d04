// Shows how the cell under the pointer came to choose its tile.
import icons { Icon }
import ../rules/grid { Spot }
import ../rules/names
import ../rules/piece { Piece }
import ../rules/sheet
import ../rules/tiling { Tile }
import ../state/painting
import ./tiles { Thumbnail, Tiles }

pub view Inspector() {
  <section class="inspector" aria-label="The cell under the pointer">
    if painting.cursor is some(spot) and painting.painted.has(spot) {
      <Choice spot={spot}/>
    } else {
      <p class="muted">
        "Drag on the map to paint. Point at a cell to see how its eight neighbors chose its tile."
      </p>
    }
  </section>
}

view Choice(spot: Spot) {
  tile = painting.layout.tiles[painting.painted.index_of(spot)]
  wanted = tile.piece()

  <Tiles class="neighbors" aria-hidden="true" tiles={neighborhood(spot)} columns={3}/>
  <Icon name={icons.arrow_right}/>
  <Thumbnail shape={wanted}/>
  <div>
    <strong>"{names.of_family(wanted.family())}: {names.of_shape(wanted)}"</strong>
    <p class="muted">"x {spot.x}, y {spot.y} · {origin(spot)}"</p>
  </div>
  if painting.layout.forbidden_contacts.has(spot) {
    <span class="badge warning">"Breaks a rule"</span>
  }
  match tile {
    :drawn(_) => <span class="badge">"Tile {sheet.number_of(wanted)}"</span>
    :missing(_) => <span class="badge missing">"Wants tile {sheet.number_of(wanted)}"</span>
  }
}

// Returns a plain tile for the cell and for each of its neighbors, row by row.
fn neighborhood(middle: Spot) -> List<Tile> {
  ground = painting.layout.ground
  List.filled_by(9, i => {
    spot = ground.nearest(Spot { x: middle.x + i % 3 - 1, y: middle.y + i / 3 - 1 })
    Tile.drawn(Piece.center(ground.at(spot).terrain))
  })
}

fn origin(spot: Spot) -> Text {
  painted = painting.painted.at(spot)
  if painted.is_locked { return "locked as {painted.terrain.name}" }
  if painting.layout.ground.at(spot) == painted { return "painted {painted.terrain.name}" }
  "a strip over painted {painted.terrain.name}"
}
