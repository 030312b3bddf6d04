// SVG paths for the marks that lie over the map. One unit is one cell.
import ../rules/grid { Spot }

// It's in a corner, so that it doesn't hide the mark of a missing tile.
pub const padlock =
  "m.6 .68h.32v.24h-.32zm.04 0v-.06a.12 .12 0 0 1 .24 0v.06h-.06v-.06a.06 .06 0 0 0 -.12 0v.06z"

pub const hatching = "m0 .5l.5 -.5m.5 0l-1 1m.5 0l.5 -.5"

// Repeats a shape, such as `padlock`, from the top left corner of each cell.
pub fn stamped(shape: Str, spots: [Spot]) -> Text {
  spots.map(spot => "M{spot.x} {spot.y}{shape}").join("")
}

// Draws round a group of cells, leaving out the sides that they share.
pub fn border(spots: [Spot]) -> Text {
  inside = Set.of(spots)
  var path = ""
  for spot in spots {
    if not inside.has(spot.step(:north)) { path.add("M{spot.x} {spot.y}h1") }
    if not inside.has(spot.step(:south)) { path.add("M{spot.x} {spot.y + 1}h1") }
    if not inside.has(spot.step(:west)) { path.add("M{spot.x} {spot.y}v1") }
    if not inside.has(spot.step(:east)) { path.add("M{spot.x + 1} {spot.y}v1") }
  }

  path
}

// Covers the map, with a hole at each of these cells. The holes are wound the other way.
pub fn all_but(spots: [Spot], width: Int, height: Int) -> Text {
  "M0 0h{width}v{height}h-{width}z{stamped("v1h1v-1z", spots)}"
}

pub fn grid_lines(width: Int, height: Int) -> Text {
  var path = ""
  for x in 1..width { path.add("M{x} 0v{height}") }
  for y in 1..height { path.add("M0 {y}h{width}") }
  path
}
