// SVG paths for the marks that lie over the map. One unit is one cell.
import ../rules/grid { Spot }

pub const padlock =
  "m.3 .46h.4v.3h-.4zm.06 0v-.08a.14 .14 0 0 1 .28 0v.08h-.07v-.08a.07 .07 0 0 0 -.14 0v.08z"

pub const hatching = "m0 .5l.5 -.5m.5 0l-1 1m.5 0l.5 -.5"

// Repeats a shape, such as `padlock`, from the top left corner of each cell.
pub fn stamped(shape: Str, spots: [Spot]) -> Text {
  spots.map(spot => "M{spot.x} {spot.y}{shape}").join("")
}

// Draws round a group of cells, leaving out the sides that they share.
pub fn border(spots: [Spot]) -> Text {
  inside = Set.of(spots)
  var path = ""
  for spot in spots {
    if not inside.has(spot.step(:north)) { path.add("M{spot.x} {spot.y}h1") }
    if not inside.has(spot.step(:south)) { path.add("M{spot.x} {spot.y + 1}h1") }
    if not inside.has(spot.step(:west)) { path.add("M{spot.x} {spot.y}v1") }
    if not inside.has(spot.step(:east)) { path.add("M{spot.x + 1} {spot.y}v1") }
  }

  path
}

pub fn grid_lines(width: Int, height: Int) -> Text {
  var path = ""
  for x in 1..width { path.add("M{x} 0v{height}") }
  for y in 1..height { path.add("M0 {y}h{width}") }
  path
}
