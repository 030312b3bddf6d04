// Which cells a drag covers.
import ./grid { Grid, Mark, Spot }
import ./piece { sides }

pub type Diameter = Int where 1 <= it <= 7

pub type Shape = brush(Diameter) | box | fill

// A drag so far. Its spots may run off the map.
pub type Stroke { shape: Shape, mark: Mark, start: Spot, last: Spot, covered: Set<Spot> = Set() }

pub fn Stroke.new(shape: Shape, mark: Mark, start: Spot, painted: Grid) -> Stroke {
  var stroke = Stroke { shape, mark, start, last: start }
  stroke.move_to(start, painted)
  stroke
}

pub fn Stroke.move_to(edit self, spot: Spot, painted: Grid) {
  match @shape {
    // A quick pointer skips cells, so the brush follows a line from where it last was.
    :brush(diameter) => for step in line(@last, spot) {
      for touched in disc(step, diameter) { @covered.add(touched) }
    }
    :box => @covered = Set.of(painted.spots().filter(it => is_in_box(it, @start, spot)))
    :fill => if @covered.is_empty() { @covered = region(painted, @start) }
  }

  @last = spot
}

pub fn Stroke.applied_to(self, painted: Grid) -> Grid { painted.marked(@covered.keys(), @mark) }

// Returns the cells under a round brush. An even one reaches further to the right and down.
pub fn disc(center: Spot, diameter: Diameter) -> List<Spot> {
  reach = (diameter - 1) / 2
  var spots = List<Spot>()
  for row in 0..diameter {
    for column in 0..diameter {
      // These are in half cells from the middle, and the disc is shrunk a little to look round.
      (across, down) = (2 * column + 1 - diameter, 2 * row + 1 - diameter)
      if across * across + down * down <= max(diameter * diameter - 2, 0) {
        spots.push(Spot { x: center.x - reach + column, y: center.y - reach + row })
      }
    }
  }

  spots
}

// Each step is to a side and never to a corner, since cells that meet only at a corner don't join.
fn line(from: Spot, to: Spot) -> List<Spot> {
  (across, down) = ((to.x - from.x).abs(), (to.y - from.y).abs())
  var at = from, spots: List<Spot> = [from]
  for _ in 0..across + down {
    (gone_across, gone_down) = ((at.x - from.x).abs(), (at.y - from.y).abs())
    if (2 * gone_across + 1) * down < (2 * gone_down + 1) * across {
      at.x += (to.x - from.x).clamp(-1, 1)
    } else {
      at.y += (to.y - from.y).clamp(-1, 1)
    }

    spots.push(at)
  }

  spots
}

fn is_in_box(spot: Spot, a: Spot, b: Spot) -> Bool {
  min(a.x, b.x) <= spot.x <= max(a.x, b.x) and min(a.y, b.y) <= spot.y <= max(a.y, b.y)
}

// Returns the cells that were painted like this one, and are joined to it by their sides.
fn region(painted: Grid, start: Spot) -> Set<Spot> {
  var found = Set<Spot>(), waiting: List<Spot> = [start]
  while waiting.pop() is some(spot) {
    if not painted.has(spot) or found.has(spot) { continue }
    if painted.at(spot).terrain != painted.at(start).terrain { continue }
    found.add(spot)
    for side in sides { waiting.push(spot.step(side)) }
  }

  found
}
