// Paints a landscape to start from.
import ./grid { Cell, Grid, Side, Spot }
import ./noise
import ./terrain { Terrain }

pub fn paint(width: Side, height: Side, seed: u32) -> Grid {
  Grid(width, height, spot => {
    hills = 0.7 * rolling(spot, 7, seed) + 0.3 * rolling(spot, 3, seed +% 1)

    // The land sinks toward the map's border, so that there's sea all round it.
    rim = off_center(spot.x, width).pow(4.0) + off_center(spot.y, height).pow(4.0)
    Cell { terrain: terrain_at(hills - 0.8 * rim) }
  })
}

// There's little sand, since the strips make most of the beach.
fn terrain_at(altitude: F64) -> Terrain {
  if altitude < 0.28 { return :water }
  if altitude < 0.32 { return :sand }
  if altitude < 0.58 { :grass } else { :cliff }
}

// Returns 0 for the middle of a side, and nearly 1 for its ends.
fn off_center(at: Int, side: Side) -> F64 { F64((2 * at + 1 - side).abs()) / F64(side) }

// Returns a height from 0 to 1, blended from random ones at posts that are `spacing` cells apart.
fn rolling(spot: Spot, spacing: Int, seed: u32) -> F64 {
  (x, y) = (spot.x / spacing, spot.y / spacing)
  (across, down) = (F64(spot.x % spacing) / F64(spacing), F64(spot.y % spacing) / F64(spacing))
  top = blend(post(x, y, seed), post(x + 1, y, seed), across)
  bottom = blend(post(x, y + 1, seed), post(x + 1, y + 1, seed), across)
  blend(top, bottom, down)
}

fn post(x: Int, y: Int, seed: u32) -> F64 { F64(noise.below(1001, x, y, seed)) / 1000.0 }

fn blend(from: F64, to: F64, share: F64) -> F64 {
  from + (to - from) * share * share * (3.0 - 2.0 * share)
}
