// The marks that lie over the map: its grid, strips, locks and forbidden contacts, and the brush.
import ../art/paths
import ../rules/stroke
import ../state/painting
import ../state/spotlight

var shows_grid = false
var shows_strips = false

pub view Overlay() {
  live painted = painting.painted
  live locks = @painted.spots().filter(spot => @painted.at(spot).is_locked)
  live strips =
    @painted.spots().filter(spot => painting.layout.ground.at(spot) != @painted.at(spot))
  live diameter = if painting.shape is some(:brush(cells)) { cells } else { 1 }

  <svg class="overlay" viewBox="0 0 {@painted.width} {@painted.height}" aria-hidden="true">
    if @shows_grid {
      <path class="grid-lines" d={paths.grid_lines(@painted.width, @painted.height)}/>
    }
    if @shows_strips {
      <path class="strips" d={paths.stamped(paths.hatching, @strips)}/>
    }
    <path class="locks" d={paths.stamped(paths.padlock, @locks)}/>
    <path class="forbidden-contacts" d={paths.border(painting.layout.forbidden_contacts)}/>
    if not spotlight.spots.is_empty() {
      <path class="shade" d={paths.all_but(spotlight.spots, @painted.width, @painted.height)}/>
      <path class="spotlight" d={paths.border(spotlight.spots)}/>
    }
    if painting.cursor is some(spot) {
      <path class="cursor" d={paths.border(stroke.disc(spot, @diameter))}/>
    }
  </svg>
}

pub view OverlaySwitches() {
  <label><input type="checkbox" role="switch" checked={edit @shows_grid}/>"Grid"</label>
  <label>
    <input type="checkbox" role="switch" checked={edit @shows_strips}/>"Automatic strips"
  </label>
}
