// The piece that has the pointer or the focus in a list, whose cells are picked out on the map.
import ../rules/piece { Piece }
import ./painting

var chosen: Piece? = none

pub live spots = if @chosen is some(chosen) { painting.layout.spots_wanting(chosen) } else { [] }

pub fn shine_on(wanted: Piece) { @chosen = wanted }

pub fn turn_off() { @chosen = none }

// A row that's removed hears neither the pointer nor the focus leave, so it awaits this as it
// mounts.
pub fn turn_off_when_gone(shape: Piece) {
  on_exit(() => if @chosen == shape { turn_off() })
  await sleep(forever)
}
