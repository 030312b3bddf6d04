// The piece that's being pointed at in a list, whose cells are picked out on the map.
import ../rules/piece { Piece }
import ./painting

var chosen: Piece? = none

pub live spots = if @chosen is some(chosen) { painting.layout.spots_wanting(chosen) } else { [] }

pub fn shine_on(wanted: Piece) { @chosen = wanted }

pub fn turn_off() { @chosen = none }
