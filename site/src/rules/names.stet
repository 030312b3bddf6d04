// What an artist would call each piece.
import ./grid { Direction }
import ./piece { Family, Piece }

// Returns a name such as "Sand on water" or "Grass on water and sand".
pub fn of_family(family: Family) -> Text {
  match family.under.map(it => it.name) {
    [] => family.terrain.label
    [a, b, c] => "{family.terrain.label} on {a}, {b} and {c}"
    under => "{family.terrain.label} on {under.join(" and ")}"
  }
}

// Returns a name such as "North edge, inner corner SE", which no other shape in its family has.
pub fn of_shape(wanted: Piece) -> Text {
  inner = wanted.inner_corners()
  notches = "{if inner.size == 1 { "corner" } else { "corners" }} {initials(inner)}"
  shape = if inner.is_empty() {
    "{outline(wanted)}"
  } else if wanted.edges().is_empty() {
    "Inner {notches}"
  } else {
    "{outline(wanted)}, inner {notches}"
  }

  if wanted.family().under.size > 1 { "{shape} ({whereabouts(wanted)})" } else { shape }
}

// The artist draws each look of a center separately, so it has a name such as "Center 2".
pub fn of_picture(wanted: Piece) -> Text {
  if wanted.is_center() { "{of_shape(wanted)} {wanted.look + 1}" } else { of_shape(wanted) }
}

fn outline(wanted: Piece) -> Str {
  edges = wanted.edges()
  outline_with(edges.has(:north), edges.has(:east), edges.has(:south), edges.has(:west))
}

table outline_with(north: Bool, east: Bool, south: Bool, west: Bool) -> Str {
  false | false | false | false => "Center"
  true  | false | false | false => "North edge"
  false | true  | false | false => "East edge"
  false | false | true  | false => "South edge"
  false | false | false | true  => "West edge"
  true  | true  | false | false => "Outer corner NE"
  false | true  | true  | false => "Outer corner SE"
  false | false | true  | true  => "Outer corner SW"
  true  | false | false | true  => "Outer corner NW"
  true  | false | true  | false => "East-west neck"
  false | true  | false | true  => "North-south neck"
  true  | true  | false | true  => "North tip"
  true  | true  | true  | false => "East tip"
  false | true  | true  | true  => "South tip"
  true  | false | true  | true  => "West tip"
  true  | true  | true  | true  => "Lone patch"
}

// Says where each lower terrain shows, as in "water N; sand E SW".
fn whereabouts(wanted: Piece) -> Text {
  open = wanted.edges() + wanted.inner_corners()
  parts = wanted.family().under.map(lower => {
    "{lower.name} {initials(open.filter(it => wanted.showing(it) == lower))}"
  })

  parts.join("; ")
}

fn initials(directions: [Direction]) -> Text { directions.map(it => it.initials).join(" ") }
