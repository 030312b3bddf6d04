import ./helpers { piece_of }
import ./sheet

fn name(wanted: Piece) -> Text { "{of_family(wanted.family())}: {of_shape(wanted)}" }

test "a cell's eight neighbors decide its piece" {
  expect name(piece_of("sss sss sss")) == "Sand: Center"
  expect name(piece_of("www sss sss")) == "Sand on water: North edge"
  expect name(piece_of("ssw ssw www")) == "Sand on water: Outer corner SE"
  expect name(piece_of("ggg ggg sgg")) == "Grass on sand: Inner corner SW"
  expect name(piece_of("gcg gcc gcg")) == "Cliff on grass: West edge, inner corners NE SE"
  expect name(piece_of("www ggs ggs"))
    == "Grass on water and sand: Outer corner NE (water N; sand E)"
}

test "higher ground draws its own border" { expect name(piece_of("ggg ssc sss")) == "Sand: Center" }

test "a corner that an edge has cut off makes no difference" {
  expect piece_of("wsg ggg ggg") == piece_of("sss ggg ggg")
}

test "each outline is named for where it points" {
  expect of_shape(piece_of("ssw ssw ssw")) == "East edge"
  expect of_shape(piece_of("sss sss www")) == "South edge"
  expect of_shape(piece_of("www ssw ssw")) == "Outer corner NE"
  expect of_shape(piece_of("www wss wss")) == "Outer corner NW"
  expect of_shape(piece_of("wss wss www")) == "Outer corner SW"
  expect of_shape(piece_of("www sss www")) == "East-west neck"
  expect of_shape(piece_of("wsw wsw wsw")) == "North-south neck"
  expect of_shape(piece_of("www wsw wsw")) == "North tip"
  expect of_shape(piece_of("www ssw www")) == "East tip"
  expect of_shape(piece_of("wsw wsw www")) == "South tip"
  expect of_shape(piece_of("www wss www")) == "West tip"
  expect of_shape(piece_of("www wsw www")) == "Lone patch"
}

test "no two transitions have the same name" {
  transitions = sheet.pieces().filter(it => not it.is_center())
  expect Set.of(transitions.map(name)).size == transitions.size
}
