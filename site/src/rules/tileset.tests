import ./helpers { piece_of, random_art }

test "taking pieces out leaves the centers, and those that have art" {
  var tileset = Tileset.starter()
  tileset.add_art(random_art([1, 25]))
  tileset.set(sheet.pieces(), false)
  expect tileset.transitions.keys() == [piece_of("wsw wsw wsw")]
  expect tileset.art == random_art([1, 25]) and tileset.has(Piece.center(:sand))
}
