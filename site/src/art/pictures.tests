import ../rules/helpers { piece_of }

fn pixel(rows: Str, x: Int, y: Int) -> Color { of_piece(piece_of(rows))[y * tile_size + x] }

fn is_open(color: Color, ground: Terrain) -> Bool {
  color == shades_of(ground).base or color == shades_of(ground).dark
}

test "the lower terrain shows on the side that the piece is named for" {
  expect is_open(pixel("sss ggg ggg", 8, 0), :sand) and is_open(pixel("sss ggg ggg", 8, 15), :grass)
  expect is_open(pixel("ggs ggs ggs", 15, 8), :sand) and is_open(pixel("ggs ggs ggs", 0, 8), :grass)
  expect is_open(pixel("ggg ggg sgg", 0, 15), :sand) and is_open(pixel("ggg ggg sgg", 0, 0), :grass)
}

test "a junction shows both of its lower terrains" {
  expect is_open(pixel("www ggs ggs", 15, 15), :sand)
  expect of_piece(piece_of("www ggs ggs"))[..5 * tile_size].has(foam)
}

test "every piece can be drawn, and only a missing one is pink" {
  for shape in sheet.pieces() {
    expect not of_tile(:drawn(shape)).has(missing_pink)
    expect of_tile(:missing(shape)).count(it => it == missing_pink) > 60
  }
}
