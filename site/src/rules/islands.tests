test "a landscape of the usual size has land, with sea in its corners" {
  painted = paint(32, 26, u32(each(0..40)))
  expect painted.cells.count(cell => cell.terrain == :grass) > 30
  expect painted.cells.first()?.terrain == :water and painted.cells.last()?.terrain == :water
}
