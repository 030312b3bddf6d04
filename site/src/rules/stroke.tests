import ./helpers { grid_of }

// Drags sand along a path, and returns the map's rows.
fn dragged(rows: Str, shape: Shape, path: [(Int, Int)]) -> Text {
  painted = grid_of(rows)
  var stroke = Stroke(shape, :paint(:sand), Spot { x: path[0].0, y: path[0].1 }, painted)
  for (x, y) in path[1..] { stroke.move_to(Spot { x, y }, painted) }
  stroke.applied_to(painted).rows().join(" ")
}

test "a brush is round" {
  expect dragged("www www www", :brush(1), [(1, 1)]) == "www wsw www"
  expect dragged("www www www", :brush(2), [(1, 1)]) == "www wss wss"
  expect dragged("www www www", :brush(3), [(1, 1)]) == "wsw sss wsw"
  expect dragged("wwww wwww wwww wwww", :brush(4), [(1, 1)]) == "wssw ssss ssss wssw"
}

test "a line reaches its end, one side at a time" (x: i8, y: i8) {
  end = Spot { x, y }
  spots = line(Spot { x: 3, y: -2 }, end)
  expect spots.last() == end
  for i in 1..spots.size {
    expect sides.any(side => spots[i - 1].step(side) == spots[i])
  }
}

test "a box covers only where the drag ended" {
  expect dragged("www www www", :box, [(2, 2), (-4, -4), (1, 1)]) == "www wss wss"
}

test "a fill doesn't leak through a corner, or follow the pointer" {
  expect dragged("wwg wgw gww", :fill, [(0, 0), (2, 2)]) == "ssg sgw gww"
  expect dragged("ww", :fill, [(5, 0)]) == "ww"
}
