// Returns a row of the badge, with "." for pink and "#" for white.
fn row_of(badge: Badge, y: Int) -> Text {
  start = 16 * (4 + y) + 4
  letters = badge.over(List.filled(256, 0))[start..start + 8].map(color => match color {
    0xff2d95 => "."
    0xffffff => "#"
    else => "?"
  })

  letters.join("")
}

// Artists may hold sheets with these, which Load art has to go on knowing.
test "the ten badges keep their looks" {
  expect List.filled_by(8, y => all.map(it => row_of(it, y)).join(" ")) == [
    "........ ........ ........ ........ ........ ........ ........ ........ ........ ........",
    "....#... ...##... ..###... ..#..#.. ..####.. ...##... ..####.. ...##... ...##... ........",
    "...##... ..#..#.. .....#.. ..#..#.. ..#..... ..#..... .....#.. ..#..#.. ..#..#.. ........",
    "....#... .....#.. ...##... ..#..#.. ..###... ..###... ....#... ...##... ..#..#.. ........",
    "....#... ....#... .....#.. ..####.. .....#.. ..#..#.. ...#.... ..#..#.. ...###.. ........",
    "....#... ...#.... .....#.. .....#.. .....#.. ..#..#.. ...#.... ..#..#.. .....#.. ........",
    "...###.. ..####.. ..###... .....#.. ..###... ...##... ...#.... ...##... ...##... ........",
    "........ ........ ........ ........ ........ ........ ........ ........ ........ ........",
  ]
}

test "a badge leaves the outer four pixels on every side as they were" (badge: Badge) {
  for pixel, color in badge.over(List.filled_by(256, pixel => pixel)) {
    expect (color != pixel) == (pixel % 16 is 4..=11 and pixel / 16 is 4..=11)
  }
}
