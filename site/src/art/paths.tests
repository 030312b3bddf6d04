test "a border has a line on just the sides that part a marked cell from an unmarked one" {
  for marks in 0..512 {
    spots = List
      .filled_by(9, i => Spot { x: i % 3, y: i / 3 })
      .filter(it => (marks >> (3 * it.y + it.x)) % 2 == 1)
    var expected = List<Text>()
    for y in 0..=3 {
      for x in 0..=3 {
        is_marked = spots.has(Spot { x, y })
        if is_marked != spots.has(Spot { x, y: y - 1 }) { expected.push("{x} {y}h1") }
        if is_marked != spots.has(Spot { x: x - 1, y }) { expected.push("{x} {y}v1") }
      }
    }

    expect border(spots).split('M').map(line => "{line}")[1..].sorted() == expected.sorted()
  }
}
