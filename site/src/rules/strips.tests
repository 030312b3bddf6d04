import ./helpers { grid_of, numbered_rules, random_grid, rules_of }
import ./touching { all_pairs }

fn laid(rows: Str, pairs: Str = "ws sg gc") -> Text {
  lay(grid_of(rows), rules_of(pairs)).rows().join(" ")
}

fn count_clashing(ground: Grid, rules: Rules) -> Int {
  ground.spots().count(spot => is_clashing(ground, rules, spot))
}

test "a strip is cut from the higher ground, at corners too" {
  expect laid("wwggg") == "wwsgg"
  expect laid("wcccc") == "wsgcc"
  expect laid("wgg ggg ggg") == "wsg ssg ggg"
}

test "a locked cell pushes the strip to the other side" {
  expect laid("wwwGg") == "wwsGg"
  expect laid("wwwCc") == "wsgCc"
  expect laid("wwwgC") == "wwsgC"
}

test "terrains that may touch get no strip" { expect laid("wwcc", pairs: "ws sg gc wc") == "wwcc" }

test "a clash is left where locks leave no room, or nothing joins the terrains" {
  expect laid("wWGg") == "wWGg"
  expect laid("WgC") == "WgC"
  expect laid("wwcc", pairs: "ws sg") == "wwcc"
  expect count_clashing(grid_of("wWGg"), Rules.usual()) == 2
  expect count_clashing(grid_of("ws sg"), Rules.usual()) == 2
}

// In a ring, each terrain touches two others, so there are two kinds of strip for one pair.
fn is_ring(rules: Rules) -> Bool {
  Terrain.all.all(a => Terrain.all.count(b => a != b and rules.may_touch(a, b)) == 2)
}

fn joins_all(rules: Rules) -> Bool {
  all_pairs.all(pair => rules.between(pair.low, pair.high) is not none)
}

fn locks_leave_room(painted: Grid, rules: Rules) -> Bool {
  locked = painted.spots().filter(it => painted.at(it).is_locked)
  locked.all(a => locked.all(b => {
    gap = rules.between(painted.at(a).terrain, painted.at(b).terrain)?.size else 0
    a == b or gap < max((a.x - b.x).abs(), (a.y - b.y).abs())
  }))
}

test "no forbidden contact is left wherever there's room for strips" (seed: u64) {
  painted = random_grid(seed, locks: Int(seed % 5))
  for number in 0..64 {
    rules = numbered_rules(number)
    if joins_all(rules) and not is_ring(rules) and locks_leave_room(painted, rules) {
      expect count_clashing(lay(painted, rules), rules) == 0
    }
  }
}

test "a strip is only laid beside a forbidden contact" (seed: u64) {
  painted = random_grid(seed, locks: Int(seed % 5))
  for number in 0..64 {
    rules = numbered_rules(number)
    ground = lay(painted, rules)
    clashing = painted.spots().filter(it => is_clashing(painted, rules, it))
    for spot in painted.spots().filter(it => ground.at(it) != painted.at(it)) {
      expect clashing.any(it => (it.x - spot.x).abs() <= 1 and (it.y - spot.y).abs() <= 1)
    }
  }
}

test "a straight border gets just the strips that the rules name" {
  rules = numbered_rules(each(0..64))
  for pair in all_pairs {
    (low, high) = (pair.low.letter.repeat(4), pair.high.letter.repeat(4))
    strip = (rules.between(pair.low, pair.high) else []).map(it => it.letter).join("")
    expected = if rules.gives_way(pair.high, pair.low) {
      "{low}{strip}{high[strip.size..]}"
    } else {
      "{low[strip.size..]}{strip}{high}"
    }

    expect lay(grid_of("{low}{high}"), rules).rows() == [expected]
  }
}
