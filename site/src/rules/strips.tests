import ./grid { Cell }
import ./helpers { grid_of, numbered_rules, random_grid, rules_of }
import ./touching { Pair, all_pairs }

fn laid(rows: Str, pairs: Str = "ws sg gc") -> Text {
  lay(grid_of(rows), rules_of(pairs)).rows().join(" ")
}

fn count_forbidden(ground: Grid, rules: Rules) -> Int {
  ground.spots().count(spot => is_in_forbidden_contact(ground, rules, spot))
}

test "a strip is cut from the higher ground, at corners too" {
  expect laid("wwggg") == "wwsgg"
  expect laid("wcccc") == "wsgcc"
  expect laid("wgg ggg ggg") == "wsg ssg ggg"
}

test "a locked cell pushes the strip to the other side" {
  expect laid("wwwGg") == "wwsGg"
  expect laid("wwwCc") == "wsgCc"
  expect laid("wwwgC") == "wwsgC"
}

test "terrains that may touch get no strip" { expect laid("wwcc", pairs: "ws sg gc wc") == "wwcc" }

test "a forbidden contact is left where locks leave no room, or nothing joins the terrains" {
  expect laid("wWGg") == "wWGg"
  expect laid("WgC") == "WgC"
  expect laid("wwcc", pairs: "ws sg") == "wwcc"
  expect count_forbidden(grid_of("wWGg"), Rules.usual()) == 2
  expect count_forbidden(grid_of("ws sg"), Rules.usual()) == 2
}

// In a ring, each terrain touches two others, so there are two kinds of strip for one pair. Rings
// have their own tests, below.
fn is_ring(rules: Rules) -> Bool {
  Terrain.all.all(a => Terrain.all.count(b => a != b and rules.may_touch(a, b)) == 2)
}

fn joins_all(rules: Rules) -> Bool {
  all_pairs.all(pair => rules.between(pair.low, pair.high) is not none)
}

fn locks_leave_room(painted: Grid, rules: Rules) -> Bool {
  locked = painted.spots().filter(it => painted.at(it).is_locked)
  locked.all(a => locked.all(b => {
    gap = rules.between(painted.at(a).terrain, painted.at(b).terrain)?.size else 0
    a == b or gap < max((a.x - b.x).abs(), (a.y - b.y).abs())
  }))
}

test "no forbidden contact is left wherever there's room for strips" (seed: u64) {
  painted = random_grid(seed, locks: Int(seed % 5))
  for number in 0..64 {
    rules = numbered_rules(number)
    if joins_all(rules) and not is_ring(rules) and locks_leave_room(painted, rules) {
      expect count_forbidden(lay(painted, rules), rules) == 0
    }
  }
}

test "a strip is only laid beside a forbidden contact" (seed: u64) {
  painted = random_grid(seed, locks: Int(seed % 5))
  for number in 0..64 {
    rules = numbered_rules(number)
    ground = lay(painted, rules)
    forbidden = painted.spots().filter(it => is_in_forbidden_contact(painted, rules, it))
    for spot in painted.spots().filter(it => ground.at(it) != painted.at(it)) {
      expect forbidden.any(it => (it.x - spot.x).abs() <= 1 and (it.y - spot.y).abs() <= 1)
    }
  }
}

test "a straight border gets just the strips that the rules name" {
  rules = numbered_rules(each(0..64))
  for pair in all_pairs {
    (low, high) = (pair.low.letter.repeat(4), pair.high.letter.repeat(4))
    strip = (rules.between(pair.low, pair.high) else []).map(it => it.letter).join("")
    expected = if rules.gives_way(pair.high, pair.low) {
      "{low}{strip}{high[strip.size..]}"
    } else {
      "{low[strip.size..]}{strip}{high}"
    }

    expect lay(grid_of("{low}{high}"), rules).rows() == [expected]
  }
}

// A ring of rules, as README.md gives it: a chain, and the pair that joins its ends.
data Ring { rules: Rules, chain: Rules, sea_cliff_pair: Pair }

fn rings() -> List<Ring> {
  [("ws sg gc", Terrain.cliff), ("wg sg sc", Terrain.cliff), ("ws sc gc", Terrain.grass)].map(
    ((chain, high)) => Ring {
      rules: rules_of("{chain} w{high.letter}"),
      chain: rules_of(chain),
      sea_cliff_pair: Pair { low: :water, high },
    }
  )
}

fn are_within(cells: Int, a: Spot, b: Spot) -> Bool {
  (a.x - b.x).abs() <= cells and (a.y - b.y).abs() <= cells
}

fn spots_touching(painted: Grid, mine: Terrain, other: Terrain) -> List<Spot> {
  painted.spots().filter(it => painted.at(it).terrain == mine and painted.neighbors(it).has(other))
}

fn Ring.sea_cliffs(self, painted: Grid) -> List<Spot> {
  spots_touching(painted, @sea_cliff_pair.high, @sea_cliff_pair.low)
}

test "there are no other rings" {
  rules = numbered_rules(each(0..64))
  expect is_ring(rules) == rings().any(it => it.rules == rules)
}

test "a ring gives the same ground as its chain, if no sea cliff is painted" (seed: u64) {
  drawn = random_grid(seed, locks: Int(seed % 5))
  for ring in rings() {
    painted = drawn.marked(ring.sea_cliffs(drawn), :paint(:sand))
    expect lay(painted, ring.rules).rows() == lay(painted, ring.chain).rows()
  }
}

test "a ring leaves a forbidden contact only within two cells of a sea cliff" (seed: u64) {
  for ring in rings() {
    for painted in [random_grid(seed), random_grid(seed, locks: 1 + Int(seed % 8))] {
      if not locks_leave_room(painted, ring.chain) { continue }
      (ground, sea_cliffs) = (lay(painted, ring.rules), ring.sea_cliffs(painted))
      for spot in ground.spots().filter(it => is_in_forbidden_contact(ground, ring.rules, it)) {
        expect sea_cliffs.any(it => are_within(2, it, spot))
      }
    }
  }
}

test "a sea cliff and its water stay as painted, unless a lock pushes a strip onto either" (
  seed: u64,
) {
  painted = random_grid(seed, locks: Int(seed % 5))
  locks = painted.spots().filter(it => painted.at(it).is_locked)
  for ring in rings() {
    ground = lay(painted, ring.rules)
    sea = spots_touching(painted, ring.sea_cliff_pair.low, ring.sea_cliff_pair.high)
    shore = sea + ring.sea_cliffs(painted)
    pushed = shore.filter(spot => {
      beside = locks.filter(it => are_within(1, it, spot)).map(it => painted.at(it).terrain)
      beside.any(it => not ring.rules.may_touch(it, painted.at(spot).terrain))
    })

    for spot in shore.filter(it => ground.at(it) != painted.at(it) and not pushed.has(it)) {
      across = pushed.filter(it => painted.at(it).terrain != painted.at(spot).terrain)
      expect across.any(it => are_within(1, it, spot))
    }
  }
}

test "a lock leaves a sea cliff alone, unless it needs a strip there" {
  expect laid("wwwcCc", pairs: "ws sg gc wc") == "wwwcCc"
  expect laid("wWwccc", pairs: "ws sg gc wc") == "wWwccc"
  expect laid("Gwwccc", pairs: "ws sg gc wc") == "Gswccc"
  expect laid("gGwccc", pairs: "ws sg gc wc") == "gGsgcc"
}

test "without locks, every strip is one that the rules name for the terrain under it" (seed: u64) {
  painted = random_grid(seed)
  for number in 0..64 {
    rules = numbered_rules(number)
    ground = lay(painted, rules)
    for spot in painted.spots().filter(it => ground.at(it) != painted.at(it)) {
      (under, strip) = (painted.at(spot).terrain, ground.at(spot).terrain)
      others = Terrain.all.filter(it => rules.gives_way(under, it))
      expect others.any(it => (rules.between(under, it) else []).has(strip))
    }
  }
}

test "locking one side of a straight border pushes the named strips to the other" {
  rules = numbered_rules(each(0..64))
  for pair in all_pairs {
    (low, high) = (pair.low.letter.repeat(4), pair.high.letter.repeat(4))
    (locked_low, locked_high) = (low.upper_ascii(), high.upper_ascii())
    strip = (rules.between(pair.low, pair.high) else []).map(it => it.letter).join("")
    expect lay(grid_of("{locked_low}{high}"), rules).rows()
      == ["{locked_low}{strip}{high[strip.size..]}"]
    expect lay(grid_of("{low}{locked_high}"), rules).rows()
      == ["{low[strip.size..]}{strip}{locked_high}"]
  }
}

test "taking any one cell of strip away leaves a forbidden contact" (seed: u64) {
  painted = random_grid(seed, locks: Int(seed % 20))
  for number in 0..64 {
    rules = numbered_rules(number)
    ground = lay(painted, rules)
    for spot in painted.spots().filter(it => ground.at(it) != painted.at(it)) {
      expect is_in_forbidden_contact(
        ground.marked([spot], :paint(painted.at(spot).terrain)),
        rules,
        spot,
      )
    }
  }
}

test "no strip answers paint that another strip has covered" {
  expect laid("wgc", pairs: "ws sg sc") == "wsc"
}

test "no strip is laid behind a border that's locked on both sides" {
  painted = each("wwwWCccc", "wwwSCccc", "cccGWwww")
  expect laid(painted) == painted
}

test "a desert gets no moat, unless only water may touch it" {
  (pairs, painted, shown) = each(
    ("ws sg gc wg wc", "sssccc", "sssgcc"),
    ("ws sg gc wg wc", "sssCcc", "ssgCcc"),
    ("ws sg gc wg wc", "wwsscc", "wwssgc"),
    ("ws gc wg sc wc", "sssggg", "ssscgg"),
    ("ws sg wg sc wc", "gggccc", "gggscc"),
    ("ws wg wc", "sssccc", "ssswcc"),
  )
  ground = lay(grid_of("{painted} {painted} {painted}"), rules_of(pairs))
  expect ground.rows() == [shown, shown, shown]
  expect count_forbidden(ground, rules_of(pairs)) == 0
}

test "where either of two lands could link a pair, and the rules aren't a ring, the lower does" {
  expect laid("wwwsss", pairs: "sg gc wg sc wc") == "wwwgss"
  expect laid("wwwggg", pairs: "ws sg gc sc wc") == "wwwsgg"
  expect laid("wwwccc", pairs: "ws sg gc wg sc") == "wwwscc"
}

// Whether a player could get from one terrain to the other without crossing water.
fn can_walk(rules: Rules, from: Terrain, to: Terrain) -> Bool {
  land = Terrain.all.filter(it => it != :water)
  land.any(it => rules.may_touch(from, it) and rules.may_touch(it, to))
}

test "land is flooded only near other land that there's no dry way to" (seed: u64) {
  painted = random_grid(seed, locks: Int(seed % 20))
  land = painted.spots().filter(it => painted.at(it).terrain != :water)
  for number in 0..64 {
    rules = numbered_rules(number)
    ground = lay(painted, rules)
    for spot in land.filter(it => ground.at(it).terrain == :water) {
      near = land.filter(it => are_within(2, it, spot)).map(it => painted.at(it).terrain)
      expect near.any(it => not can_walk(rules, painted.at(spot).terrain, it))
    }
  }
}

test "a forbidden contact can lie two cells from cramped locks, and strips go on beyond that" {
  expect laid("GcCgggww SgWgggww") == "GcCggsww SgWggsww"
  expect is_in_forbidden_contact(grid_of("GcC SgW"), Rules.usual(), Spot { x: 0, y: 1 })
}

// Random maps have few locks, and are never one cell wide.
test "every small map with no sea cliff has the same ground in a ring as in its chain" {
  set_time_limit(120s)
  ring = each(rings())
  (width, height) = each((1, 1), (4, 1), (1, 3), (2, 2))
  for number in 0..1 << (3 * width * height) {
    painted = Grid(width, height, spot => {
      digit = (number >> (3 * (spot.y * width + spot.x))) % 8
      Cell { terrain: Terrain.all[digit % 4], is_locked: digit >= 4 }
    })

    ground = lay(painted, ring.rules)
    if ring.sea_cliffs(painted).is_empty() { expect ground == lay(painted, ring.chain) }
  }
}
