// The terms and the lemmas that the proofs in mended_proof, covered_proof and water_proof share.
part of strips

// One run of the two passes: `halfway` is after the first, and `ground` is after the second, before
// any needless strip is taken away.
spec data Laying { painted: Grid, halfway: Grid, ground: Grid, rules: Rules }

spec fn Laying.is_valid(self) -> Bool {
  opaque

  is_pass(@painted, @halfway, @rules, :around_locks)
    and is_pass(@halfway, @ground, @rules, :everywhere)
}

spec fn Laying.is_chain(self) -> Bool { @is_valid() and @rules.chain_start() is not none }

spec fn Laying.moves_first(self, spot: Spot) -> Bool {
  @halfway.terrain(spot) != @painted.terrain(spot)
}

// In a chain, think of the rank of a cell's terrain as its level.
spec fn level(ground: Grid, rules: Rules, spot: Spot) -> Int { rules.rank(ground.terrain(spot)) }

spec fn are_within(reach: Int, a: Int, b: Int) -> Bool { a - b <= reach and b - a <= reach }

// What the two passes do at one spot.
proof fn passes_at(it: Laying, spot: Spot) {
  require it.is_valid()
  claim it.halfway.width == it.painted.width and it.halfway.height == it.painted.height
  claim if it.painted.has(spot) {
    it.halfway.cell(spot).is_locked == it.painted.cell(spot).is_locked
  }

  claim if it.painted.has(spot) {
    if it.painted.cell(spot).is_locked {
      it.halfway.terrain(spot) == it.painted.terrain(spot)
        and it.ground.terrain(spot) == it.painted.terrain(spot)
    } else {
      is_best_fit(it.painted, it.rules, :around_locks, spot, it.halfway.terrain(spot))
        and is_best_fit(it.halfway, it.rules, :everywhere, spot, it.ground.terrain(spot))
    }
  }
}

// Whether a cell at this level would be within reach of all its holders.
spec fn is_in_reach(ground: Grid, rules: Rules, pass: Pass, spot: Spot, mine: Int) -> Bool {
  opaque

  every there: Spot {
    if holds(ground, rules, pass, spot, there) {
      are_within(distance(spot, there), mine, level(ground, rules, there))
    }
  }
}

proof fn holder_is_firm(ground: Grid, rules: Rules, pass: Pass, spot: Spot) {
  require not ground.cell(spot).is_locked
  claim every there: Spot {
    if holds(ground, rules, pass, spot, there) {
      ground.has(there)
        and 1 <= distance(spot, there) <= 2
        and (ground.cell(there).is_locked
          or (pass == :everywhere and level(ground, rules, there) < level(ground, rules, spot)))
    }
  }
}

// In a chain, a cell goes to the closest level that's in reach, if there's any.
proof fn takes_closest_level(ground: Grid, rules: Rules, pass: Pass, spot: Spot, chosen: Terrain) {
  require rules.chain_start() is not none and not ground.cell(spot).is_locked
  require is_best_fit(ground, rules, pass, spot, chosen)

  spec from = level(ground, rules, spot)
  spec to = rules.rank(chosen)
  claim to == from or is_in_reach(ground, rules, pass, spot, to)
  claim every other in 0..4 {
    if is_in_reach(ground, rules, pass, spot, other) {
      is_in_reach(ground, rules, pass, spot, to) and not (from <= other < to or to < other <= from)
    }
  }

  prove every it: Terrain {
    suits_holders(ground, rules, pass, spot, it)
      == is_in_reach(ground, rules, pass, spot, rules.rank(it))
  } by {
    prove every there: Spot {
      if holds(ground, rules, pass, spot, there) {
        (rules.gap(it, ground.terrain(there)) < distance(spot, there))
          == are_within(distance(spot, there), rules.rank(it), level(ground, rules, there))
      }
    } by {
      touching.gaps_in_a_chain(rules, it, ground.terrain(there))
    }
  }

  touching.gaps_in_a_chain(rules, ground.terrain(spot), chosen)
  prove every it: Terrain {
    if is_in_reach(ground, rules, pass, spot, rules.rank(it)) {
      is_in_reach(ground, rules, pass, spot, to)
        and not (from <= rules.rank(it) < to or to < rules.rank(it) <= from)
    }
  } by {
    touching.gaps_in_a_chain(rules, ground.terrain(spot), it)
  }

  touching.ranks_are_filled(rules)
}

// A cell moves only as far as one of its holders makes it.
proof fn moves_for_a_holder(ground: Grid, rules: Rules, pass: Pass, spot: Spot, chosen: Terrain) {
  require rules.chain_start() is not none and not ground.cell(spot).is_locked
  require is_best_fit(ground, rules, pass, spot, chosen)

  spec from = level(ground, rules, spot)
  spec to = rules.rank(chosen)
  claim if to < from {
    any there: Spot {
      holds(ground, rules, pass, spot, there)
        and to == level(ground, rules, there) + distance(spot, there)
    }
  }

  claim if to > from {
    any there: Spot {
      holds(ground, rules, pass, spot, there)
        and to == level(ground, rules, there) - distance(spot, there)
    }
  }

  claim chosen == ground.terrain(spot) or (to != from and 1 <= to <= 2)

  takes_closest_level(ground, rules, pass, spot, chosen)
  touching.gaps_in_a_chain(rules, ground.terrain(spot), chosen)
  prove if to < from { not is_in_reach(ground, rules, pass, spot, to + 1) }
  prove if to > from { not is_in_reach(ground, rules, pass, spot, to - 1) }
}

// A strip is never at either end of a chain, so the first pass makes no sea cliff.
proof fn ends_are_painted(it: Laying, spot: Spot) {
  require it.is_chain() and it.painted.has(spot)
  claim it.halfway.terrain(spot) == it.painted.terrain(spot)
    or 1 <= level(it.halfway, it.rules, spot) <= 2

  if not it.painted.cell(spot).is_locked {
    moves_for_a_holder(it.painted, it.rules, :around_locks, spot, it.halfway.terrain(spot))
  }
}

// Without a chain, a cell always suits its holders, and if it has changed, any other cell too.
proof fn suits_without_a_chain(
  ground: Grid,
  rules: Rules,
  pass: Pass,
  spot: Spot,
  chosen: Terrain,
) {
  require rules.chain_start() is none and not ground.cell(spot).is_locked
  require is_best_fit(ground, rules, pass, spot, chosen)

  spec mine = ground.terrain(spot)
  spec suits_any = every other: Terrain { rules.gap(chosen, other) == 0 }
  claim suits_any or (chosen == mine and suits_holders(ground, rules, pass, spot, mine))

  prove every there: Spot {
    if holds(ground, rules, pass, spot, there)
        and rules.gap(mine, ground.terrain(there)) >= distance(spot, there) {
      suits_any
    }
  } by {
    theirs = ground.terrain(there)
    touching.one_link_is_enough(rules, mine, theirs)
    prove every link: Terrain {
      if rules.links(mine, link) and rules.gap(mine, link) == 0 and rules.gap(link, theirs) == 0 {
        suits_holders(ground, rules, pass, spot, link)
      }
    } by {
      touching.link_suits_all(rules, mine, link, theirs)
    }

    touching.link_suits_all(rules, mine, chosen, theirs)
  }
}

// A cell that touches both of two that are 2 apart.
spec fn midpoint(ground: Grid, a: Spot, b: Spot) -> Spot {
  opaque

  require ground.has(a) and ground.has(b)
  claim ground.has(result)
  claim if distance(a, b) == 2 { distance(a, result) == 1 and distance(result, b) == 1 }

  Spot { x: (a.x + b.x) / 2, y: (a.y + b.y) / 2 }
}
