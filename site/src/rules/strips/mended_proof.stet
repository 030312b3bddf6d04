// Proves `is_mended`: why two passes leave no forbidden contact where there's room for strips.
//
// Without a chain, a strip may touch any terrain that it's linked to, so one never causes trouble.
// In a chain, no contact is forbidden if the level changes by at most 1 from cell to cell. The
// first pass brings each cell within reach of the locks, and the second lowers each to within reach
// of the lower cells.
part of strips

// In a chain, no terrain suits a cell just when it touches holders at both the bottom and the top.
spec fn is_pinched(
  ground: Grid,
  rules: Rules,
  pass: Pass,
  spot: Spot,
  low: Spot,
  high: Spot,
) -> Bool {
  opaque

  ground.has(low)
    and distance(spot, low) == 1
    and level(ground, rules, low) == 0
    and ground.has(high)
    and distance(spot, high) == 1
    and level(ground, rules, high) == 3
    and ground.cell(high).is_locked
    and (ground.cell(low).is_locked or pass == :everywhere)
}

spec fn is_stuck(ground: Grid, rules: Rules, pass: Pass, spot: Spot) -> Bool {
  opaque

  any low: Spot {
    any high: Spot { is_pinched(ground, rules, pass, spot, low, high) }
  }
}

proof fn is_in_reach_or_stuck(ground: Grid, rules: Rules, pass: Pass, spot: Spot, chosen: Terrain) {
  require rules.chain_start() is not none and not ground.cell(spot).is_locked
  require is_best_fit(ground, rules, pass, spot, chosen)
  claim is_in_reach(ground, rules, pass, spot, rules.rank(chosen))
    or (chosen == ground.terrain(spot) and is_stuck(ground, rules, pass, spot))

  takes_closest_level(ground, rules, pass, spot, chosen)
  holder_is_firm(ground, rules, pass, spot)
  touching.gaps_in_a_chain(rules, ground.terrain(spot), chosen)

  // Only a neighbor at the top rules out level 1, and only one at the bottom rules out level 2.
  prove is_in_reach(ground, rules, pass, spot, 1)
    or is_in_reach(ground, rules, pass, spot, 2)
    or is_stuck(ground, rules, pass, spot)
}

spec fn is_clear_of_sea_cliffs(ground: Grid, rules: Rules, spot: Spot) -> Bool {
  opaque

  every there: Spot {
    if distance(spot, there) <= 1 { not is_sea_cliff(ground, rules, there) }
  }
}

proof fn pair_makes_a_sea_cliff(ground: Grid, rules: Rules, a: Spot, b: Spot) {
  require ground.has(a) and ground.has(b)
  claim if distance(a, b) <= 1 and rules.is_sea_cliff_pair(ground.terrain(a), ground.terrain(b)) {
    is_sea_cliff(ground, rules, a) or is_sea_cliff(ground, rules, b)
  }
}

// Only a sea cliff lets a cell ignore one that's firm.
proof fn firm_cell_holds(ground: Grid, rules: Rules, pass: Pass, spot: Spot, there: Spot) {
  require ground.has(spot) and is_firm(ground, rules, pass, spot, there)
  require is_clear_of_sea_cliffs(ground, rules, spot) and not is_sea_cliff(ground, rules, there)
  claim holds(ground, rules, pass, spot, there)

  prove every other: Spot {
    if ground.has(other) and distance(spot, other) <= 1 {
      not rules.is_sea_cliff_pair(ground.terrain(spot), ground.terrain(other))
    }
  } by {
    pair_makes_a_sea_cliff(ground, rules, spot, other)
  }

  pair_makes_a_sea_cliff(ground, rules, midpoint(ground, spot, there), there)
  prove if rules.is_sea_cliff_pair(ground.terrain(spot), ground.terrain(there)) {
    has_third_between(ground, spot, there)
  }
}

proof fn sea_cliffs_are_painted(it: Laying, spot: Spot) {
  require it.is_chain()
  claim if is_sea_cliff(it.halfway, it.rules, spot) {
    is_sea_cliff(it.painted, it.rules, spot) and level(it.halfway, it.rules, spot) == 3
  }

  passes_at(it, spot)
  if is_sea_cliff(it.halfway, it.rules, spot) {
    touching.ring_starts_at_water(it.rules)
    ends_are_painted(it, spot)
  }
}

// The lemmas from here on are about `center`, which has room, and `spot`, which is that or touches
// it.
spec fn Laying.is_roomy(self, center: Spot, spot: Spot) -> Bool {
  @is_chain()
    and has_room(@painted, @rules, center)
    and @painted.has(center)
    and @painted.has(spot)
    and distance(center, spot) <= 1
}

spec fn Laying.is_lock(self, spot: Spot) -> Bool {
  @painted.has(spot) and @painted.cell(spot).is_locked
}

proof fn locks_are_in_reach(it: Laying, center: Spot, a: Spot, b: Spot) {
  require it.is_roomy(center, center) and it.is_lock(a) and it.is_lock(b)
  require distance(center, a) <= 2 and distance(center, b) <= 2
  claim are_within(distance(a, b), level(it.painted, it.rules, a), level(it.painted, it.rules, b))

  prove not are_cramped_locks(it.painted, it.rules, a, b)

  pair_makes_a_sea_cliff(it.painted, it.rules, a, b)
  touching.gaps_in_a_chain(it.rules, it.painted.terrain(a), it.painted.terrain(b))
}

proof fn first_pass_reaches(it: Laying, spot: Spot, held: Spot) {
  require it.is_chain() and it.painted.has(spot) and not it.is_lock(spot)
  require it.is_lock(held) and distance(spot, held) <= 2
  require is_clear_of_sea_cliffs(it.painted, it.rules, spot)
    and not is_sea_cliff(it.painted, it.rules, held)
  claim are_within(
    distance(spot, held),
    level(it.halfway, it.rules, spot),
    level(it.painted, it.rules, held),
  ) or is_stuck(it.painted, it.rules, :around_locks, spot)

  firm_cell_holds(it.painted, it.rules, :around_locks, spot, held)
  is_in_reach_or_stuck(it.painted, it.rules, :around_locks, spot, it.halfway.terrain(spot))
}

// Near the center, the first pass is never stuck, since that takes cramped locks.
proof fn reaches_lock(it: Laying, center: Spot, spot: Spot, held: Spot) {
  require it.is_roomy(center, spot) and it.is_lock(held) and distance(spot, held) <= 2
  require distance(center, held) <= 2
    or not (it.is_lock(spot) or is_sea_cliff(it.painted, it.rules, held))
  claim are_within(
    distance(spot, held),
    level(it.halfway, it.rules, spot),
    level(it.painted, it.rules, held),
  )

  if it.is_lock(spot) {
    locks_are_in_reach(it, center, spot, held)
  } else {
    prove every low: Spot {
      every high: Spot {
        not is_pinched(it.painted, it.rules, :around_locks, spot, low, high)
      }
    } by {
      if is_pinched(it.painted, it.rules, :around_locks, spot, low, high) {
        locks_are_in_reach(it, center, low, high)
      }
    }

    first_pass_reaches(it, spot, held)
  }
}

proof fn second_pass_reaches(it: Laying, center: Spot, spot: Spot, there: Spot) {
  require it.is_roomy(center, spot)
    and not it.is_lock(spot)
    and it.painted.has(there)
    and distance(spot, there) <= 2
  require (it.is_lock(there) and distance(center, there) <= 2)
    or level(it.halfway, it.rules, there) < level(it.halfway, it.rules, spot)
  claim are_within(
    distance(spot, there),
    level(it.ground, it.rules, spot),
    level(it.halfway, it.rules, there),
  )
    or (it.ground.terrain(spot) == it.halfway.terrain(spot)
      and is_stuck(it.halfway, it.rules, :everywhere, spot))

  prove every near: Spot {
    if distance(center, near) <= 2 { not is_sea_cliff(it.halfway, it.rules, near) }
  } by {
    sea_cliffs_are_painted(it, near)
  }

  firm_cell_holds(it.halfway, it.rules, :everywhere, spot, there)
  is_in_reach_or_stuck(it.halfway, it.rules, :everywhere, spot, it.ground.terrain(spot))
}

proof fn stays_in_reach_of_lock(it: Laying, center: Spot, spot: Spot, held: Spot) {
  require it.is_roomy(center, spot)
    and it.is_lock(held)
    and distance(spot, held) <= 2
    and distance(center, held) <= 2
  claim are_within(
    distance(spot, held),
    level(it.ground, it.rules, spot),
    level(it.painted, it.rules, held),
  )

  passes_at(it, spot)
  reaches_lock(it, center, spot, held)
  if not it.is_lock(spot) { second_pass_reaches(it, center, spot, held) }
}

// Trouble that's three cells from the center can still pinch a neighbor, but leaves it at level 2.
proof fn pinched_at_level_two(it: Laying, center: Spot, spot: Spot, low: Spot, high: Spot) {
  require it.is_roomy(center, spot) and not it.is_lock(spot)
  require is_pinched(it.halfway, it.rules, :everywhere, spot, low, high)
  claim level(it.halfway, it.rules, spot) == 2 and spot != center
  claim level(it.ground, it.rules, center) >= 1

  passes_at(it, high)
  ends_are_painted(it, low)
  reaches_lock(it, center, spot, high)
  stays_in_reach_of_lock(it, center, center, high)
  prove spot != center by {
    if spot == center { reaches_lock(it, center, low, high) }
  }

  prove not it.is_lock(low) by {
    if it.is_lock(low) { locks_are_in_reach(it, center, low, high) }
  }

  if it.rules.sea_cliff() is none {
    first_pass_reaches(it, low, high)
    prove is_stuck(it.painted, it.rules, :around_locks, low)
    prove every bottom: Spot {
      every top: Spot {
        if is_pinched(it.painted, it.rules, :around_locks, low, bottom, top) {
          level(it.halfway, it.rules, spot) <= 2
        }
      }
    } by {
      reaches_lock(it, center, spot, bottom)
    }
  } else {
    // At level 3, it would be a sea cliff.
    prove not is_sea_cliff(it.painted, it.rules, spot)
    pair_makes_a_sea_cliff(it.painted, it.rules, spot, low)
    touching.gaps_in_a_chain(it.rules, it.painted.terrain(spot), it.painted.terrain(low))
  }
}

// Only a lock raises a cell, and the first pass has already answered those that touch it.
proof fn rises_one_at_most(it: Laying, center: Spot, spot: Spot) {
  require it.is_roomy(center, spot) and not it.is_lock(spot)
  claim level(it.ground, it.rules, spot) <= level(it.halfway, it.rules, spot) + 1

  moves_for_a_holder(it.halfway, it.rules, :everywhere, spot, it.ground.terrain(spot))
  prove every there: Spot {
    if holds(it.halfway, it.rules, :everywhere, spot, there) and distance(spot, there) == 1 {
      level(it.halfway, it.rules, there) <= level(it.halfway, it.rules, spot) + 1
    }
  } by {
    if it.is_lock(there) { reaches_lock(it, center, spot, there) }
  }
}

// Of the center and a neighbor, neither ends more than one level above the other.
proof fn has_no_step(it: Laying, center: Spot, upper: Spot, lower: Spot) {
  require it.is_roomy(center, upper) and it.is_roomy(center, lower)
  require distance(upper, lower) == 1 and (center == upper or center == lower)

  spec top = level(it.ground, it.rules, upper)
  spec bottom = level(it.ground, it.rules, lower)
  claim top <= bottom + 1

  if it.is_lock(upper) {
    stays_in_reach_of_lock(it, center, lower, upper)
  } else if it.ground.terrain(upper) == it.halfway.terrain(upper)
      and is_stuck(it.halfway, it.rules, :everywhere, upper) {
    prove every low: Spot {
      every high: Spot {
        if is_pinched(it.halfway, it.rules, :everywhere, upper, low, high) { top <= bottom + 1 }
      }
    } by {
      pinched_at_level_two(it, center, upper, low, high)
    }
  } else {
    rises_one_at_most(it, center, upper)
    prove every there: Spot {
      if it.painted.has(there) and distance(upper, there) <= 2 {
        top <= level(it.halfway, it.rules, there) + max(distance(upper, there), 1)
      }
    } by {
      if level(it.halfway, it.rules, there) < level(it.halfway, it.rules, upper) {
        second_pass_reaches(it, center, upper, there)
      }
    }

    // Whatever has lowered the one cell is in reach of the other too.
    if bottom < level(it.halfway, it.rules, lower) {
      holder_is_firm(it.halfway, it.rules, :everywhere, lower)
      prove every there: Spot {
        if holds(it.halfway, it.rules, :everywhere, lower, there) {
          top <= level(it.halfway, it.rules, there) + distance(lower, there) + 1
        }
      }

      moves_for_a_holder(it.halfway, it.rules, :everywhere, lower, it.ground.terrain(lower))
    }
  }
}

proof fn gives_way_without_a_chain(it: Laying, spot: Spot, other: Spot) {
  require it.is_valid()
    and it.rules.chain_start() is none
    and it.painted.has(spot)
    and distance(spot, other) == 1

  spec mine = it.ground.terrain(spot)
  claim it.rules.gap(mine, it.ground.terrain(other)) == 0
    or (mine == it.halfway.terrain(spot)
      and if not it.is_lock(spot) and is_firm(it.halfway, it.rules, :everywhere, spot, other) {
        it.rules.gap(mine, it.halfway.terrain(other)) == 0
      })

  if not it.is_lock(spot) {
    prove holds(it.halfway, it.rules, :everywhere, spot, other)
      == is_firm(it.halfway, it.rules, :everywhere, spot, other)
    suits_without_a_chain(it.halfway, it.rules, :everywhere, spot, it.ground.terrain(spot))
  }
}

proof fn leaves_no_gap(it: Laying, spot: Spot, other: Spot) {
  require it.is_valid() and has_room(it.painted, it.rules, spot)
  require it.painted.has(spot) and it.painted.has(other) and distance(spot, other) == 1

  spec mine = it.ground.terrain(spot)
  spec theirs = it.ground.terrain(other)
  claim it.rules.may_touch(mine, theirs) or not it.rules.links(mine, theirs)

  if it.rules.chain_start() is none {
    gives_way_without_a_chain(it, spot, other)
    gives_way_without_a_chain(it, other, spot)
    touching.gap_is_mutual(it.rules, mine, theirs)
  } else {
    has_no_step(it, spot, spot, other)
    has_no_step(it, spot, other, spot)
    touching.gaps_in_a_chain(it.rules, mine, theirs)
  }
}

proof fn mends(it: Laying, spot: Spot) {
  require it.is_valid()
  claim is_mended(it.painted, it.ground, it.rules, spot)

  if it.painted.has(spot) and has_room(it.painted, it.rules, spot) {
    prove every other: Spot {
      (mine, theirs) = (it.ground.terrain(spot), it.ground.terrain(other))
      if it.painted.has(other) and distance(spot, other) == 1 {
        it.rules.may_touch(mine, theirs) or not it.rules.links(mine, theirs)
      }
    } by {
      leaves_no_gap(it, spot, other)
    }
  }
}
