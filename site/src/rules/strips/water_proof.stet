// Proves `needs_water`: why a strip is water only where no land can link the pair.
//
// Without a chain, any land that links the pair would suit the cell, and be chosen first. In a
// chain, a cell moves only toward a holder, so it stops at water only if that lies between them.
part of strips

spec fn Laying.floods(self, spot: Spot) -> Bool {
  @is_valid()
    and @painted.has(spot)
    and @painted.terrain(spot) != :water
    and @ground.terrain(spot) == :water
}

proof fn land_is_chosen_first(ground: Grid, rules: Rules, pass: Pass, spot: Spot, theirs: Terrain) {
  spec mine = ground.terrain(spot)

  require rules.chain_start() is none and is_best_fit(ground, rules, pass, spot, :water)
  require mine != :water and rules.gap(mine, theirs) > 0

  claim not rules.links_by_land(mine, theirs)

  if rules.links_by_land(mine, theirs) {
    touching.one_land_link_is_enough(rules, mine, theirs)
    prove every link: Terrain {
      if rules.links(mine, link) and rules.gap(mine, link) == 0 and rules.gap(link, theirs) == 0 {
        suits_holders(ground, rules, pass, spot, link)
      }
    } by {
      touching.link_suits_all(rules, mine, link, theirs)
    }
  }
}

proof fn floods_without_a_chain(it: Laying, spot: Spot, there: Spot) {
  require it.floods(spot) and it.rules.chain_start() is none
  require is_crowded_by(it.painted, it.rules, spot, there)
  claim not it.rules.links_by_land(it.painted.terrain(spot), it.painted.terrain(there))

  if it.moves_first(spot) {
    // A strip suits any cell, so the second pass leaves it alone.
    suits_without_a_chain(it.painted, it.rules, :around_locks, spot, it.halfway.terrain(spot))
    changes_when_pushed(it, spot)
    land_is_chosen_first(it.painted, it.rules, :around_locks, spot, it.painted.terrain(there))
  } else {
    land_is_chosen_first(it.halfway, it.rules, :everywhere, spot, it.painted.terrain(there))
  }
}

// Whether `there` crowds a cell from the far side of water in the chain.
spec fn Laying.is_across_water(self, spot: Spot, there: Spot) -> Bool {
  (mine, theirs) = (level(@painted, @rules, spot), level(@painted, @rules, there))
  is_crowded_by(@painted, @rules, spot, there)
    and (mine < @rules.rank(:water) < theirs or theirs < @rules.rank(:water) < mine)
}

// A cell moves two levels only for a neighbor that's painted at the other end of the chain.
proof fn far_end_is_painted(it: Laying, spot: Spot) {
  require it.floods(spot) and it.is_chain()
  require not are_within(1, level(it.painted, it.rules, spot), it.rules.rank(:water))
  claim any there: Spot { it.is_across_water(spot, there) }

  spec far_end = 3 - level(it.painted, it.rules, spot)
  ends_are_painted(it, spot)
  if it.halfway.terrain(spot) == :water {
    moves_for_a_holder(it.painted, it.rules, :around_locks, spot, :water)
    prove every there: Spot {
      if holds(it.painted, it.rules, :around_locks, spot, there)
          and level(it.painted, it.rules, there) == far_end {
        it.is_across_water(spot, there)
      }
    } by {
      touching.gaps_in_a_chain(it.rules, it.painted.terrain(spot), it.painted.terrain(there))
    }
  } else {
    moves_for_a_holder(it.halfway, it.rules, :everywhere, spot, :water)
    prove every there: Spot {
      if holds(it.halfway, it.rules, :everywhere, spot, there)
          and level(it.halfway, it.rules, there) == far_end {
        it.is_across_water(spot, there)
      }
    } by {
      touching.gaps_in_a_chain(it.rules, it.painted.terrain(spot), it.painted.terrain(there))
    }
  }
}

proof fn floods_in_a_chain(it: Laying, spot: Spot) {
  require it.floods(spot) and it.is_chain()
  claim any there: Spot { it.is_across_water(spot, there) }

  if are_within(1, level(it.painted, it.rules, spot), it.rules.rank(:water)) {
    ends_are_painted(it, spot)
    moves_for_a_holder(it.halfway, it.rules, :everywhere, spot, :water)

    // Water isn't at an end, so a cell that's next to it can only be crowded from the far side.
    prove 1 <= it.rules.rank(:water) <= 2
    covers_for_a_reason(it, spot)
    touching.gaps_in_a_chain(it.rules, it.painted.terrain(spot), :water)
    prove every there: Spot {
      if is_crowded_by(it.painted, it.rules, spot, there) { it.is_across_water(spot, there) }
    } by {
      touching.gaps_in_a_chain(it.rules, it.painted.terrain(spot), it.painted.terrain(there))
    }
  } else {
    far_end_is_painted(it, spot)
  }
}

proof fn floods_for_a_reason(it: Laying, spot: Spot) {
  require it.floods(spot)
  claim needs_water(it.painted, it.rules, spot)

  spec mine = it.painted.terrain(spot)
  if it.rules.chain_start() is none {
    covers_for_a_reason(it, spot)
    prove every there: Spot {
      if is_crowded_by(it.painted, it.rules, spot, there) {
        not it.rules.links_by_land(mine, it.painted.terrain(there))
      }
    } by {
      floods_without_a_chain(it, spot, there)
    }
  } else {
    floods_in_a_chain(it, spot)
    prove every there: Spot {
      if it.is_across_water(spot, there) {
        not it.rules.links_by_land(mine, it.painted.terrain(there))
      }
    } by {
      touching.water_parts_a_chain(it.rules, mine, it.painted.terrain(there))
      touching.water_parts_a_chain(it.rules, it.painted.terrain(there), mine)
    }
  }
}
