// Proves `may_be_covered`: why each strip answers something in the painting.
//
// A pass changes a cell only for a holder that's too close, and if that holder is itself a strip,
// the first pass laid it for a lock.
part of strips

spec fn pushes(ground: Grid, rules: Rules, pass: Pass, spot: Spot, there: Spot) -> Bool {
  holds(ground, rules, pass, spot, there)
    and ground.has(there)
    and 1 <= distance(spot, there) <= rules.gap(ground.terrain(spot), ground.terrain(there))
    and (ground.cell(there).is_locked
      or (pass == :everywhere and level(ground, rules, there) < level(ground, rules, spot)))
}

spec fn Laying.has_reason(self, spot: Spot) -> Bool {
  (any there: Spot { is_crowded_by(@painted, @rules, spot, there) }) and any there: Spot {
    distance(spot, there) <= 1 and has_forbidden_contact(@painted, @rules, there)
  }
}

proof fn changes_when_pushed(it: Laying, spot: Spot) {
  require it.is_valid() and it.painted.has(spot)
  claim if it.moves_first(spot) {
    any there: Spot { pushes(it.painted, it.rules, :around_locks, spot, there) }
  }

  claim if it.ground.terrain(spot) != it.halfway.terrain(spot) {
    any there: Spot { pushes(it.halfway, it.rules, :everywhere, spot, there) }
  }

  passes_at(it, spot)
}

proof fn only_a_beach_pushes_a_sea_cliff(
  ground: Grid,
  rules: Rules,
  pass: Pass,
  spot: Spot,
  there: Spot,
) {
  require pushes(ground, rules, pass, spot, there)
  claim if is_at_sea_cliff(ground, rules, spot) {
    distance(spot, there) == 1 and is_locked_beach(ground, rules, there)
  }

  touching.sea_cliff_joins_ends(rules, ground.terrain(spot), ground.terrain(there))
}

proof fn pushing_neighbor_is_forbidden(
  ground: Grid,
  rules: Rules,
  pass: Pass,
  spot: Spot,
  there: Spot,
) {
  require pushes(ground, rules, pass, spot, there)
  claim if distance(spot, there) == 1 {
    not rules.may_touch(ground.terrain(spot), ground.terrain(there))
  }
}

// A cell between the two ends of a chain can't suit both, unless it makes a sea cliff with one.
proof fn middle_is_forbidden(ground: Grid, rules: Rules, a: Spot, middle: Spot, b: Spot) {
  require ground.has(a) and ground.has(middle) and ground.has(b)
  require distance(a, middle) == 1 and distance(middle, b) == 1

  spec first = ground.terrain(a)
  spec between = ground.terrain(middle)
  spec last = ground.terrain(b)

  require rules.gap(first, last) == 2

  claim has_forbidden_contact(ground, rules, middle)
    or (rules.is_sea_cliff_pair(first, last) and (between == first or between == last))

  prove not (rules.may_link(first, between) and rules.may_link(between, last))
  touching.sea_cliff_joins_ends(rules, first, last)
}

proof fn first_pass_covers_for_a_reason(it: Laying, spot: Spot) {
  require it.is_valid() and it.painted.has(spot) and it.moves_first(spot)
  claim it.has_reason(spot)
  claim if is_at_sea_cliff(it.painted, it.rules, spot) {
    has_forbidden_contact(it.painted, it.rules, spot) and any there: Spot {
      distance(spot, there) == 1 and is_locked_beach(it.painted, it.rules, there)
    }
  }

  changes_when_pushed(it, spot)
  prove every there: Spot {
    if pushes(it.painted, it.rules, :around_locks, spot, there) {
      it.has_reason(spot)
        and if is_at_sea_cliff(it.painted, it.rules, spot) {
          has_forbidden_contact(it.painted, it.rules, spot)
            and distance(spot, there) == 1
            and is_locked_beach(it.painted, it.rules, there)
        }
    }
  } by {
    only_a_beach_pushes_a_sea_cliff(it.painted, it.rules, :around_locks, spot, there)
    if distance(spot, there) == 2 {
      pushes_past_a_third(it.painted, it.rules, :around_locks, spot, there)
      prove every middle: Spot {
        if is_third(it.painted, it.rules, spot, middle, there) {
          has_forbidden_contact(it.painted, it.rules, middle)
        }
      } by {
        middle_is_forbidden(it.painted, it.rules, spot, middle, there)
      }
    }
  }
}

// Whether `middle` touches both, and in a ring has the terrain of neither.
spec fn is_third(ground: Grid, rules: Rules, a: Spot, middle: Spot, b: Spot) -> Bool {
  (first, between, last) = (ground.terrain(a), ground.terrain(middle), ground.terrain(b))
  ground.has(middle)
    and distance(a, middle) == 1
    and distance(middle, b) == 1
    and if rules.is_sea_cliff_pair(first, last) { between != first and between != last }
}

proof fn pushes_past_a_third(ground: Grid, rules: Rules, pass: Pass, spot: Spot, there: Spot) {
  require ground.has(spot)
    and pushes(ground, rules, pass, spot, there)
    and distance(spot, there) == 2
  claim any middle: Spot { is_third(ground, rules, spot, middle, there) }

  if not rules.is_sea_cliff_pair(ground.terrain(spot), ground.terrain(there)) {
    prove is_third(ground, rules, spot, midpoint(ground, spot, there), there)
  }
}

// The second pass changes a cell for one that's still as it was painted.
proof fn pushed_by_paint(it: Laying, spot: Spot, there: Spot) {
  require it.is_valid()
    and it.painted.has(spot)
    and pushes(it.halfway, it.rules, :everywhere, spot, there)
  require not it.moves_first(spot) and not it.moves_first(there)
  claim it.has_reason(spot)

  passes_at(it, there)
  prove is_crowded_by(it.painted, it.rules, spot, there)
  if distance(spot, there) == 2 {
    pushes_past_a_third(it.halfway, it.rules, :everywhere, spot, there)
    prove every middle: Spot {
      if is_third(it.halfway, it.rules, spot, middle, there) {
        has_forbidden_contact(it.painted, it.rules, middle)
      }
    } by {
      middle_is_forbidden(it.painted, it.rules, spot, middle, there)
      if it.moves_first(middle) { first_pass_covers_for_a_reason(it, middle) }
    }
  }
}

// The second pass changes a cell for a strip, which the first laid for a lock.
proof fn pushed_by_a_strip(it: Laying, spot: Spot, there: Spot) {
  require it.is_valid()
    and it.painted.has(spot)
    and pushes(it.halfway, it.rules, :everywhere, spot, there)
  require not it.moves_first(spot) and it.moves_first(there)
  claim it.has_reason(spot)

  (mine, under, strip) =
    (it.painted.terrain(spot), it.painted.terrain(there), it.halfway.terrain(there))
  passes_at(it, there)
  touching.gap_is_mutual(it.rules, mine, strip)
  prove it.rules.chain_start() is not none by {
    if it.rules.chain_start() is none {
      suits_without_a_chain(it.painted, it.rules, :around_locks, there, strip)
    }
  }

  moves_for_a_holder(it.painted, it.rules, :around_locks, there, strip)
  holder_is_firm(it.painted, it.rules, :around_locks, there)
  touching.gaps_in_a_chain(it.rules, mine, strip)
  prove it.rules.rank(mine) == 3 and it.rules.rank(strip) == 1 and distance(spot, there) == 1

  // Either the lock has raised the strip from level 0, or it's at level 0 itself.
  prove every held: Spot {
    (top, reach) = (level(it.painted, it.rules, held), distance(there, held))
    if holds(it.painted, it.rules, :around_locks, there, held)
        and 1 == if it.rules.rank(under) == 0 { top - reach } else { top + reach } {
      it.has_reason(spot)
    }
  } by {
    touching.gaps_in_a_chain(it.rules, under, it.painted.terrain(held))
    touching.gaps_in_a_chain(it.rules, mine, it.painted.terrain(held))
    prove is_crowded_by(it.painted, it.rules, spot, there)
      or is_crowded_by(it.painted, it.rules, spot, held)
    pushing_neighbor_is_forbidden(it.painted, it.rules, :around_locks, there, held)
    prove has_forbidden_contact(it.painted, it.rules, there)
  }
}

proof fn sea_cliff_stays(it: Laying, spot: Spot, other: Spot) {
  require it.is_valid()
    and it.painted.has(spot)
    and it.painted.has(other)
    and distance(spot, other) == 1
  require it.rules.is_sea_cliff_pair(it.painted.terrain(spot), it.painted.terrain(other))
  claim it.ground.terrain(spot) == it.painted.terrain(spot) or any there: Spot {
    distance(spot, there) <= 2 and is_locked_beach(it.painted, it.rules, there)
  }

  if it.moves_first(spot) {
    first_pass_covers_for_a_reason(it, spot)
  } else if it.moves_first(other) {
    first_pass_covers_for_a_reason(it, other)
  } else {
    // Both ends have come through the first pass, so the second spares them too.
    prove is_at_sea_cliff(it.halfway, it.rules, spot)
    changes_when_pushed(it, spot)
  }
}

proof fn covers_for_a_reason(it: Laying, spot: Spot) {
  require it.is_valid()
    and it.painted.has(spot)
    and it.ground.terrain(spot) != it.painted.terrain(spot)
  claim may_be_covered(it.painted, it.rules, spot)

  prove every other: Spot {
    if it.painted.has(other)
        and distance(spot, other) == 1
        and it.rules.is_sea_cliff_pair(it.painted.terrain(spot), it.painted.terrain(other)) {
      any there: Spot {
        distance(spot, there) <= 2 and is_locked_beach(it.painted, it.rules, there)
      }
    }
  } by {
    sea_cliff_stays(it, spot, other)
  }

  if it.moves_first(spot) {
    first_pass_covers_for_a_reason(it, spot)
  } else {
    changes_when_pushed(it, spot)
    prove every there: Spot {
      if pushes(it.halfway, it.rules, :everywhere, spot, there) { it.has_reason(spot) }
    } by {
      if it.moves_first(there) {
        pushed_by_a_strip(it, spot, there)
      } else {
        pushed_by_paint(it, spot, there)
      }
    }
  }
}
