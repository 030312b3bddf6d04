// What a pass does to each cell, in the words that the claims use.
part of strips

spec fn Relation.follows(self, rules: Rules, mine: Terrain, other: Terrain) -> Bool {
  @is_joined == rules.links(mine, other)
    and @gap == rules.gap(mine, other)
    and @gives_way == (rules.rank(other) < rules.rank(mine))
}

spec fn Holder.describes(self, ground: Grid, from: Spot) -> Bool {
  ground.has(@spot) and @terrain == ground.terrain(@spot) and @distance == distance(from, @spot)
}

spec fn suits_all(terrain: Terrain, holders: [Holder], rules: Rules) -> Bool {
  opaque

  every holder in holders { rules.gap(terrain, holder.terrain) < holder.distance }
}

// Whether `there` is in reach of `spot`, and won't give way to it.
spec fn is_firm(ground: Grid, rules: Rules, pass: Pass, spot: Spot, there: Spot) -> Bool {
  opaque

  is_lower = rules.rank(ground.terrain(there)) < rules.rank(ground.terrain(spot))
  ground.has(there)
    and distance(spot, there) <= 2
    and (ground.cell(there).is_locked or (pass == :everywhere and is_lower))
}

// Whether a cell that touches both has a terrain other than `spot`'s.
spec fn has_third_between(ground: Grid, spot: Spot, there: Spot) -> Bool {
  opaque

  any third: Spot {
    ground.has(third)
      and distance(spot, third) == 1
      and distance(third, there) == 1
      and ground.terrain(third) != ground.terrain(spot)
  }
}

// Whether `spot` may ignore `there`, in a ring where it can make a sea cliff with `partner`.
spec fn is_spared(ground: Grid, spot: Spot, partner: Terrain, there: Spot) -> Bool {
  if touches(ground, spot, partner) {
    ground.terrain(there) == partner or not ground.cell(there).is_locked
  } else {
    ground.terrain(there) == partner and not has_third_between(ground, spot, there)
  }
}

// Whether `there` makes a demand of `spot`.
spec fn holds(ground: Grid, rules: Rules, pass: Pass, spot: Spot, there: Spot) -> Bool {
  opaque

  is_firm(ground, rules, pass, spot, there) and every partner: Terrain {
    if rules.is_sea_cliff_pair(ground.terrain(spot), partner) {
      not is_spared(ground, spot, partner, there)
    }
  }
}

spec fn suits_holders(
  ground: Grid,
  rules: Rules,
  pass: Pass,
  spot: Spot,
  terrain: Terrain,
) -> Bool {
  opaque

  every there: Spot {
    if holds(ground, rules, pass, spot, there) {
      rules.gap(terrain, ground.terrain(there)) < distance(spot, there)
    }
  }
}

// Of two strips that could cover `mine`, the closer is better, and then one that isn't water.
spec fn is_as_good(rules: Rules, mine: Terrain, chosen: Terrain, other: Terrain) -> Bool {
  if chosen == :water and other != :water {
    rules.gap(mine, chosen) < rules.gap(mine, other)
  } else {
    rules.gap(mine, chosen) <= rules.gap(mine, other)
  }
}

// A cell changes only if it doesn't suit its holders and a linked terrain would, and then to the
// best.
spec fn is_best_fit(ground: Grid, rules: Rules, pass: Pass, spot: Spot, chosen: Terrain) -> Bool {
  opaque

  mine = ground.terrain(spot)
  if chosen == mine {
    return suits_holders(ground, rules, pass, spot, mine) or every it: Terrain {
      not (rules.links(mine, it) and suits_holders(ground, rules, pass, spot, it))
    }
  }

  not suits_holders(ground, rules, pass, spot, mine)
    and rules.links(mine, chosen)
    and suits_holders(ground, rules, pass, spot, chosen)
    and every it: Terrain {
      if rules.links(mine, it) and suits_holders(ground, rules, pass, spot, it) {
        is_as_good(rules, mine, chosen, it)
      }
    }
}

spec fn is_pass(before: Grid, after: Grid, rules: Rules, pass: Pass) -> Bool {
  after.width == before.width and after.height == before.height and every spot: Spot {
    if before.has(spot) {
      if before.cell(spot).is_locked {
        after.cell(spot) == before.cell(spot)
      } else {
        not after.cell(spot).is_locked
          and is_best_fit(before, rules, pass, spot, after.terrain(spot))
      }
    }
  }
}

// Whether each cell that changed went back to its paint, and may touch all of its neighbors.
spec fn only_uncovers(before: Grid, after: Grid, painted: Grid, rules: Rules) -> Bool {
  after.width == before.width and after.height == before.height and every spot: Spot {
    if before.has(spot) and after.cell(spot) != before.cell(spot) {
      after.cell(spot) == painted.cell(spot) and not has_forbidden_contact(after, rules, spot)
    }
  }
}
