// What `lay` promises, in terms of the painting and the ground alone. Nothing here knows of passes.
part of strips

pub spec fn keeps_promises(painted: Grid, ground: Grid, rules: Rules) -> Bool {
  lays_needed_strips = every spot: Spot { is_mended(painted, ground, rules, spot) }

  has_reason_in_paint = every spot: Spot {
    if is_covered(painted, ground, spot) { may_be_covered(painted, rules, spot) }
  }

  // No strip covers paint that could show without breaking a rule.
  has_no_needless_strip = every spot: Spot {
    if is_covered(painted, ground, spot) {
      would_break_rule(ground, rules, spot, painted.terrain(spot))
    }
  }

  // A strip is water only where no land can link the pair.
  has_no_needless_moat = every spot: Spot {
    if is_covered(painted, ground, spot) and ground.terrain(spot) == :water {
      needs_water(painted, rules, spot)
    }
  }

  lays_needed_strips and has_reason_in_paint and has_no_needless_strip and has_no_needless_moat
}

spec fn is_covered(painted: Grid, ground: Grid, spot: Spot) -> Bool {
  painted.has(spot) and ground.terrain(spot) != painted.terrain(spot)
}

// Whether a cell touches a terrain that it may not, at a side or a corner.
pub spec fn has_forbidden_contact(ground: Grid, rules: Rules, spot: Spot) -> Bool {
  ground.has(spot) and any other: Spot {
    ground.has(other)
      and distance(spot, other) == 1
      and not rules.may_touch(ground.terrain(spot), ground.terrain(other))
  }
}

pub spec fn touches(ground: Grid, spot: Spot, terrain: Terrain) -> Bool {
  opaque

  any other: Spot {
    ground.has(other) and distance(spot, other) == 1 and ground.terrain(other) == terrain
  }
}

// A cell is left touching a terrain that it may not only if nothing links the two, or if there's a
// painted sea cliff, or two locks that leave no room, within two cells.
pub spec fn is_mended(painted: Grid, ground: Grid, rules: Rules, spot: Spot) -> Bool {
  opaque

  if not painted.has(spot) or not has_room(painted, rules, spot) { return true }
  every other: Spot {
    (mine, theirs) = (ground.terrain(spot), ground.terrain(other))
    if painted.has(other) and distance(spot, other) == 1 {
      rules.may_touch(mine, theirs) or not rules.links(mine, theirs)
    }
  }
}

pub spec fn has_room(painted: Grid, rules: Rules, spot: Spot) -> Bool {
  opaque

  (every there: Spot {
    if distance(spot, there) <= 2 { not is_sea_cliff(painted, rules, there) }
  })
    and every a: Spot {
      every b: Spot {
        if distance(spot, a) <= 2 and distance(spot, b) <= 2 {
          not are_cramped_locks(painted, rules, a, b)
        }
      }
    }
}

pub spec fn is_sea_cliff(painted: Grid, rules: Rules, spot: Spot) -> Bool {
  opaque

  painted.has(spot)
    and rules.sea_cliff() == painted.terrain(spot)
    and touches(painted, spot, :water)
}

// Whether two locked cells are too close for the strips that belong between them.
pub spec fn are_cramped_locks(painted: Grid, rules: Rules, a: Spot, b: Spot) -> Bool {
  opaque

  (first, second) = (painted.cell(a), painted.cell(b))
  painted.has(a)
    and painted.has(b)
    and first.is_locked
    and second.is_locked
    and (distance(a, b) > 1 or not rules.may_touch(first.terrain, second.terrain))
    and distance(a, b) <= rules.gap(first.terrain, second.terrain)
}

// Whether a cell would touch a terrain that it may not, if it showed `terrain`.
pub spec fn would_break_rule(ground: Grid, rules: Rules, spot: Spot, terrain: Terrain) -> Bool {
  opaque

  any other: Spot {
    ground.has(other)
      and distance(spot, other) == 1
      and not rules.may_touch(terrain, ground.terrain(other))
  }
}

// A strip may cover a cell only if all of these are true of the painting.
pub spec fn may_be_covered(painted: Grid, rules: Rules, spot: Spot) -> Bool {
  opaque

  (any there: Spot { is_crowded_by(painted, rules, spot, there) })
    and (any there: Spot {
      distance(spot, there) <= 1 and has_forbidden_contact(painted, rules, there)
    })
    and if is_at_sea_cliff(painted, rules, spot) {
      any there: Spot {
        distance(spot, there) <= 2 and is_locked_beach(painted, rules, there)
      }
    }
}

// Whether `there` is too close for the strips that belong between the two, and won't give way.
pub spec fn is_crowded_by(painted: Grid, rules: Rules, spot: Spot, there: Spot) -> Bool {
  opaque

  (mine, theirs) = (painted.terrain(spot), painted.terrain(there))
  painted.has(there)
    and 1 <= distance(spot, there) <= rules.gap(mine, theirs)
    and (painted.cell(there).is_locked or rules.rank(theirs) < rules.rank(mine))
}

// Whether a cell is crowded by one that no land can link it to.
pub spec fn needs_water(painted: Grid, rules: Rules, spot: Spot) -> Bool {
  opaque

  any there: Spot {
    is_crowded_by(painted, rules, spot, there)
      and not rules.links_by_land(painted.terrain(spot), painted.terrain(there))
  }
}

// Whether a cell is a sea cliff, or water that touches one.
pub spec fn is_at_sea_cliff(painted: Grid, rules: Rules, spot: Spot) -> Bool {
  opaque

  any other: Spot {
    painted.has(other)
      and distance(spot, other) == 1
      and rules.is_sea_cliff_pair(painted.terrain(spot), painted.terrain(other))
  }
}

// Whether a cell is locked, and is neither water nor the terrain that plays the sea cliff.
pub spec fn is_locked_beach(painted: Grid, rules: Rules, spot: Spot) -> Bool {
  opaque

  cell = painted.cell(spot)
  painted.has(spot)
    and cell.is_locked
    and cell.terrain != :water
    and rules.sea_cliff() != cell.terrain
}
