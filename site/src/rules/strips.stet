// Lays strips of an intermediate terrain between terrains that may not touch.
//
// A cell that holds its ground makes a demand of those within two cells of it: each has to be a
// terrain that leaves room for the strips in between. Locked cells hold their ground first, and
// then the terrain that doesn't give way. A pass reads one grid and writes another, so the order in
// which it visits the cells makes no difference. Last, any strip that turns out not to be needed is
// taken away again.
//
// A ring of rules gets the strips of its chain, apart from where a sea cliff is painted.
import ./grid { Direction, Grid, Spot, distance }
import ./terrain { Terrain }
import ./touching { Pair, Rules, land_first }

part strips/promises
part strips/pass_specs
part strips/laying
part strips/mended_proof
part strips/covered_proof
part strips/water_proof

const deepest_strip = 2

// A cell that holds its ground, and how many steps away it is.
data Holder { spot: Spot, terrain: Terrain, distance: Int }

// What the rules say about one terrain and another. These are looked up for every two cells that
// are near each other, so they're worked out in advance. `gap` is how many cells of strip go
// between the two, and is 0 if nothing joins them.
data Relation { is_joined: Bool, gap: Int, gives_way: Bool }

type Relations { rows: List<List<Relation>>, sea_cliff_pair: Pair?, rules: ProofOnly<Rules> }
  claim every mine: Terrain {
    every other: Terrain {
      @rows.get(Int(mine)) is some(row)
        and row.get(Int(other)) is some(relation)
        and relation.follows(@rules, mine, other)
    }
  }
  claim every mine: Terrain {
    every other: Terrain {
      (@sea_cliff_pair?.partner_of(mine) == other) == @rules.is_sea_cliff_pair(mine, other)
    }
  }

type Pass = around_locks | everywhere

// Returns the ground that's tiled: what was painted, with the strips laid over it.
pub fn lay(painted: Grid, rules: Rules) -> Grid {
  claim result.width == painted.width and result.height == painted.height

  // An automatic strip never overwrites a locked cell, and never adds or removes a lock.
  claim every i, cell in painted.cells {
    if cell.is_locked { result.cells[i] == cell } else { not result.cells[i].is_locked }
  }

  claim keeps_promises(painted, result, rules)

  relations = Relations(rules)
  halfway = run_pass(painted, relations, :around_locks)
  var ground = run_pass(halfway, relations, :everywhere)

  spec laying = Laying { painted, halfway, ground, rules }
  prove every spot: Spot { is_mended(painted, ground, rules, spot) } by { mends(laying, spot) }
  prove every spot: Spot {
    if painted.has(spot) and ground.terrain(spot) != painted.terrain(spot) {
      may_be_covered(painted, rules, spot)
    }
  } by {
    covers_for_a_reason(laying, spot)
  }

  prove every spot: Spot {
    if painted.has(spot) and ground.terrain(spot) == :water {
      painted.terrain(spot) == :water or needs_water(painted, rules, spot)
    }
  } by {
    floods_for_a_reason(laying, spot)
  }

  remove_needless(edit ground, painted, rules)

  // The claim about locks goes by a cell's index, and `remove_needless` goes by its spot.
  prove every i, cell in painted.cells {
    spot = painted.spot_of(i)
    painted.has(spot) and painted.cell(spot) == cell and ground.cell(spot) == ground.cells[i]
  }

  ground
}

fn Relations.new(rules: Rules) -> Relations {
  claim identical(result.rules, rules)

  links = rules.for_strips()
  proof touching.strips_are_alike(rules, links)
  Relations {
    rows: Terrain.all.map(mine => Terrain.all.map(other => Relation(links, mine, other))),
    sea_cliff_pair: rules.sea_cliff_pair(),
    rules: proof_only(rules),
  }
}

fn Relation.new(rules: Rules, mine: Terrain, other: Terrain) -> Relation {
  proved require rules.sea_cliff() is none
  claim result.follows(rules, mine, other)

  between = rules.between(mine, other)
  Relation {
    is_joined: between is not none,
    gap: between?.size else 0,
    gives_way: rules.gives_way(mine, other),
  }
}

fn Relations.get(self, mine: Terrain, other: Terrain) -> Relation {
  claim result.follows(@rules, mine, other)

  @rows[Int(mine)][Int(other)]
}

fn run_pass(ground: Grid, relations: Relations, pass: Pass) -> Grid {
  claim is_pass(ground, result, relations.rules, pass)
  claim every i, cell in ground.cells {
    if cell.is_locked { result.cells[i] == cell } else { not result.cells[i].is_locked }
  }

  ground.with_unlocked(spot => terrain_for(ground, spot, relations, pass))
}

fn terrain_for(ground: Grid, spot: Spot, relations: Relations, pass: Pass) -> Terrain {
  claim is_best_fit(ground, relations.rules, pass, spot, result)

  mine = ground.at(spot).terrain
  var holders = holders_near(ground, spot, relations, pass)
  if relations.sea_cliff_pair?.partner_of(mine) is some(partner) {
    spare_sea_cliff(edit holders, ground, spot, partner)
  }

  // The list now has just the cells that make a demand of this one.
  prove every holder in holders {
    holder.describes(ground, spot) and holds(ground, relations.rules, pass, spot, holder.spot)
  }

  prove every there: Spot {
    if holds(ground, relations.rules, pass, spot, there) {
      any holder in holders { holder.spot == there }
    }
  }

  prove every it: Terrain {
    suits_all(it, holders, relations.rules)
      == suits_holders(ground, relations.rules, pass, spot, it)
  }

  best_fit(mine, holders, relations)
}

fn holders_near(ground: Grid, spot: Spot, relations: Relations, pass: Pass) -> List<Holder> {
  claim every holder in result {
    holder.describes(ground, spot) and is_firm(ground, relations.rules, pass, spot, holder.spot)
  }

  claim every there: Spot {
    if is_firm(ground, relations.rules, pass, spot, there) {
      any holder in result { holder.spot == there }
    }
  }

  mine = ground.at(spot).terrain
  var holders = List<Holder>()
  for y in max(spot.y - deepest_strip, 0)..min(spot.y + deepest_strip + 1, ground.height) {
    for x in max(spot.x - deepest_strip, 0)..min(spot.x + deepest_strip + 1, ground.width) {
      invariant every seen: Spot {
        if (seen.y < y or (seen.y == y and seen.x < x))
            and is_firm(ground, relations.rules, pass, spot, seen) {
          any holder in holders { holder.spot == seen }
        }
      }

      there = Spot { x, y }
      other = ground.at(there)
      if other.is_locked or (pass == :everywhere and relations.get(mine, other.terrain).gives_way) {
        holders.push(Holder { spot: there, terrain: other.terrain, distance: steps(spot, there) })
      }
    }
  }

  holders
}

// A diagonal counts as one step.
fn steps(from: Spot, to: Spot) -> Int {
  claim result == distance(from, to)

  max((to.x - from.x).abs(), (to.y - from.y).abs())
}

// Drops the holders whose demands would put a strip between a cell and `partner`, which is the
// terrain that makes a sea cliff with it.
fn spare_sea_cliff(edit holders: List<Holder>, ground: Grid, spot: Spot, partner: Terrain) {
  proved require every holder in holders { holder.describes(ground, spot) }
  proved require every holder in holders {
    holder.terrain != ground.terrain(spot) or ground.cell(holder.spot).is_locked
  }

  proved require partner != ground.terrain(spot)
  claim every holder in holders { (old holders).has(holder) }
  claim every holder in old holders {
    holders.has(holder) == not is_spared(ground, spot, partner, holder.spot)
  }

  mine = ground.at(spot).terrain
  if holders.all(it => it.terrain == mine) { return }  // Most cells have nothing to drop.

  // Where the two touch, a strip on either would make a forbidden contact with the other, so only a
  // lock forces one.
  if ground.neighbors(spot).has(partner) {
    prove touches(ground, spot, partner)  // A neighbor that's off the map repeats one that's on it.
    holders.retain(it => it.terrain != partner and ground.at(it.spot).is_locked)
    return
  }

  // From two cells away, the partner only needs room for strips if a third terrain lies between.
  holders.retain(it => it.terrain != partner or is_third_between(ground, spot, it.spot))
}

fn is_third_between(ground: Grid, spot: Spot, there: Spot) -> Bool {
  claim if ground.has(there) and distance(spot, there) > 1 {
    result == has_third_between(ground, spot, there)
  }

  mine = ground.at(spot).terrain
  Direction.all.any(it => steps(spot.step(it), there) == 1 and ground.beside(spot, it) != mine)
}

// Returns the terrain closest to `mine` that suits every holder, and land if that's as close as
// water. If none does, a strip wouldn't help, and the cell stays as it is.
fn best_fit(mine: Terrain, holders: [Holder], relations: Relations) -> Terrain {
  spec rules = relations.rules
  claim if suits_all(mine, holders, rules) { result == mine }
  claim result == mine or (rules.links(mine, result) and suits_all(result, holders, rules))
  claim every it: Terrain {
    if rules.links(mine, it) and suits_all(it, holders, rules) {
      suits_all(result, holders, rules) and (result == mine or is_as_good(rules, mine, result, it))
    }
  }

  if suits(mine, holders, relations) { return mine }
  joined = land_first.filter(it => relations.get(mine, it).is_joined)
  fitting = joined.filter(it => suits(it, holders, relations))
  fitting.min_by(it => relations.get(mine, it).gap) else mine
}

fn suits(mine: Terrain, holders: [Holder], relations: Relations) -> Bool {
  claim result == suits_all(mine, holders, relations.rules)

  holders.all(holder => relations.get(mine, holder.terrain).gap < holder.distance)
}

// A pass makes room for a whole strip, even if a lock is in its way or another strip covers what it
// was for. Where two cells could each show their paint but not both, the first one does. The claims
// here are the whole proof that no strip is needless.
fn remove_needless(edit ground: Grid, painted: Grid, rules: Rules) {
  proved require ground.width == painted.width and ground.height == painted.height
  claim terminates
  claim only_uncovers(old ground, ground, painted, rules)
  claim every spot: Spot {
    if painted.has(spot) and ground.terrain(spot) != painted.terrain(spot) {
      would_break_rule(ground, rules, spot, painted.terrain(spot))
    }
  }

  var covered = painted.spots().filter(it => ground.at(it).terrain != painted.at(it).terrain)
  loop {
    invariant only_uncovers(old ground, ground, painted, rules)
    invariant every it in covered { painted.has(it) }
    invariant every it: Spot {
      if painted.has(it) and ground.terrain(it) != painted.terrain(it) { covered.has(it) }
    }

    decreases covered.size

    var needed = List<Spot>()
    for i, spot in covered {
      invariant only_uncovers(old ground, ground, painted, rules)
      invariant needed.size <= i
      invariant every it in needed { painted.has(it) }
      invariant every it: Spot {
        if painted.has(it) and ground.terrain(it) != painted.terrain(it) {
          needed.has(it) or covered[i..].has(it)
        }
      }

      invariant if needed.size == i {
        every it in needed { would_break_rule(ground, rules, it, painted.terrain(it)) }
      }

      paint = painted.at(spot)
      if could_show(ground, rules, spot, paint.terrain) {
        ground.put(spot, paint)
      } else {
        needed.push(spot)
      }
    }

    prove if needed.size == covered.size {
      every it: Spot {
        if needed.has(it) { would_break_rule(ground, rules, it, painted.terrain(it)) }
      }
    }

    if needed.size == covered.size { return }
    covered = needed
  }
}

fn could_show(ground: Grid, rules: Rules, spot: Spot, mine: Terrain) -> Bool {
  claim result == not would_break_rule(ground, rules, spot, mine)

  Direction.all.all(toward => {
    there = spot.step(toward)
    not ground.has(there) or rules.may_touch(mine, ground.at(there).terrain)
  })
}

// Whether a cell touches a terrain that it may not. Once the strips are laid, it still can where no
// strip links the two, where locks leave no room for one, or near a sea cliff.
pub fn is_in_forbidden_contact(ground: Grid, rules: Rules, spot: Spot) -> Bool {
  claim result == has_forbidden_contact(ground, rules, spot)

  mine = ground.at(spot).terrain
  Direction.all.any(toward => not rules.may_touch(mine, ground.beside(spot, toward)))
}
