// Lays strips of an intermediate terrain between terrains that may not touch.
//
// A cell that holds its ground makes a demand of those within two cells of it: each has to be a
// terrain that leaves room for the strips in between. Locked cells hold their ground first, and
// then the terrain that doesn't give way. A pass reads one grid and writes another, so the order in
// which it visits the cells makes no difference.
//
// A ring of rules gets the strips of its chain, apart from where its shortcut is painted.
import ./grid { Direction, Grid, Spot, distance }
import ./terrain { Terrain }
import ./touching { Pair, Rules }

const deepest_strip = 2

// A cell that holds its ground, and how many steps away it is.
data Holder { spot: Spot, terrain: Terrain, distance: Int }

// What the rules say about one terrain and another. These are looked up for every two cells that
// are near each other, so they're worked out in advance. `gap` is how many cells of strip go
// between the two, and is 0 if nothing joins them.
data Relation { is_joined: Bool, gap: Int, gives_way: Bool }
type Relations { rows: List<List<Relation>>, shortcut: Pair? }

type Pass = around_locks | everywhere

// Returns the ground that's tiled: what was painted, with the strips laid over it.
pub fn lay(painted: Grid, rules: Rules) -> Grid {
  claim result.width == painted.width and result.height == painted.height

  // An automatic strip never overwrites a locked cell, and never adds or removes a lock.
  claim every i, cell in painted.cells {
    if cell.is_locked { result.cells[i] == cell } else { not result.cells[i].is_locked }
  }

  relations = Relations(rules)
  run_pass(run_pass(painted, relations, :around_locks), relations, :everywhere)
}

fn Relations.new(rules: Rules) -> Relations {
  links = rules.for_strips()
  Relations {
    rows: Terrain.all.map(mine => Terrain.all.map(other => Relation(links, mine, other))),
    shortcut: rules.shortcut(),
  }
}

fn Relation.new(rules: Rules, mine: Terrain, other: Terrain) -> Relation {
  between = rules.between(mine, other)
  Relation {
    is_joined: between is not none,
    gap: between?.size else 0,
    gives_way: rules.gives_way(mine, other),
  }
}

fn Relations.get(self, mine: Terrain, other: Terrain) -> Relation { @rows[Int(mine)][Int(other)] }

fn run_pass(ground: Grid, relations: Relations, pass: Pass) -> Grid {
  ground.with_unlocked(spot => {
    mine = ground.at(spot).terrain
    var holders = holders_near(ground, spot, relations, pass)
    if relations.shortcut?.partner_of(mine) is some(partner) {
      spare_shortcut(edit holders, ground, spot, partner)
    }

    best_fit(mine, holders, relations)
  })
}

fn holders_near(ground: Grid, spot: Spot, relations: Relations, pass: Pass) -> List<Holder> {
  mine = ground.at(spot).terrain
  var holders = List<Holder>()
  for y in max(spot.y - deepest_strip, 0)..min(spot.y + deepest_strip + 1, ground.height) {
    for x in max(spot.x - deepest_strip, 0)..min(spot.x + deepest_strip + 1, ground.width) {
      there = Spot { x, y }
      other = ground.at(there)
      if other.is_locked or (pass == :everywhere and relations.get(mine, other.terrain).gives_way) {
        holders.push(Holder { spot: there, terrain: other.terrain, distance: steps(spot, there) })
      }
    }
  }

  holders
}

// A diagonal counts as one step.
fn steps(from: Spot, to: Spot) -> Int { max((to.x - from.x).abs(), (to.y - from.y).abs()) }

// Drops the holders whose demands would put a strip between a cell and `partner`, which is the
// terrain at the other end of a ring's shortcut.
fn spare_shortcut(edit holders: List<Holder>, ground: Grid, spot: Spot, partner: Terrain) {
  mine = ground.at(spot).terrain
  if holders.all(it => it.terrain == mine) { return }  // Most cells have nothing to drop.

  // Where the two touch, a strip on either would clash with the other, so only a lock forces one.
  if ground.neighbors(spot).has(partner) {
    holders.retain(it => it.terrain != partner and ground.at(it.spot).is_locked)
    return
  }

  // From two cells away, the partner only needs room for strips if a third terrain lies between.
  thirds = Direction.all.filter(it => ground.beside(spot, it) != mine).map(it => spot.step(it))
  holders.retain(it => it.terrain != partner or thirds.any(third => steps(third, it.spot) == 1))
}

// Returns the terrain closest to `mine` that suits every holder. If none does, a strip wouldn't
// help, and the cell stays as it is.
fn best_fit(mine: Terrain, holders: [Holder], relations: Relations) -> Terrain {
  if suits(mine, holders, relations) { return mine }
  joined = Terrain.all.filter(it => relations.get(mine, it).is_joined)
  fitting = joined.filter(it => suits(it, holders, relations))
  fitting.min_by(it => relations.get(mine, it).gap) else mine
}

fn suits(mine: Terrain, holders: [Holder], relations: Relations) -> Bool {
  holders.all(holder => relations.get(mine, holder.terrain).gap < holder.distance)
}

// Whether a cell touches a terrain that it may not, as it can where locks leave no room for a
// strip.
pub spec fn has_forbidden_contact(ground: Grid, rules: Rules, spot: Spot) -> Bool {
  ground.has(spot) and any other: Spot {
    ground.has(other)
      and distance(spot, other) == 1
      and not rules.may_touch(ground.terrain(spot), ground.terrain(other))
  }
}

pub fn is_clashing(ground: Grid, rules: Rules, spot: Spot) -> Bool {
  claim result == has_forbidden_contact(ground, rules, spot)

  mine = ground.at(spot).terrain
  Direction.all.any(toward => not rules.may_touch(mine, ground.beside(spot, toward)))
}
