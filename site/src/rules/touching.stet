// Which terrains may touch, and what has to lie between those that may not.
import ./terrain { Terrain }

part touching_specs

// Two different terrains.
pub data Pair { low: Terrain, high: Terrain } where low.is_below(high)

// Returns none if `mine` isn't one of the two.
pub fn Pair.partner_of(self, mine: Terrain) -> Terrain? {
  if mine == @low { @high } else if mine == @high { @low } else { none }
}

pub const all_pairs: List<Pair> = [
  Pair { low: :water, high: :sand },
  Pair { low: :sand, high: :grass },
  Pair { low: :grass, high: :cliff },
  Pair { low: :water, high: :grass },
  Pair { low: :sand, high: :cliff },
  Pair { low: :water, high: :cliff },
]

// Where several terrains would do for a strip, it takes the first of these. Water is last, since a
// moat changes where a player can walk.
pub const land_first: List<Terrain> = [:sand, :grass, :cliff, :water]

// The pairs that may touch, at a side or a corner. A terrain may always touch itself.
pub data Rules { pairs: Set<Pair> }

// Each terrain touches only the one below it and the one above it.
pub fn Rules.usual() -> Rules {
  Rules { pairs: Set.of(all_pairs.filter(pair => Int(pair.high) == Int(pair.low) + 1)) }
}

pub fn Rules.may_touch(self, a: Terrain, b: Terrain) -> Bool {
  claim result
    == (a == b or any pair in @pairs {
      (pair.low, pair.high) == (a, b) or (pair.low, pair.high) == (b, a)
    })

  if a == b { return true }
  @pairs.has(if a.is_below(b) { Pair { low: a, high: b } } else { Pair { low: b, high: a } })
}

pub fn Rules.set(edit self, pair: Pair, may_touch: Bool) {
  if may_touch { @pairs.add(pair) } else { _ = @pairs.swap_remove(pair) }
}

// If each terrain may touch just two others, the rules form a ring, and a strip could go either way
// around it. Strips that go different ways don't fit together, so one pair makes a sea cliff, which
// may be painted but which no strip goes up. It's water and the higher terrain that water may
// touch, so that no strip is a moat. Returns none unless the rules form a ring.
pub fn Rules.sea_cliff_pair(self) -> Pair? {
  claim result?.high == @sea_cliff()
  claim if result is some(pair) { pair.low == :water }

  is_ring = Terrain.all.all(a => Terrain.all.count(b => a != b and @may_touch(a, b)) == 2)
  if not is_ring { return none }
  Pair { low: :water, high: if @may_touch(:water, :cliff) { :cliff } else { :grass } }
}

// Returns the rules that strips follow. Without its sea cliff's pair, a ring is a chain.
pub fn Rules.for_strips(self) -> Rules {
  // Only that pair is left out.
  claim every a: Terrain {
    every b: Terrain {
      result.may_touch(a, b) == (@may_touch(a, b) and @sea_cliff_pair()?.partner_of(a) != b)
    }
  }

  // Without it, strips can still join any two terrains.
  claim if @sea_cliff_pair() is not none {
    every from: Terrain {
      every to: Terrain {
        any a: Terrain {
          any b: Terrain {
            result.may_touch(from, a) and result.may_touch(a, b) and result.may_touch(b, to)
          }
        }
      }
    }
  }

  var links = copy self
  if @sea_cliff_pair() is some(pair) { links.set(pair, false) }
  links
}

// Returns the fewest terrains that lead from one to the other, which is no terrains if the two may
// touch. Returns none if nothing joins them.
pub fn Rules.between(self, from: Terrain, to: Terrain) -> List<Terrain>? {
  // The strips themselves break no rule.
  claim match result {
    some([]) => @may_touch(from, to)
    some([only]) => @may_touch(from, only) and @may_touch(only, to)
    some([a, b]) => @may_touch(from, a) and @may_touch(a, b) and @may_touch(b, to)
    some(_) => false
    none => every a: Terrain {
      every b: Terrain {
        not (@may_touch(from, a) and @may_touch(a, b) and @may_touch(b, to))
      }
    }
  }

  // It's found whenever there is one, and is as short as it can be.
  claim (result is not none) == @links(from, to)
  claim (result?.size else 0) == if @may_touch(from, to) { 0 } else { @gap(from, to) }

  // It has water in it only if no land can link the two.
  claim if result is some(strips) and strips.has(:water) { not @links_by_land(from, to) }

  proof touching_is_linked(self, from, to)
  if @may_touch(from, to) { return [] }
  links = @for_strips()
  firsts = land_first.filter(it => links.may_touch(from, it))
  lasts = Terrain.all.filter(it => links.may_touch(it, to))
  prove every it: Terrain { firsts.has(it) == @may_link(from, it) }
  prove every it: Terrain { lasts.has(it) == @may_link(it, to) }
  proof land_needs_one_link(self, from, to)
  if firsts.first_where(it => lasts.has(it)) is some(only) {
    prove every it: Terrain {
      only != :water or it == :water or not (firsts.has(it) and lasts.has(it))
    }

    prove @may_link(from, from) and @may_link(from, only) and @may_link(only, to)
    prove @links(from, to) and @gap(from, to) == 1
    return [only]
  }

  prove every a: Terrain { not (@may_link(from, a) and @may_link(a, to)) }
  prove @gap(from, to) == if @links(from, to) { 2 } else { 0 }

  // With four terrains, no more than two can lie between.
  for first in firsts {
    if lasts.first_where(it => links.may_touch(first, it)) is some(last) {
      prove @may_link(from, first) and @may_link(first, last) and @may_link(last, to)
      return [first, last]
    }
  }

  prove every a: Terrain {
    every b: Terrain {
      not (links.may_touch(from, a) and links.may_touch(a, b) and links.may_touch(b, to))
    }
  }

  prove @sea_cliff_pair() is none
  none
}

// Whether the strip between two unlocked terrains is cut from `mine`, which is usually the higher
// one. But if the rules link all four in a chain, strips that are two deep only fit together when
// they're all pushed the same way along it.
pub fn Rules.gives_way(self, mine: Terrain, other: Terrain) -> Bool {
  claim result == (@rank(other) < @rank(mine))

  proof strips_are_alike(self, @for_strips())
  order = @for_strips().chain() else return other.is_below(mine)
  prove every it: Terrain { order[@rank(it)] == it } by {
    gaps_in_a_chain(self, it, order[@rank(it)])
  }

  order.first_where(it => it == mine or it == other) != mine
}

// Returns all four terrains in order from the lower end, if each touches only the next.
fn Rules.chain(self) -> List<Terrain>? {
  proved require @sea_cliff() is none
  claim (result is none) == (@chain_start() is none)
  claim if result is some(order) {
    order.size == 4 and every i in 0..4 { @rank(order[i]) == i }
  }

  for pair in all_pairs {
    if @between(pair.low, pair.high) is some([first, last]) {
      // The two that need the deepest strip are the chain's ends.
      prove @gap(pair.low, pair.high) == 2 and @chain_start() == pair.low
      return [pair.low, first, last, pair.high]
    }
  }

  prove every a: Terrain {
    every b: Terrain { @gap(a, b) < 2 }
  } by {
    gap_is_mutual(self, a, b)
  }

  none
}
