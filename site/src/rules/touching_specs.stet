// What a set of rules means for strips, in the words that the claims use. These go only by
// `may_touch` and README.md, and share nothing else with the code that they judge.
part of touching

// In a ring of rules, the terrain that plays the sea cliff. These are the rows of README.md's
// table.
pub spec fn Rules.sea_cliff(self) -> Terrain? {
  (ws, wg, wc) = (@may_touch(:water, :sand), @may_touch(:water, :grass), @may_touch(:water, :cliff))
  (sg, sc, gc) = (@may_touch(:sand, :grass), @may_touch(:sand, :cliff), @may_touch(:grass, :cliff))
  if not wg and not sc and wc and ws and sg and gc { return :cliff }
  if not ws and not gc and wc and wg and sg and sc { return :cliff }
  if not wc and not sg and wg and ws and sc and gc { return :grass }
  none
}

// Whether these two make a sea cliff where they touch.
pub spec fn Rules.is_sea_cliff_pair(self, a: Terrain, b: Terrain) -> Bool {
  opaque

  (a == :water and @sea_cliff() == b) or (b == :water and @sea_cliff() == a)
}

// Whether a strip may go from one terrain to the other. None goes up a sea cliff.
pub spec fn Rules.may_link(self, a: Terrain, b: Terrain) -> Bool {
  opaque

  @may_touch(a, b) and not @is_sea_cliff_pair(a, b)
}

// How many cells of strip two terrains need between them. It's 0 if nothing links them.
pub spec fn Rules.gap(self, from: Terrain, to: Terrain) -> Int {
  opaque

  claim 0 <= result <= 2

  if @may_link(from, to) { return 0 }
  if any a: Terrain { @may_link(from, a) and @may_link(a, to) } { return 1 }
  if @links(from, to) { 2 } else { 0 }
}

// Whether two terrains may touch, or strips can lead from one to the other.
pub spec fn Rules.links(self, from: Terrain, to: Terrain) -> Bool {
  opaque

  any a: Terrain {
    any b: Terrain { @may_link(from, a) and @may_link(a, b) and @may_link(b, to) }
  }
}

// Whether a strip with no water in it could lead from one terrain to the other.
pub spec fn Rules.links_by_land(self, from: Terrain, to: Terrain) -> Bool {
  opaque

  any a: Terrain {
    any b: Terrain {
      a != :water and b != :water and @may_touch(from, a) and @may_touch(a, b) and @may_touch(b, to)
    }
  }
}

// If strips follow a chain of all four terrains, the lower of its two ends.
pub spec fn Rules.chain_start(self) -> Terrain? {
  opaque

  if any end: Terrain { @gap(:water, end) == 2 } { return :water }
  if any end: Terrain { @gap(:sand, end) == 2 } { return :sand }
  if @gap(:grass, :cliff) == 2 { :grass } else { none }
}

// A terrain's place along the chain, or its height if there's no chain. A strip is cut from the
// terrain that has the higher rank.
pub spec fn Rules.rank(self, terrain: Terrain) -> Int {
  opaque

  claim 0 <= result <= 3

  start = @chain_start() else return Int(terrain)
  if terrain == start { 0 } else { @gap(start, terrain) + 1 }
}

// A sea cliff joins the two ends of a ring's chain.
pub proof fn sea_cliff_joins_ends(rules: Rules, a: Terrain, b: Terrain) {
  claim rules.is_sea_cliff_pair(a, b) == (rules.sea_cliff() is not none and rules.gap(a, b) == 2)
  claim rules.is_sea_cliff_pair(a, b) == rules.is_sea_cliff_pair(b, a)
}

pub proof fn ring_starts_at_water(rules: Rules) {
  claim if rules.sea_cliff() is some(top) {
    rules.chain_start() == :water and rules.rank(:water) == 0 and rules.rank(top) == 3
  }
}

pub proof fn gap_is_mutual(rules: Rules, a: Terrain, b: Terrain) {
  claim rules.gap(a, b) == rules.gap(b, a) and rules.gap(a, a) == 0
}

pub proof fn gap_means_forbidden(rules: Rules, a: Terrain, b: Terrain) {
  claim (rules.gap(a, b) > 0)
    == (rules.is_sea_cliff_pair(a, b) or (rules.links(a, b) and not rules.may_touch(a, b)))
}

// In a chain, the gap between two terrains is the number of ranks between them.
pub proof fn gaps_in_a_chain(rules: Rules, a: Terrain, b: Terrain) {
  require rules.chain_start() is not none
  claim rules.links(a, b)
  claim (rules.rank(a) == rules.rank(b)) == (a == b)
  claim rules.gap(a, b)
    == max(max(rules.rank(a) - rules.rank(b), rules.rank(b) - rules.rank(a)) - 1, 0)
}

pub proof fn ranks_are_filled(rules: Rules) {
  require rules.chain_start() is not none
  claim every place in 0..4 {
    any it: Terrain { rules.rank(it) == place }
  }

  prove every a: Terrain {
    every b: Terrain { a == b or rules.rank(a) != rules.rank(b) }
  } by {
    gaps_in_a_chain(rules, a, b)
  }
}

pub proof fn one_link_is_enough(rules: Rules, a: Terrain, b: Terrain) {
  require rules.chain_start() is none and rules.gap(a, b) > 0
  claim rules.gap(a, b) == 1
  claim any link: Terrain {
    rules.links(a, link) and rules.gap(a, link) == 0 and rules.gap(link, b) == 0
  }
}

// Without a chain, a terrain that can lie between two others needs no gap from any.
pub proof fn link_suits_all(rules: Rules, a: Terrain, link: Terrain, b: Terrain) {
  require rules.chain_start() is none and rules.gap(a, b) > 0
  require rules.links(a, link) and rules.gap(a, link) == 0 and rules.gap(link, b) == 0
  claim every other: Terrain { rules.gap(link, other) == 0 }
}

pub proof fn one_land_link_is_enough(rules: Rules, a: Terrain, b: Terrain) {
  require rules.chain_start() is none and rules.gap(a, b) > 0 and rules.links_by_land(a, b)
  claim any link: Terrain {
    link != :water and rules.links(a, link) and rules.gap(a, link) == 0 and rules.gap(link, b) == 0
  }
}

// With three kinds of land, no more than one can lie between the other two.
proof fn land_needs_one_link(rules: Rules, a: Terrain, b: Terrain) {
  claim if a != :water and b != :water and rules.links_by_land(a, b) {
    any link: Terrain {
      link != :water and rules.may_link(a, link) and rules.may_link(link, b)
    }
  }
}

// In a chain, there's no way around water.
pub proof fn water_parts_a_chain(rules: Rules, a: Terrain, b: Terrain) {
  require rules.chain_start() is not none
  claim if rules.rank(a) < rules.rank(:water) < rules.rank(b) {
    not rules.links_by_land(a, b) and not rules.links_by_land(b, a)
  }
}

proof fn touching_is_linked(rules: Rules, a: Terrain, b: Terrain) {
  claim if rules.may_touch(a, b) { rules.links(a, b) }
}

// A ring without its sea cliff's pair has the same gaps and ranks.
pub proof fn strips_are_alike(rules: Rules, cut: Rules) {
  require every a: Terrain {
    every b: Terrain { cut.may_touch(a, b) == rules.may_link(a, b) }
  }

  claim cut.sea_cliff() is none and cut.chain_start() == rules.chain_start()
  claim every a: Terrain { cut.rank(a) == rules.rank(a) }
  claim every a: Terrain {
    every b: Terrain {
      cut.links(a, b) == rules.links(a, b) and cut.gap(a, b) == rules.gap(a, b)
    }
  }

  prove cut.sea_cliff() is none
  prove every a: Terrain {
    every b: Terrain { cut.may_link(a, b) == rules.may_link(a, b) }
  }

  prove every a: Terrain {
    every b: Terrain { cut.links(a, b) == rules.links(a, b) }
  }

  prove every a: Terrain {
    every b: Terrain { cut.gap(a, b) == rules.gap(a, b) }
  }
}
