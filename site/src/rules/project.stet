// A project is all that the game maker decides, and a layout is all that follows from it.
import ./grid { Grid, Mark, Spot }
import ./artist_lists { Want, is_tally }
import ./piece { Piece }
import ./sheet
import ./strips
import ./terrain { Terrain }
import ./tileset { Tileset }
import ./tiling { Tile }
import ./touching { Rules }

pub data Project { painted: Grid, rules: Rules, tileset: Tileset, seed: u32 }

// `ground` is the painting with its strips, and `tiles` has one tile for each of its cells.
// `missing` lists the missing pieces, and `stand_ins` those that show the page's own picture.
pub data Layout {
  ground: Grid,
  tiles: List<Tile>,
  missing: List<Want>,
  stand_ins: List<Want>,
  forbidden_contacts: List<Spot>,
}

pub fn Project.new(painted: Grid) -> Project {
  Project { painted, rules: Rules.usual(), tileset: Tileset.starter(), seed: 1 }
}

pub fn Project.layout(self) -> Layout {
  claim result.tiles.size == @painted.cells.size
  claim result.ground.width == @painted.width and result.ground.height == @painted.height

  // Each cell's piece fits its eight neighbors, on the ground that's shown.
  claim every i, cell in result.ground.cells {
    (x, y) = (i % result.ground.width, i / result.ground.width)
    result.tiles[i].piece().fits(cell.terrain, result.ground.around(x, y))
  }

  // A locked cell ends up with a piece of the terrain that was painted there.
  claim every i, cell in @painted.cells {
    if cell.is_locked { result.tiles[i].piece().terrain == cell.terrain }
  }

  // No cell shows a piece that hasn't been drawn, and the artist isn't asked for one that has.
  claim every tile in result.tiles { (tile is :drawn(_)) == @tileset.has(tile.piece()) }
  claim every want in result.missing { not @tileset.has(want.piece) }
  claim every want in result.stand_ins {
    @tileset.has(want.piece) and not @tileset.has_art(want.piece)
  }

  // Each list counts and orders the cells that belong in it.
  claim is_tally(result.missing, result.tiles, tile => tile is :missing(_))
  claim is_tally(
    result.stand_ins,
    result.tiles,
    tile => @tileset.has(tile.piece()) and not @tileset.has_art(tile.piece()),
  )
  claim result.missing_count() == result.tiles.count(tile => tile is :missing(_))

  // A cell that shows art is in neither list, and any other is in just one.
  claim every tile in result.tiles {
    is_missing = any want in result.missing { want.piece == tile.piece() }
    is_stand_in = any want in result.stand_ins { want.piece == tile.piece() }
    if @tileset.has_art(tile.piece()) {
      not is_missing and not is_stand_in
    } else {
      is_missing != is_stand_in
    }
  }

  // The orange cells are just those that touch a terrain that they may not, and each is counted
  // once.
  claim every spot: Spot {
    result.forbidden_contacts.has(spot) == strips.has_forbidden_contact(result.ground, @rules, spot)
  }

  claim every j in 0..result.forbidden_contacts.size {
    every i in 0..j { result.forbidden_contacts[i] != result.forbidden_contacts[j] }
  }

  claim strips.keeps_promises(@painted, result.ground, @rules)

  ground = strips.lay(@painted, @rules)
  tiles = tiling.choose(ground, @tileset, @seed)
  forbidden_contacts =
    ground.spots().filter(spot => strips.is_in_forbidden_contact(ground, @rules, spot))
  missing = artist_lists.tally(tiles, tile => tile is :missing(_))
  stand_ins =
    artist_lists.tally(tiles, tile => tile is :drawn(shape) and not @tileset.has_art(shape))
  Layout { ground, tiles, missing, stand_ins, forbidden_contacts }
}

pub fn Layout.missing_count(self) -> Int { @missing.sum(want => want.count) }

pub fn Layout.spots_wanting(self, wanted: Piece) -> List<Spot> {
  claim every spot: Spot {
    result.has(spot)
      == (@ground.has(spot) and @tiles.get(spot.y * @ground.width + spot.x)?.piece() == wanted)
  }

  @ground.spots().filter(spot => @tiles[@ground.index_of(spot)].piece() == wanted)
}

// If each terrain may touch the next one up, as it may at first, then allowing more pairs can't
// turn a cell orange on a map that has no locks, and no water painted against cliff.
pub proof fn plain_map_has_no_orange(project: Project) {
  require project.rules.may_touch(:water, :sand)
    and project.rules.may_touch(:sand, :grass)
    and project.rules.may_touch(:grass, :cliff)
  require every spot: Spot {
    if project.painted.has(spot) {
      not project.painted.cell(spot).is_locked
        and not (project.painted.terrain(spot) == :cliff
          and strips.touches(project.painted, spot, :water))
    }
  }

  claim if project.layout() returns shown { shown.forbidden_contacts.is_empty() }

  prove every a: Terrain {
    every b: Terrain { project.rules.links(a, b) }
  }

  prove every spot: Spot { strips.has_room(project.painted, project.rules, spot) }
  prove if project.layout() returns shown {
    shown.forbidden_contacts.is_empty()
      or not shown.forbidden_contacts.has(shown.forbidden_contacts[0])
  }
}

// Two strokes give the same tiles in either order, unless they disagree about a cell, in which case
// the two orders don't paint the same terrain.
pub proof fn strokes_commute(start: Project, a: [Spot], mark_a: Mark, b: [Spot], mark_b: Mark) {
  require mark_a == mark_b
    or (mark_a is :paint(_)) != (mark_b is :paint(_))
    or every spot in a { not b.has(spot) }

  spec a_first = Project { ..start, painted: start.painted.marked(a, mark_a).marked(b, mark_b) }
  spec b_first = Project { ..start, painted: start.painted.marked(b, mark_b).marked(a, mark_a) }
  claim a_first.layout().tiles == b_first.layout().tiles
}
