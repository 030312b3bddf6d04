# Self Joining Tile Map

A game map editor in which painted terrain picks its own edge and corner tiles, and the pieces that haven't been drawn yet become a list for the artist. It's a web page with no server, written in Stet. Stet's pages are experimental, and this one has been tried only in Chromium.

    stet run --watch    # serves it at http://127.0.0.1:8080, and needs Node 22.15 or later
    stet test           # runs the tests, for which the page needs Chromium
    stet release        # proves the claims, and writes the site to site/dist

## Using it

- **Paint** water, sand, grass and cliff with a brush, a box or a fill. Point at a cell to see how its eight neighbors chose its tile. Press `?` for the keys.
- **Rules** says which terrains may touch. Between two that may not, the page lays a strip of the terrains that link them. **Lock** a cell to keep strips off it.
- **Missing** lists the pieces that the pink cells want, most wanted first. **Draw** has the page make a stand-in, and **Tileset** adds or takes out any piece.
- **Export** gives the tile numbers as CSV or as a map for Tiled, the tile sheet, the artist's list, and a picture of the map.

The project is kept in the browser as you work. **Save** and **Open** keep it in a file.

## The rules that it keeps

The claims are in site/src/rules, and hold for calls that return. Nothing about the drawing, the exports, saving or the controls is proved. Those are tested, partly by reading the canvas back.

**The same terrain and seed always give the same tiles,** given the same locks, rules and tileset. Strips and tiles are worked out afresh from those, by a function that's given no history.
- Proved: two strokes give the same tiles in either order, if they cover different cells, or do the same thing, or one paints and the other locks or unlocks.
- Only tested: painting a whole map cell by cell in a shuffled order, and which cells a drag covers.

**An automatic strip never overwrites a locked cell.**
- Proved: under any rules, a locked cell keeps its terrain, and its piece is of that terrain.

**A cell with no fitting tile is marked and counted.**
- Proved: a cell counts as missing exactly when the tileset lacks its piece. Each such piece has one row in the list, with the number of cells that want it. There are no other rows, and the most wanted comes first.
- Only tested: that the cell is drawn with a pink question mark, and that the page and the exported file show that list.

**A piece fits its neighbors.**
- Proved: given eight neighbors, the chosen piece has an edge or an inner corner just where one of them is lower.
- Only tested: finding those neighbors, and each piece's number, name and picture.

**Strips are laid where they're needed.**
- Proved: in the strip that's named for a pair, each terrain may touch the next, and one is found whenever one or two terrains can link the pair.
- Only tested, on random maps under all 64 sets of rules: a strip lies only beside a forbidden contact, and none of those is left, apart from three cases. Those are locks that leave no room for the strips, terrains that nothing links, and the cells within two of a sea cliff in a ring of rules (see below). The cells that are left are outlined in orange and counted under Rules.
- Only tested: without locks, each strip is one that Rules names, and locking one side of a straight border pushes that strip to the other.

**Allowing sea cliffs leaves the other strips alone.** The usual rules plus "Water and cliff" form a ring, in which each terrain may touch just two others. A *sea cliff* is a cliff cell that's painted touching water. These are only tested, on random maps:
- With no sea cliff, the ground is exactly what the usual rules give, with or without locks.
- A sea cliff and the water that it touches stay as painted, unless locked sand or grass pushes a strip onto either.
- Where a beach runs into a sea cliff, a forbidden contact may remain, but only within two cells of a sea cliff.

The other two rings work alike. In each, one pair plays the part of water and cliff, and the strips follow the chain that's left without it. That pair always has water in it, so that no strip is a moat.

| The pairs that may not touch | The pair that plays water and cliff | The chain that plays the usual rules |
|-|-|-|
| Water and grass, sand and cliff | Water and cliff | Water, sand, grass, cliff |
| Water and sand, grass and cliff | Water and cliff | Water, grass, sand, cliff |
| Water and cliff, sand and grass | Water and grass, with grass as the cliff | Water, sand, cliff, grass |

## Where the brief was silent

- Cells that meet at a corner count as touching. The ground is taken to go on past the map's border.
- The terrains rise from water through sand and grass to cliff, and the higher of two draws the border between them. A cell that borders several lower terrains wants a junction piece of its own.
- A strip is usually cut from the higher terrain, and Rules says which for each pair. A lock pushes it to the other side.
- A strip covers your paint and doesn't replace it. A lock and a fill go by the paint, so locking a cell under a strip brings back what you painted there. Painting by hand does change a locked cell.
- The seed picks among four looks of each center piece, and changes nothing else.
- Every piece has a fixed number, counted from 1 along a sheet of 16 columns of 16-pixel tiles. A missing cell is exported as 0. Positions count from 0 at the top left.
- The starter tileset lacks thin shapes and unusual pairs on purpose. The page doesn't load an artist's own pictures.
- A map is at most 64 cells each way. The Tiled file follows that editor's format, but hasn't been opened in it.

## The code

site/src has four folders. rules/ has plain functions and their claims, and project.stet is the place to start. art/ draws the tiles, state/ has the vars, and views/ has the markup.

The page uses Stet's look, data_table, zoomable, undo, uploads, icons, dialog, toasts, tabs, menus, tooltips and shortcuts. It leaves out extra/panes, since the side columns gain nothing from resizing and have to stack on a phone, and extra/code_view, since the exports are files for other programs to read.
