# Self Joining Tile Map

This is a map editor for someone who makes a game out of tiles. You paint water, sand, grass and cliff, and each cell looks at its eight neighbors and picks the edge, corner or center piece that fits. The pieces that haven't been drawn yet become a list for your artist, and the artist's pictures load back into the map.

It's a web page with no server, written in Stet. To start it, run the first of these commands in this folder, and open http://127.0.0.1:8080.

    stet run --watch    # serves the page, and needs Node 22.15 or later
    stet test           # runs the tests, which need Chromium
    stet release        # proves the claims, and writes the site to site/dist

## From painting to the artist, and back

A piece has *art*, which is the artist's picture, or a *stand-in*, which is the page's own picture, or else it's *missing*. This example starts on the sample island that the page first shows, where nine pink cells want five missing pieces.

1. **Paint.** Choose Sand, set Size to 1, and click the sea in the second row and the second column. The cell turns pink, and the line under the map says "x 1, y 1" and "Wants tile 31".
2. **Read the list.** Missing now says "6 pieces for 10 cells", with the most wanted piece first. Below those it lists the stand-ins that the map uses.
3. **Send it to the artist.** From Export, choose "List for the artist" and "Sheet to paint over". The list is missing.csv, which begins:

       cells,tile,family,shape,example x,example y,status
       3,27,Sand on water,East tip,25,2,missing
       2,22,Sand on water,East-west neck,23,17,missing
       2,262,Cliff on grass,East-west neck,14,7,missing
       1,31,Sand on water,Lone patch,1,1,missing

4. **Draw a piece.** Open the sheet, to-draw.png, in a paint program. Tile 31 is the square with a 4 on a pink badge, from x 224 to 239 and from y 16 to 31. Paint all of that square red, badge included, and save the sheet as a PNG with its transparent background.
5. **Load it.** In Tileset, press Load art and choose that file. The page says "1 piece got its first art, and 0 got different art." Your cell is now red, and Missing is back to "5 pieces for 9 cells".
6. **Put it in the game.** From Export, choose "Tile numbers" and "Tile sheet". In map.csv your cell is 31, which is its place in tiles.png.

You can also paint with a box or a fill, and `?` shows the keys. Rules says which terrains may touch, and between two that may not, the page lays a *strip* of the terrains that link them. Lock keeps strips off a cell. If you can't wait for the artist, Draw has the page make a stand-in. The project is kept in the browser as you work, and Save and Open keep it in a file.

## What's proved, and what's only tested

For every map and all 64 sets of rules, it's proved that each piece fits its neighbors, that no strip is needless or covers a locked cell, and that the lists and the tile numbers agree with the map. It's also proved which slots of a sheet bring art, and that the text that Save writes reads back as the same project. A rule below is proved only where it says so.

The proofs cover what the page works out, and not what it shows or does. The controls, Undo, the browser's storage, the drawing, the panels, and the reading and writing of files are only tested, partly by reading pixels back. So it's proved which cells are missing, for example, and only tested that they're drawn pink.

The proofs also say that an answer is right, and not that there always is one. That the page never stops with an error is only tested, from the smallest maps to the largest. Stet's pages are experimental, and this one has been tried only in Chromium.

## The rules

### Painting

- A map is at most 64 cells each way. Positions count from 0 at the top left.
- A strip covers your paint and doesn't replace it. A lock and a fill go by the paint, so locking a cell under a strip brings back what you painted there. Painting by hand does change a locked cell.
- One finger paints, and several paint nothing. A touch on the map drops a pen's stroke.
- A pinch on the map zooms only with Move. On a zoomed map, a drag that leaves the frame paints cells that are out of sight.

**The same terrain and seed always give the same tiles,** given the same locks, rules and tileset. Strips and tiles are worked out afresh from those, with no memory of the strokes.
- Proved: two strokes give the same tiles in either order, if they cover different cells, or do the same thing, or one paints and the other locks or unlocks. Each has to cover the same cells in both orders, which a fill may not.
- Only tested: painting a whole map cell by cell in a shuffled order, and which cells a brush, a box or a fill covers.

### Pieces

The terrains rise from water through sand and grass to cliff, and the higher of two draws the border between them. The ground is taken to go on past the map's border. A cell that borders several lower terrains wants a junction piece of its own. The starter tileset lacks thin shapes and unusual pairs on purpose.

**A piece fits its neighbors.**
- Proved: each cell's piece is of that cell's terrain, once the strips are laid. It has an edge just where the neighbor on that side is lower, and an inner corner just where a corner's neighbor is lower and neither side's is. The edge or corner is against that lower terrain.
- Where three terrains meet, an edge hides the corners beside it, which can leave a seam that no art can mend.
- The seed picks among four looks of each center piece, and changes nothing else. They're "Center 1" to "Center 4" in the lists and in Tileset, and just "Center" under the map.
- Only tested: each piece's name, its picture and its look.

### Strips

Cells that meet at a corner count as touching. A *forbidden contact* is a cell touching a terrain that it may not. A strip is usually cut from the higher terrain, and Rules says which for each pair. A lock pushes it to the other side.

**An automatic strip never overwrites a locked cell.** It's proved that such a cell keeps its terrain, and that its piece is of that terrain.

**Strips are laid where they're needed.**
- Proved: a cell is left with a forbidden contact only in these three cases. In the last two, it may stay even where a strip could mend it.
  - No strip can link the two terrains.
  - Two locks, both within two cells of it, are too close for the strips that belong between them.
  - There's a sea cliff within two cells of it (see below).
- Proved: a cell counts as orange exactly when it's left with a forbidden contact. None is counted twice.
- Proved: no cell of strip is needless. If any one were taken away, the paint under it would have a forbidden contact.
- Proved: a strip covers only a cell that's at or beside a forbidden contact in the paint, and that has to give way. That means it's too close to a cell that's locked, or to one of the terrain that the strip isn't cut from.
- Proved: in the strip that Rules names for a pair, each terrain may touch the next. It's as short as it can be, and one is found whenever one or two terrains can link the pair.
- Only tested: that the map uses the strips that Rules names, if it has no locks, and that locking one side of a straight border pushes the strip to the other.

**A strip is water only where no land can link the pair,** since a moat changes where a player can walk. If only sand and cliff may not touch, the strip is grass. If only sand and grass, it's cliff, and if only grass and cliff, it's sand.
- Proved: with any locks, land is covered with water only if it's painted too close to a terrain that no land can link it to.
- Proved: the strip that Rules names for a pair has water in it only if no land can link the two.
- Only tested: where either of two kinds of land could be the strip, and the rules aren't a ring, the lower one is.

**Allowing sea cliffs leaves the other strips alone.** Under the usual rules, water may touch sand, sand grass, and grass cliff. Allowing "Water and cliff" closes that chain into a *ring*. A *sea cliff* is then a cliff cell that's painted touching water.
- Proved: a map with no locks and no sea cliff has no orange cell.
- Proved: a sea cliff, or water that touches one, stays as painted unless there's locked sand or grass within two cells of it.
- Only tested: such a lock changes them only if it pushes a strip onto the cliff or the water.
- Only tested: a map with no sea cliff gets exactly the strips of the usual rules, with or without locks.

Two other sets of rules form a ring, in which each terrain may touch just two others. They work alike, and the proofs and tests cover them too. In each, one pair plays the part of water and cliff, and the strips follow the chain that's left without it. That pair always has water in it, so that no strip is a moat.

| The pairs that may not touch | The pair that plays water and cliff | The chain that plays the usual rules |
|-|-|-|
| Water and grass, sand and cliff | Water and cliff | Water, sand, grass, cliff |
| Water and sand, grass and cliff | Water and cliff | Water, grass, sand, cliff |
| Water and cliff, sand and grass | Water and grass, with grass as the cliff | Water, sand, cliff, grass |

### The artist's lists

**A cell with no fitting tile is marked and counted.** One list has the missing pieces, and the other has the stand-ins that the map uses. missing.csv has both, and its last column says which.
- Proved: a cell counts as missing exactly when the tileset lacks its piece.
- Proved: a cell whose piece has art is in neither list, and any other is in just one. Each piece in a list has one row, with the number of cells that want it, and there are no other rows.
- Proved: the most wanted piece comes first, and a tie goes to the lower tile number.

### Exports

Besides the four files in the example, Export gives a picture of the map, map.png, and a map for Tiled, which follows that editor's format but hasn't been opened in it. Every piece has a fixed number, which is that of its *slot* on either sheet. Slots are 16 by 16 pixels, 16 to a row, and count from 1.

**An exported number finds its tile.**
- Proved: a cell's number is 0 exactly when its piece is missing. Any other number is that of the slot that's chosen for the cell's own piece in tiles.png.
- Only tested: that the map can be rebuilt from the exported sheet and numbers, and that no piece's number changes between versions.
- Checked on every use, and tested for every terrain with every eight neighbors: that a piece has a number.

**to-draw.png has the page's picture of each listed piece, and a badge on each missing one.** Those leave holes in the game, so the artist should paint them first.
- Proved: the pieces that are chosen for it are just those in the two lists, and those that are chosen for badges are just the missing ones. The first nine in Missing get their places as digits, and the rest get the plain badge.
- Proved: a badge makes a picture's middle 8 by 8 pixels pink or white, or all pink if it's plain, and leaves every other pixel as it was.
- Only tested: the shapes of the digits, and that no badge shows on the page or in the other exports.

### Loading a sheet

A sheet is a PNG of 256 pixels by 1 to 74 whole rows, so the artist may cut it off below any row. Any other file, or one that's cut short or fails a checksum, is refused with the reason, and changes nothing. So is a *flattened* sheet, which has four rows or more and no pixel that isn't opaque, although slots 63 and 64 have no piece.

Colors are taken as written, whatever the color profile. A PNG with 16 bits to a color is taken at 8, and its opacity too. Two pixels *match* if both are opaque, and their red, green and blue each differ by 3 at most. All ten badges count on any piece, since the list may have changed while the artist had the sheet. Each slot takes the first rule that fits:

| The slot | Its piece |
|-|-|
| is wholly transparent, or matches the page's own picture of that piece in every pixel, bare or with any one of the badges | stays as it is |
| has no piece, or else has a pixel that isn't opaque | is skipped |
| has middle 8 by 8 pixels that all match one of the badges | is skipped |
| is anything else | gets that art exactly as it's written, in place of any older art, and is drawn if it was missing |

The page then reports how many pieces got their first art, how many got different art, and which slots it skipped and why. Art that a piece already has counts as neither first nor different. A report with skipped slots stays up through later loads, until it's dismissed or the page is reloaded. One with none gives way to the next.

- Proved: a sheet's pixels are refused exactly when it's flattened. Otherwise each slot brings its own pixels as art, or is skipped with its reason, exactly as the table says, and every other piece stays as it was. So no art that's loaded has a whole badge, or matches the page's own picture.
- Only tested: decoding the PNG, refusing other files, that a refusal leaves the project as it was, the report's counts, and that a slot is compared with the same picture that was exported for it.

These rules have some limits.
- If the artist's editor shifts a color by more than 3, the page's pictures become art, badges and all.
- A badge that's partly painted over brings art, with whatever is left of the badge. A middle that the artist paints all in the badge's pink counts as the plain badge.
- A flattened sheet of three rows or fewer can't be told from one that's painted all over. Its empty slots become art, in place of any older art.
- Art that a project already has stays, even if it has a badge.

### Art and stand-ins

Art shows on the map, in the panels, and in tiles.png and map.png. Tileset adds and takes out stand-ins, and marks the pieces that have art. Click one of those to turn it back into a stand-in, or press Remove all art. Each is one step for Undo, and so is a load that changes anything. Take all out leaves pieces with art alone, and a center can't be taken out.
- Proved: a piece with art is never missing. Adding or taking out stand-ins changes no art, and removing a piece's art leaves it drawn and leaves other art alone.

**Art comes out exactly as it went in,** pixel for pixel and at its own number, through Undo, a reload, New, Save and Open.
- Only tested: that whole trip. One test takes random art for all 1,116 pieces through it.
- Measured by hand: with art for every piece, ending a stroke or undoing one takes about 5 ms longer.

### Save, Open and New

A project is its paint, locks, rules, drawn pieces, art and seed. New replaces only the paint and the locks.

**A saved project reads back the same.** Open refuses a damaged file, and a file of more than 10,000,000 bytes. A project from before there was art opens with none.
- Proved: the text that Save writes reads back as the same project, with its art at the same numbers. That takes the browser's JSON parser on trust.
- Checked whenever art is read, and tested: that each picture is whole, matches its checksum and has a piece.
- Only tested: that an earlier version's file still means the same, and that a damaged one is refused. Damage that leaves a valid project isn't noticed, such as a picture's number changed to another piece's, or a misspelled `"art"`, which opens with no art.

**Open never replaces work that isn't in a file without asking first.** The browser keeps just one project, and Undo brings back a replaced one only until the page is closed or reloaded, or another tab makes a change. So Open offers "Save and open", "Open without saving" and "Cancel". New only says to save first.
- Open doesn't ask if the project equals the untouched sample, the file that's being opened, or what this tab last saved or opened, whichever was later, since the page was loaded. Every part of the project counts, and so does work in another tab. An export isn't a save.
- The answer covers the project as it is when the button is pressed, even if another tab has changed it since the question.
- The page can't tell whether the browser kept a download, so it counts as saved once it's offered.
- Only tested: all of this, partly by random runs of edits, saves, reloads and other tabs' changes.

### The browser's copy

**The project is kept in the browser at each change, and is the same in every tab.** One tab doesn't erase another's work, even if it was asleep when that work was done, unless the browser's copy has been removed.
- If the project can't be kept, the page says so, and the browser asks before you leave.
- If there's room for the map but not the art, the page tries again at each change. After a reload, the map would have the art that was last kept.
- Only tested: all of this. That the latest strokes and art outlast a crash of the browser was tried by hand.

**An open tab never loses its project because the browser's copy was removed,** as it is when the site's data is cleared. The tab goes on showing the project, art included, and Save and Undo work as before. The page warns, and the browser asks before you leave. The next change keeps the whole project in the browser again, and ends the warning.
- Other tabs that had the same project then follow that change. One that has work which the changing tab slept through keeps its own project, and goes on warning.
- A tab that's opened after the removal starts on the sample, as a separate project. Neither tab takes the other's. The browser keeps the one that was changed last. The other tab warns, and if it has been closed, its project is lost.
- Only tested: all of this, partly by random runs that remove any part of what's stored, whether or not the tab hears of it.

### Dialogs

**A click or tap that's meant for a dialog never changes the map behind it.** A double click or double tap that closes a dialog does just what a single one does, and so does a longer run.
- A press belongs to such a run if it comes within half a second and 48 pixels of the one before, or if the browser counts it as the next click of a double click. It's ignored, whatever is under it. Any other press acts at once.
- Only tested: each dialog's buttons, and a press outside New or Help, with a mouse and with a finger.
- Tried by hand: a double click that's slower than half a second.

## The code

site/src has four folders. rules/ has plain functions and their claims, art/ draws the tiles, state/ has the vars, and views/ has the markup. Start at `Project.layout` in rules/project.stet, whose answer the page shows.

| Subject | Where it is |
|-|-|
| Strips | rules/strips.stet lays them, by the rules in touching.stet. strips/promises.stet and touching_specs.stet say what's promised, and the rest of strips/ is the proof. |
| The artist's lists | rules/artist_lists.stet makes both, and `is_tally` there says what's promised of each. |
| Exports | rules/exports.stet chooses what goes in them, badge.stet has the badges, and art/canvas.stet draws the pictures. |
| Loading a sheet | rules/sheet_file.stet checks the file, and `judge_slot` in loading.stet is the table of slots. Its claims use the terms in loading_specs.stet. |
| The open project | state/editor.stet has its changes and Undo, and files.stet has Save and Open. |
| The browser's copy | state/browser_copy.stet has all that follows another tab, warns or writes. It asks rules/inventory.stet whether the browser still has this tab's project. |

A file's tests are beside it. driver.tests has the helpers for driving the page, and rules/helpers.tests has those for making maps and pictures.

The page uses Stet's look, data_table, zoomable, undo, uploads, icons, dialog, toasts, tabs, menus, tooltips and shortcuts. A load's report isn't a toast, since it can list over a thousand slots. The page leaves out extra/panes, since the side columns gain nothing from resizing and have to stack on a phone, and extra/code_view, since the exports are files for other programs to read.
