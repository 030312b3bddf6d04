# Self Joining Tile Map

A game map editor in which painted terrain picks its own edge and corner tiles, and the pieces that haven't been drawn yet become a list for the artist. It's a web page with no server, written in Stet. Stet's pages are experimental, and this one has been tried only in Chromium.

    stet run --watch    # serves it at http://127.0.0.1:8080, and needs Node 22.15 or later
    stet test           # runs the tests, for which the page needs Chromium
    stet release        # proves the claims, and writes the site to site/dist

## Using it

- **Paint** water, sand, grass and cliff with a brush, a box or a fill. Point at a cell to see how its eight neighbors chose its tile. Press `?` for the keys.
- **Rules** says which terrains may touch. Between two that may not, the page lays a strip of the terrains that link them. **Lock** a cell to keep strips off it.
- **Missing** lists the pieces that the pink cells want, most wanted first. **Draw** has the page make a stand-in, which stays listed below until the artist draws it. **Tileset** loads the artist's pictures, and adds or takes out stand-ins.
- **Export** gives the tile numbers as CSV or as a map for Tiled, the tile sheet, the artist's list, a sheet to paint over, and a picture of the map.

The project is kept in the browser as you work, and is the same in every tab. If it can't be kept, the page says so, and the browser asks before you leave. **Save** and **Open** keep it in a file.

## From the list to the artist, and back

A piece has *art* (the artist's picture), has a *stand-in* (the page's picture), or is missing.

1. Paint your map. **Missing** lists the missing pieces, and below them the stand-ins that the map uses.
2. From **Export**, send the artist the **List for the artist** (missing.csv) and the **Sheet to paint over** (to-draw.png). The list's last column says whether each piece is missing or a stand-in. The sheet has the page's picture of each piece in those lists, in the slot that has its number. Slots are 16 by 16 pixels, 16 to a row, and count from 1.
   - **A pink badge** in the middle of a picture marks a missing piece, which leaves holes in the game, so paint those first. A white digit from 1 to 9 is the piece's place in Missing when the sheet was exported, and any further missing piece has a plain badge. A stand-in has none.
   - **Paint over the badge too.** A slot that's left alone brings no art, badge and all. Once it's changed, it's art just as it stands, with whatever is left of the badge.
3. The artist paints over any of the slots, with opaque pixels, and saves the sheet as a PNG. It has to stay 256 pixels wide, but may be cut off below any whole row.
4. In **Tileset**, press **Load art** and choose that file. The page says how many pieces got their first art, how many got different art, and which slots it skipped and why.
5. The art now shows on the map, in the panels, and in tiles.png and map.png, and its pieces leave the lists. Go round again for the next batch.

Any file but a PNG of 256 pixels by 1 to 74 whole rows is refused with the reason, and changes nothing. Colors are taken as written, whatever the color profile. Each slot takes the first rule that fits:

| The slot | Its piece |
|-|-|
| is wholly transparent, or is the page's own picture of that piece, bare or with any one of the badges | stays as it is |
| has a pixel that isn't opaque, or has no piece | is skipped |
| is anything else | gets that art, in place of any older art, and is drawn if it was missing |

Tileset marks the pieces that have art. Click one to turn it back into a stand-in, or press **Remove all art**. Each is one step for Undo, and so is a load that changes anything. **Take all out** leaves pieces with art alone, and a center can't be taken out. Art is part of the project, so it's kept in the browser and in Save's file, counts for Open's question, and stays through New. An older project opens with no art, and a file with damaged art is refused.

## The rules that it keeps

The claims are in site/src/rules. The main ones are on `Project.layout`, the function whose answer the page shows, and cover every map and all 64 sets of rules. They hold for calls that return. That laying out a map never panics is only tested, from the smallest maps to the largest. Nothing about the drawing or the controls is proved. Those are tested, partly by reading the canvas back.

**The same terrain and seed always give the same tiles,** given the same locks, rules and tileset. Strips and tiles are worked out afresh from those, by a function that's given no history.
- Proved: two strokes give the same tiles in either order, if they cover different cells, or do the same thing, or one paints and the other locks or unlocks.
- Only tested: painting a whole map cell by cell in a shuffled order, and which cells a drag covers.

**An automatic strip never overwrites a locked cell.**
- Proved: under any rules, a locked cell keeps its terrain, and its piece is of that terrain.

**A cell with no fitting tile is marked and counted.**
- Proved: a cell counts as missing exactly when the tileset lacks its piece. Each such piece has one row in the list, with the number of cells that want it. There are no other rows. The most wanted comes first, and a tie goes to the lower tile number.
- Only tested: that the cell is drawn with a pink question mark, and that the page and the exported file show that list.

**Every cell that doesn't show art is counted in exactly one row of the two lists.**
- Proved: a cell whose piece has art is in neither list, and any other is in just one. Each stand-in that the map uses has one row, with the number of its cells, in the same order as the missing pieces.
- Proved: the slots that are chosen for to-draw.png are just those of the listed pieces.
- Only tested: that the page and missing.csv show the lists, and the pixels of to-draw.png.

**A slot of to-draw.png has a badge exactly when its piece is missing,** and any digit is that piece's place in the list.
- Proved: the slots that are chosen for badges are just those of the pieces that pink cells want, and each is chosen for a picture too. The first nine in the list get their places as digits, and the rest get the plain badge.
- Proved: putting a badge on a picture makes its middle 8 by 8 pixels pink or white, or all pink if it's plain, and leaves every other pixel as it was.
- Only tested: the shapes of the digits, that the exported file has those pixels, and that no badge shows on the page or in the other exports.

**Loading a sheet changes only the pieces that it brings art for.**
- Proved: given a sheet's pixels, a slot brings art, or is skipped with its reason, exactly as the table above says. Those pieces get that art and are drawn, and every other piece keeps its art, its stand-in or its lack of one. So a badged picture that the artist left alone never becomes art.
- Proved: a piece with art is never missing. Adding or taking out stand-ins changes no art, and removing a piece's art leaves it drawn and leaves other art alone.
- Only tested: that a slot is compared with the picture that was exported for it, decoding the PNG, which the browser does, refusing other files, the report and its counts, and that a load is one step for Undo.

**Art comes out exactly as it went in,** pixel for pixel and at its own number, through Undo, a reload, Save and Open.
- Proved: a piece's art is the pixels of the slot that has its number, and Save's file reads back with the same art at the same numbers.
- Only tested: Undo, the browser's storage, other tabs, and drawing the art on the page and in the exports. One test takes random art for all 1,116 pieces through all of the steps above.
- Checked whenever art is read, and tested: that each picture is whole, matches its checksum and has a piece.
- Measured by hand: with art for every piece, ending a stroke or undoing one takes about 5 ms longer.

**A piece fits its neighbors.**
- Proved: each cell's piece is of the terrain that's shown there, strips included. It has an edge just where the neighbor on that side is lower, and an inner corner just where a corner's neighbor is lower and neither side's is. The lower terrain is what shows there.
- Only tested: each piece's name and picture, and that the seed picks a center's look.

**Strips are laid where they're needed.**
- Proved: no cell is left touching a terrain that it may not, apart from three cases. Nothing links the two terrains. Or two locks, both within two cells of it, are too close for the strips that belong between them. Or there's a sea cliff within two cells (see below).
- Proved: no cell of strip is needless. If any one were taken away, the paint under it would touch a terrain that it may not.
- Proved: a strip covers only a cell that's at or beside a forbidden contact in the paint. That cell is also painted too close to another for the strips that belong between them, and the other is locked, or is the terrain that the strip isn't cut from.
- Proved: in the strip that's named for a pair, each terrain may touch the next. It's as short as it can be, and one is found whenever one or two terrains can link the pair.
- Only tested: without locks, each strip is one that Rules names, and locking one side of a straight border pushes that strip to the other.

**A strip is water only where no land can link the pair,** since a moat changes where a player can walk. If only sand and cliff may not touch, the strip is grass. If only sand and grass, it's cliff, and if only grass and cliff, it's sand.
- Proved: under any rules and with any locks, land is covered with water only if it's painted too close to a terrain that no land can link it to.
- Proved: the strip that's named for a pair has water in it only if no land can link the two.
- Only tested: that Rules shows that strip's name and picture.

**The orange cells are those that still break a rule.**
- Proved: a cell is listed as orange exactly when, on the ground that's shown, it touches a terrain that it may not. None is counted twice.
- Only tested: that those cells are outlined, and that Rules shows their number.

**An exported number finds its tile.**
- Proved: a cell's number is 0 exactly when its piece is missing. Any other is the place of that cell's own tile in the list from which the sheet is drawn.
- Only tested: writing the files. The tests decode both pictures, find each drawn piece's pixels at its number, and rebuild the map from the sheet and the numbers. Another test notices if a piece's number changes.
- Checked at run time, and tested for every terrain with every eight neighbors: that a piece has a number.

**A saved project reads back the same.**
- Proved: the text that Save writes is never refused as malformed, and reads back with the same paint, locks, rules, drawn pieces, art and seed. So does the same JSON on one line. That takes the browser's JSON parser on trust.
- Only tested: that the page downloads and opens that text, that the browser keeps the map and the art as two texts and joins them again, that an earlier version's file still means the same, and that a damaged one is refused.
- Only tested: that one tab doesn't erase another's work, even if it slept through it. That the latest strokes and art outlast a crash of the browser was tried by hand.

**Open never replaces work that isn't in a file without asking first.** The browser keeps just one project, and Undo brings back a replaced one only until the page is closed or reloaded, or another tab makes a change. So Open offers "Save and open", "Open without saving" and "Cancel". New only says to save first.
- Open doesn't ask if the project equals the untouched sample, the file that's being opened, or what this tab last saved or opened, whichever was later, since the page was loaded. Paint, locks, rules, drawn pieces, art and seed all count, and so does work in another tab. An export isn't a save.
- The answer covers the project as it is when the button is pressed, even if another tab has changed it since the question.
- Only tested: all of this, partly by random runs of edits, saves, reloads and other tabs' changes. The page can't tell whether the browser kept a download, so it counts as saved once it's offered.

**Allowing sea cliffs leaves the other strips alone.** The usual rules plus "Water and cliff" form a ring, in which each terrain may touch just two others. A *sea cliff* is a cliff cell that's painted touching water.
- Proved: where a beach runs into a sea cliff, a forbidden contact may remain, but only within two cells of a sea cliff, or of locks that leave no room. So a map with no locks and no sea cliff has no orange cell.
- Proved: a sea cliff stays as painted unless there's locked sand or grass within two cells of it, and so does water that touches one.
- Only tested: such a lock covers them only if it pushes a strip onto either.
- Only tested: with no sea cliff, the ground is exactly what the usual rules give, with or without locks.

The other two rings work alike, and the proofs and tests cover them too. In each, one pair plays the part of water and cliff, and the strips follow the chain that's left without it. That pair always has water in it, so that no strip is a moat.

| The pairs that may not touch | The pair that plays water and cliff | The chain that plays the usual rules |
|-|-|-|
| Water and grass, sand and cliff | Water and cliff | Water, sand, grass, cliff |
| Water and sand, grass and cliff | Water and cliff | Water, grass, sand, cliff |
| Water and cliff, sand and grass | Water and grass, with grass as the cliff | Water, sand, cliff, grass |

## Where the brief was silent

- Cells that meet at a corner count as touching. The ground is taken to go on past the map's border.
- The terrains rise from water through sand and grass to cliff, and the higher of two draws the border between them. A cell that borders several lower terrains wants a junction piece of its own.
- A strip is usually cut from the higher terrain, and Rules says which for each pair. A lock pushes it to the other side.
- Where either of two kinds of land could be the strip, and the rules aren't a ring, the lower one is.
- A strip covers your paint and doesn't replace it. A lock and a fill go by the paint, so locking a cell under a strip brings back what you painted there. Painting by hand does change a locked cell.
- The seed picks among four looks of each center piece, and changes nothing else.
- Every piece has a fixed number, counted from 1 along a sheet of 16 columns of 16-pixel tiles. A missing cell is exported as 0. Positions count from 0 at the top left.
- The starter tileset lacks thin shapes and unusual pairs on purpose.
- A slot that has no piece and isn't opaque either is reported as having no piece. Art that a piece already has counts as neither first nor different.
- A badge fills the middle 8 by 8 pixels of its slot. Load art knows all ten badges on any piece, since the list may have changed while the artist had the sheet.
- A report with skipped slots stays up through later loads, until it's dismissed or the page is reloaded. One with none gives way to the next.
- A PNG with 16 bits to a color is taken at 8, and its opacity too. One that's cut short or fails a checksum is refused as damaged.
- A center is "Center 1" to "Center 4" in the lists and in Tileset, and still just "Center" under the map.
- If the browser has room for the map but not the art, the page says so and tries again at each change. After a reload, the map would have the art that was last kept.
- One finger paints, and several paint nothing. A pinch on the map zooms only with Move.
- A map is at most 64 cells each way. The Tiled file follows that editor's format, but hasn't been opened in it.

## The code

site/src has four folders. rules/ has plain functions and their claims, and project.stet is the place to start. The terms that the claims about strips use are defined in strips/promises.stet and touching_specs.stet, and the rest of strips/ is their proof. artwork.stet and loading.stet have the artist's pictures, and badge.stet has the badges. art/ draws the tiles, state/ has the vars, and views/ has the markup.

The page uses Stet's look, data_table, zoomable, undo, uploads, icons, dialog, toasts, tabs, menus, tooltips and shortcuts. A load's report isn't a toast, since it can list over a thousand slots. The page leaves out extra/panes, since the side columns gain nothing from resizing and have to stack on a phone, and extra/code_view, since the exports are files for other programs to read.
