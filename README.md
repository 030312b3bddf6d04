# Self Joining Tile Map

A game map editor in which painted terrain picks its own edge and corner tiles, and the pieces that haven't been drawn yet become a list for the artist. It's a web page with no server, written in Stet. Stet's pages are experimental, and this one has been tried only in Chromium.

    stet run --watch    # serves it at http://127.0.0.1:8080, and needs Node 22.15 or later
    stet test           # runs the tests, for which the page needs Chromium
    stet release        # proves the claims, and writes the site to site/dist

## Using it

- **Paint** water, sand, grass and cliff with a brush, a box or a fill. Point at a cell to see how its eight neighbors chose its tile. Press `?` for the keys.
- **Rules** says which terrains may touch. Between two that may not, the page lays a strip of the terrains that link them. **Lock** a cell to keep strips off it.
- **Missing** lists the pieces that the pink cells want, most wanted first. **Draw** has the page make a stand-in, which stays listed below until the artist draws it. **Tileset** loads the artist's pictures, and adds or takes out stand-ins.
- **Export** gives the tile numbers as CSV or as a map for Tiled, the tile sheet, the artist's list, a sheet to paint over, and a picture of the map.

The project is kept in the browser as you work, and is the same in every tab. If it can't be kept, or the browser's data is cleared, the page says so, and the browser asks before you leave. **Save** and **Open** keep it in a file.

## From the list to the artist, and back

A piece has *art* (the artist's picture), has a *stand-in* (the page's picture), or is missing.

1. Paint your map. **Missing** lists the missing pieces, and below them the stand-ins that the map uses.
2. From **Export**, send the artist the **List for the artist** (missing.csv) and the **Sheet to paint over** (to-draw.png). The list's last column says whether each piece is missing or a stand-in. The sheet has the page's picture of each piece in those lists, in the slot that has its number. Slots are 16 by 16 pixels, 16 to a row, and count from 1.
   - **A pink badge** in the middle of a picture marks a missing piece, which leaves holes in the game, so paint those first. A white digit from 1 to 9 is the piece's place in Missing when the sheet was exported, and any further missing piece has a plain badge. A stand-in has none.
   - **Paint over the badge too.** A slot that's left alone brings no art, badge and all. One that's changed but still has its whole badge is skipped. Once any of the badge is painted over, the slot is art just as it stands, with whatever is left of the badge.
3. The artist paints over any of the slots, with opaque pixels, and saves the sheet as a PNG. It has to keep its transparent background and stay 256 pixels wide, but may be cut off below any whole row.
4. In **Tileset**, press **Load art** and choose that file. The page says how many pieces got their first art, how many got different art, and which slots it skipped and why.
5. The art now shows on the map, in the panels, and in tiles.png and map.png, and its pieces leave the lists. Go round again for the next batch.

Any file but a PNG of 256 pixels by 1 to 74 whole rows is refused with the reason, and changes nothing. So is a *flattened* sheet, which has four rows or more and no pixel that isn't opaque, although slots 63 and 64 have no piece. Colors are taken as written, whatever the color profile. Two pixels *match* if both are opaque, and their red, green and blue each differ by 3 at most. Each slot takes the first rule that fits:

| The slot | Its piece |
|-|-|
| is wholly transparent, or matches the page's own picture of that piece in every pixel, bare or with any one of the badges | stays as it is |
| has a pixel that isn't opaque, or has no piece | is skipped |
| has middle 8 by 8 pixels that all match one of the ten badges | is skipped |
| is anything else | gets that art exactly as it's written, in place of any older art, and is drawn if it was missing |

Tileset marks the pieces that have art. Click one to turn it back into a stand-in, or press **Remove all art**. Each is one step for Undo, and so is a load that changes anything. **Take all out** leaves pieces with art alone, and a center can't be taken out. Art is part of the project, so it's kept in the browser and in Save's file, counts for Open's question, and stays through New. An older project opens with no art, and a file with a damaged picture is refused.

## The rules that it keeps

What's *proved* holds for every map and all 64 sets of rules. The claims are in site/src/rules. Two gaps apply to every rule below:

- **The proofs cover what the page works out, and not what it shows or does.** The controls, Undo, the browser's storage, the drawing, the panels and the writing of the exports are only tested, partly by reading pixels back. So it's proved which cells are missing, for example, and only tested that they're drawn pink.
- **They say that an answer is right, and not that there always is one.** That the page never stops with an error is only tested, from the smallest maps to the largest.

### Tiles and lists

**The same terrain and seed always give the same tiles,** given the same locks, rules and tileset. Strips and tiles are worked out afresh from those, with no memory of the strokes.
- Proved: two strokes give the same tiles in either order, if they cover different cells, or do the same thing, or one paints and the other locks or unlocks. Each has to cover the same cells in both orders, which a fill may not.
- Only tested: painting a whole map cell by cell in a shuffled order, and which cells a brush, a box or a fill covers.

**A piece fits its neighbors.**
- Proved: each cell's piece is of that cell's terrain, once the strips are laid. It has an edge just where the neighbor on that side is lower, and an inner corner just where a corner's neighbor is lower and neither side's is. The edge or corner is against that lower terrain.
- Only tested: each piece's name and picture, and that the seed picks a center's look.

**A cell with no fitting tile is marked and counted.**
- Proved: a cell counts as missing exactly when the tileset lacks its piece. Each such piece has one row in the list, with the number of cells that want it. There are no other rows. The most wanted comes first, and a tie goes to the lower tile number.

**Every cell that doesn't show art is counted in exactly one row of the two lists.**
- Proved: a cell whose piece has art is in neither list, and any other is in just one. Each stand-in that the map uses has one row, with the number of its cells, ordered as the missing pieces are.
- Proved: the pieces that are chosen for to-draw.png are just those in the two lists.

**An exported number finds its tile.**
- Proved: a cell's number is 0 exactly when its piece is missing. Any other number is that of the slot that's chosen for the cell's own piece in tiles.png.
- Only tested: that the map can be rebuilt from the exported sheet and numbers, and that no piece's number changes between versions.
- Checked on every use, and tested for every terrain with every eight neighbors: that a piece has a number.

### Strips

A *forbidden contact* is a cell touching a terrain that it may not.

**An automatic strip never overwrites a locked cell.**
- Proved: under any rules, a locked cell keeps its terrain, and its piece is of that terrain.

**Strips are laid where they're needed.**
- Proved: a cell is left with a forbidden contact only in these three cases.
  - No strip can link the two terrains.
  - Two locks, both within two cells of it, are too close for the strips that belong between them.
  - There's a sea cliff within two cells of it (see below). The contact may then stay even where a strip could mend it.
- Proved: no cell of strip is needless. If any one were taken away, the paint under it would have a forbidden contact.
- Proved: a strip covers only a cell that's at or beside a forbidden contact in the paint, and that has to give way. That means it's too close to a cell that's locked, or to one of the terrain that the strip isn't cut from.
- Proved: in the strip that Rules names for a pair, each terrain may touch the next. It's as short as it can be, and one is found whenever one or two terrains can link the pair.
- Only tested: that the map uses the strips that Rules names, if it has no locks, and that locking one side of a straight border pushes the strip to the other.

**A strip is water only where no land can link the pair,** since a moat changes where a player can walk. If only sand and cliff may not touch, the strip is grass. If only sand and grass, it's cliff, and if only grass and cliff, it's sand.
- Proved: under any rules and with any locks, land is covered with water only if it's painted too close to a terrain that no land can link it to.
- Proved: the strip that Rules names for a pair has water in it only if no land can link the two.

**The orange cells are those that still break a rule.**
- Proved: a cell counts as orange exactly when it has a forbidden contact once the strips are laid. None is counted twice.

**Allowing sea cliffs leaves the other strips alone.** Under the usual rules, water may touch sand, sand grass, and grass cliff. Allowing "Water and cliff" closes that chain into a *ring*. A *sea cliff* is then a cliff cell that's painted touching water.
- Only tested: a map with no sea cliff gets exactly the strips of the usual rules, with or without locks.
- Proved: a map with no locks and no sea cliff has no orange cell.
- Proved: a sea cliff, or water that touches one, stays as painted unless there's locked sand or grass within two cells of it.
- Only tested: such a lock changes them only if it pushes a strip onto the cliff or the water.

Two other sets of rules form a ring, in which each terrain may touch just two others. They work alike, and the proofs and tests cover them too. In each, one pair plays the part of water and cliff, and the strips follow the chain that's left without it. That pair always has water in it, so that no strip is a moat.

| The pairs that may not touch | The pair that plays water and cliff | The chain that plays the usual rules |
|-|-|-|
| Water and grass, sand and cliff | Water and cliff | Water, sand, grass, cliff |
| Water and sand, grass and cliff | Water and cliff | Water, grass, sand, cliff |
| Water and cliff, sand and grass | Water and grass, with grass as the cliff | Water, sand, cliff, grass |

### Art

**A slot of to-draw.png has a badge exactly when its piece is missing,** and any digit is that piece's place in the list.
- Proved: the slots that are chosen for badges are just those of the missing pieces, and each is chosen for a picture too. The first nine in the list get their places as digits, and the rest get the plain badge.
- Proved: putting a badge on a picture makes its middle 8 by 8 pixels pink or white, or all pink if it's plain, and leaves every other pixel as it was.
- Only tested: the shapes of the digits, and that no badge shows on the page or in the other exports.

**Loading a sheet changes only the pieces that it brings art for.**
- Proved: given a sheet's pixels, a slot brings art, or is skipped with its reason, exactly as the table of slots above says. Those pieces get that art and are drawn, and every other piece stays as it was.
- A slot that the artist left alone brings no art only if it still matches. If the artist's editor shifts a color by more than 3, the page's pictures become art, badges and all.
- Proved: a sheet's pixels are refused exactly when it's flattened. That the project then stays as it was is only tested.
- A flattened sheet of three rows or fewer can't be told from one that's painted all over. Its empty slots become art, in place of any older art.
- Proved: a piece with art is never missing. Adding or taking out stand-ins changes no art, and removing a piece's art leaves it drawn and leaves other art alone.
- Only tested: decoding the PNG, refusing other files, the report's counts, and that a slot is compared with the same picture that was exported for it.

**Loading a sheet never gives a piece art that still has a whole badge, or that matches the page's own picture of it.**
- Proved: both, for any sheet's pixels, as part of the table of slots.
- A badge that's partly painted over still brings art, and so does one whose colors have shifted by more than 3. A middle that the artist paints all in the badge's pink counts as the plain badge.
- Art that a project already has stays, even if it has a badge.

**Art comes out exactly as it went in,** pixel for pixel and at its own number, through Undo, a reload, Save and Open.
- Proved: a piece's art is the pixels of the slot that has its number, and Save's file reads back with the same art at the same numbers.
- Only tested: the rest of the trip. One test takes random art for all 1,116 pieces through all of those steps.
- Measured by hand: with art for every piece, ending a stroke or undoing one takes about 5 ms longer.

### Saved work

**A saved project reads back the same.**
- Proved: the text that Save writes reads back with the same paint, locks, rules, drawn pieces, art and seed. That takes the browser's JSON parser on trust.
- Checked whenever art is read, and tested: that each picture is whole, matches its checksum and has a piece.
- Only tested: that an earlier version's file still means the same, and that a damaged one is refused. Damage that leaves a valid project isn't noticed, such as a picture's number changed to another piece's, or a misspelled `"art"`, which opens with no art.
- Only tested: that one tab doesn't erase another's work, even if it was asleep when that work was done. The exception is after the browser's copy has been removed (see below).
- Tried by hand: that the latest strokes and art outlast a crash of the browser.

**An open tab never loses its project because the browser's copy was removed.** It goes on showing the project, art included, and Save and Undo work as before. The page warns that the browser no longer has it, and the browser asks before you leave. The next change keeps the whole project in the browser again, and ends the warning.
- Other tabs that had the same project then follow that change. One that has work which the changing tab slept through keeps its own project, and goes on warning.
- A tab that's opened after the removal starts on the sample, as a separate project. Neither tab takes the other's. The browser keeps the one that was changed last. The other tab warns, and if it has been closed, its project is lost.
- Only tested: all of this, partly by random runs that remove any part of what's stored, whether or not the tab hears of it.

**Open never replaces work that isn't in a file without asking first.** The browser keeps just one project, and Undo brings back a replaced one only until the page is closed or reloaded, or another tab makes a change. So Open offers "Save and open", "Open without saving" and "Cancel". New only says to save first.
- Open doesn't ask if the project equals the untouched sample, the file that's being opened, or what this tab last saved or opened, whichever was later, since the page was loaded. Paint, locks, rules, drawn pieces, art and seed all count, and so does work in another tab. An export isn't a save.
- The answer covers the project as it is when the button is pressed, even if another tab has changed it since the question.
- Only tested: all of this, partly by random runs of edits, saves, reloads and other tabs' changes. The page can't tell whether the browser kept a download, so it counts as saved once it's offered.

### Dialogs

**A click or tap that's meant for a dialog never changes the map behind it.** A double click or double tap that closes a dialog does just what a single one does, and so does a longer run.
- A press belongs to such a run if it comes within half a second and 48 pixels of the one before, or if the browser counts it as the next click of a double click. It's ignored, whatever is under it. Any other press acts at once.
- Only tested: each dialog's buttons, and a press outside New or Help, with a mouse and with a finger.
- Tried by hand: a double click that's slower than half a second.

## Where the brief was silent

- Cells that meet at a corner count as touching. The ground is taken to go on past the map's border.
- The terrains rise from water through sand and grass to cliff, and the higher of two draws the border between them. A cell that borders several lower terrains wants a junction piece of its own.
- A strip is usually cut from the higher terrain, and Rules says which for each pair. A lock pushes it to the other side.
- Where either of two kinds of land could be the strip, and the rules aren't a ring, the lower one is.
- A strip covers your paint and doesn't replace it. A lock and a fill go by the paint, so locking a cell under a strip brings back what you painted there. Painting by hand does change a locked cell.
- The seed picks among four looks of each center piece, and changes nothing else.
- Every piece has a fixed number, counted from 1 along a sheet of 16 columns of 16-pixel tiles. A missing cell is exported as 0. Positions count from 0 at the top left.
- The starter tileset lacks thin shapes and unusual pairs on purpose.
- A slot that has no piece and isn't opaque either is reported as having no piece. Art that a piece already has counts as neither first nor different.
- A badge fills the middle 8 by 8 pixels of its slot. Load art knows all ten badges on any piece, since the list may have changed while the artist had the sheet.
- A report with skipped slots stays up through later loads, until it's dismissed or the page is reloaded. One with none gives way to the next.
- A PNG with 16 bits to a color is taken at 8, and its opacity too. One that's cut short or fails a checksum is refused as damaged.
- A center is "Center 1" to "Center 4" in the lists and in Tileset, and still just "Center" under the map.
- If the browser has room for the map but not the art, the page says so and tries again at each change. After a reload, the map would have the art that was last kept.
- One finger paints, and several paint nothing. A pinch on the map zooms only with Move.
- Where three terrains meet, an edge hides the corners beside it, which can leave a seam that no art can mend.
- On a zoomed map, a drag that leaves the frame paints cells that are out of sight.
- A touch on the map drops a pen's stroke.
- Open refuses a file of more than 10,000,000 bytes.
- A map is at most 64 cells each way. The Tiled file follows that editor's format, but hasn't been opened in it.

## The code

site/src has four folders. rules/ has plain functions and their claims, and `Project.layout` in project.stet, whose answer the page shows, is the place to start. The terms that the claims about strips use are defined in strips/promises.stet and touching_specs.stet, and the rest of strips/ is their proof. artwork.stet and loading.stet have the artist's pictures, badge.stet has the badges, and inventory.stet tells another tab's change from a removal. art/ draws the tiles, state/ has the vars, and views/ has the markup.

The page uses Stet's look, data_table, zoomable, undo, uploads, icons, dialog, toasts, tabs, menus, tooltips and shortcuts. A load's report isn't a toast, since it can list over a thousand slots. The page leaves out extra/panes, since the side columns gain nothing from resizing and have to stack on a phone, and extra/code_view, since the exports are files for other programs to read.
