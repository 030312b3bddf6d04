# Reviews

## 2027-01-08, at 40ee352

I drove the built page in Chromium, with real mouse, key and touch events.

- **The rules:** a random map under each of the 64 sets of rules, most with locks, and two maps of 64 by 64. A separate model checked the locks, needless strips, the count of orange cells, the tile numbers, both lists and the badges against the exports. Each badged sheet loaded back as no art. Nothing disagreed.
- **Sheets:** the same one twice, an older one, tiles.png, map.png, and PNGs that were 16-bit, color-keyed, flattened, cut short or padded.
- **Saved work:** cut, doubled and altered files, art for all 1,116 pieces, two tabs, a frozen tab, Back, a killed browser, and full or blocked storage.
- **The controls:** doing things twice, Undo during a drag, a map that shrinks under the pointer, zooming, odd seeds, a list of 590 pieces, and a phone's screen.

I didn't try Tiled, or any other browser.

### Bug: a double click on a dialog's button paints the map behind it

- **Input:** open the page afresh, in a window of 1400 by 900. Choose Fill, press New, and double-click Cancel.
- **Right answer:** the sample is unchanged, as it is after one click. She canceled, and never meant to press on the map.
- **What it did:** the dialog closed, and 331 cells were filled with grass. With the brush that the page starts with, 12 cells were painted. There's no message, and the change is kept at once. Undo takes it back, but not after a reload.
- **Also seen** on Create, and on all three buttons of Open's question, with 60 to 300 ms between the clicks. With Fill, a double click on "Save and open" said "Opened p.json." and left all 672 cells of that file's sea as grass.

### For the owner to decide

Each of these follows README.md's rules or lies in a gap that it names, but could hurt a user. The worst is first.

1. **A sheet that's saved without transparency gives nearly every piece blank art, and replaces real art.** Load art for tiles 1 and 27 of the sample, export to-draw.png, flatten it onto white, and load it. 1,059 pieces get a white square as their first art, and tiles 1 and 27 get one in place of theirs. Those pieces can then never be listed as missing. The report gives the counts, and Undo works until a reload. Should such a load ask first?
2. **A slight shift in color turns untouched pictures into art, badges and all.** An editor that converts to another color profile could do that. With the green of the sample's to-draw.png off by 1, all 57 pictures became art, and nothing was missing any more.
3. **A badge that's left in a changed slot goes into the game.** Change one corner pixel of slot 22 on the sample's sheet, and load it. The piece leaves the list, and has the pink badge in tiles.png. Should the report warn of that?
4. **New and then a reload loses the old map,** even if no file has it. New only advises saving, where Open asks.
5. **Some damage to a saved file isn't noticed.** With `"art"` changed to `"aru"`, the file opens with no art. With a picture's number changed from 25 to 24, that art goes to the wrong piece. Both times the page says "Opened". README.md said that damaged art is refused, and now says which damage is.
6. **When the browser has no room for the art, a reload can mix two projects.** After Open, it gave the new file's map with the old project's art. The page warns before the reload, and not after it. If another tab changes the art meanwhile, this tab's art isn't kept even once there's room, though the warning stays.
7. **A forbidden contact at a sea cliff stays, even where a strip would mend it.** With "Water and cliff" allowed, `scwww` has two orange cells, though `sswww` would have none.

## 2027-01-08, again, at a3ec703

**I found no new bug.** The code hasn't changed since the review above, so its bug stands. I drove the released page in Chromium, and looked where that review didn't.

- **Strokes:** 660 random boxes, fills, locks, Undos, Redos and reloads, at three window sizes and pixel densities. A separate model agreed at every step, and each final map gave the same numbers when opened afresh.
- **Keys and the pointer:** shortcuts in dialogs and menus, and after each kind of control. Also Caps Lock, a Russian layout, a half-typed seed, odd sizes in New, two mouse buttons, a lost release, a pen, and a click or a tap that closes a menu. The keys kept their cell in sight on zoomed maps of 64 by 1 and 1 by 64.
- **Pictures:** no two of the 1,116 stand-ins are the same. Interlaced, paletted, gray and animated PNGs came back pixel for pixel, on a wide-gamut screen too. Ones with half their pixels and good checksums were refused.
- **Files and storage:** a byte order mark, CRLF, deep nesting, markup in a name, map.tmj given to Open, a reload straight after a stroke, and opening a second tab, which leaves Undo alone.
- **Size:** on a random map of 64 by 64, each of the 528 missing pieces could be scrolled to. A move of the brush took 70 to 150 ms, even with art for every piece and all of Tileset open.
- **Layout:** seven window sizes from 320 pixels wide, and forced colors.

Three of 45 exports of tiles.png took 7 seconds. That time was all in Chromium's PNG encoder, and each file was right. I didn't try Tiled, or any other browser.

### For the owner to decide

These are in addition to the seven above. None breaks a rule in README.md, but each could hurt a user. The worst is first.

1. **"Save and open" goes ahead even if nothing was saved.** Block downloads, paint a stroke, open another project, and press "Save and open". No file is written and the map is replaced, and after a reload there's no Undo. After a blocked Save, Open doesn't ask at all. README.md names this gap. Canceling a "Save as" window should do the same, though I didn't try that.
2. **Clearing the browser's site data wipes the project from a tab that's open.** The map on the screen turns into the sample within a second, with no message, and Undo is emptied. Should the tab keep what it shows, so that she can still save it?
3. **Where three terrains meet, the tiles don't join, and no art can mend that.** Allow "Water and grass", paint the rows `wsw`, `wsw`, `ggg`, `ggg`, and draw every piece. The grass below the sand gets tile 113, just as it does below a straight beach, since an edge hides the corners beside it. So the shallows and the foam stop dead at a square block of sand, in map.png too, while Missing says "Every cell has a tile". A cliff does the same. Mending it would take more pieces.
4. **On a zoomed map, a drag that leaves the frame paints cells that are out of sight.** In a window of 1400 by 900, zoom in twice on the sample, so that it shows up to column 17. Drag water with a brush of size 1 onto the side panel. Columns 18 to 21 are painted too, and the view doesn't follow.
5. **A touch on the map drops a pen's stroke.** If her hand comes to rest on the screen while she draws, the whole stroke is lost.
6. **Beside locks that are too close, a contact stays even where a strip would mend it.** With capitals for locks, the rows `GcC`, `SgW` have five orange cells. Grass over the unlocked cliff would leave four.
