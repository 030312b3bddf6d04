# Reviews

## 2027-01-08, at 40ee352

I drove the built page in Chromium, with real mouse, key and touch events.

- **The rules:** a random map under each of the 64 sets of rules, most with locks, and two maps of 64 by 64. A separate model checked the locks, needless strips, the count of orange cells, the tile numbers, both lists and the badges against the exports. Each badged sheet loaded back as no art. Nothing disagreed.
- **Sheets:** the same one twice, an older one, tiles.png, map.png, and PNGs that were 16-bit, color-keyed, flattened, cut short or padded.
- **Saved work:** cut, doubled and altered files, art for all 1,116 pieces, two tabs, a frozen tab, Back, a killed browser, and full or blocked storage.
- **The controls:** doing things twice, Undo during a drag, a map that shrinks under the pointer, zooming, odd seeds, a list of 590 pieces, and a phone's screen.

I didn't try Tiled, or any other browser.

### Bug: a double click on a dialog's button paints the map behind it

- **Input:** open the page afresh, in a window of 1400 by 900. Choose Fill, press New, and double-click Cancel.
- **Right answer:** the sample is unchanged, as it is after one click. She canceled, and never meant to press on the map.
- **What it did:** the dialog closed, and 331 cells were filled with grass. With the brush that the page starts with, 12 cells were painted. There's no message, and the change is kept at once. Undo takes it back, but not after a reload.
- **Also seen** on Create, and on all three buttons of Open's question, with 60 to 300 ms between the clicks. With Fill, a double click on "Save and open" said "Opened p.json." and left all 672 cells of that file's sea as grass.

### For the owner to decide

Each of these follows README.md's rules or lies in a gap that it names, but could hurt a user. The worst is first.

1. **A sheet that's saved without transparency gives nearly every piece blank art, and replaces real art.** Load art for tiles 1 and 27 of the sample, export to-draw.png, flatten it onto white, and load it. 1,059 pieces get a white square as their first art, and tiles 1 and 27 get one in place of theirs. Those pieces can then never be listed as missing. The report gives the counts, and Undo works until a reload. Should such a load ask first?
2. **A slight shift in color turns untouched pictures into art, badges and all.** An editor that converts to another color profile could do that. With the green of the sample's to-draw.png off by 1, all 57 pictures became art, and nothing was missing any more.
3. **A badge that's left in a changed slot goes into the game.** Change one corner pixel of slot 22 on the sample's sheet, and load it. The piece leaves the list, and has the pink badge in tiles.png. Should the report warn of that?
4. **New and then a reload loses the old map,** even if no file has it. New only advises saving, where Open asks.
5. **Some damage to a saved file isn't noticed.** With `"art"` changed to `"aru"`, the file opens with no art. With a picture's number changed from 25 to 24, that art goes to the wrong piece. Both times the page says "Opened". README.md said that damaged art is refused, and now says which damage is.
6. **When the browser has no room for the art, a reload can mix two projects.** After Open, it gave the new file's map with the old project's art. The page warns before the reload, and not after it. If another tab changes the art meanwhile, this tab's art isn't kept even once there's room, though the warning stays.
7. **A forbidden contact at a sea cliff stays, even where a strip would mend it.** With "Water and cliff" allowed, `scwww` has two orange cells, though `sswww` would have none.
