# Reviews

Both bugs below have been fixed, and the questions settled. README.md says what holds now.

## 2027-01-08, at 1da4333

This looks where the review below didn't, and mostly at how a drag or a run of keys becomes a road. The code is the same, so that review's bug and questions still stand.

Columns and rows count from 1 at the top left. Each case starts in a new browser.

### Bug: a drag that crosses a road on a slant cuts it, so a freehand knot doesn't close

1. Clear.
2. Drag a figure of eight in one stroke, in straight lines between the middles of these (column, row) fields: (3, 2), (9, 6), (9, 2), (3, 6), (3, 2).

**Right:** one closed road with one crossing, which gives 1 and "A plain ring". The signpost says "Drag a road that crosses itself, and bring it back to where it began", and the Guidebook says that its crossings are then woven. README.md says that a new strand goes over an old one, and that weaving is there so that a doodle can be knotted. None of them says that roads have to cross along a row and a column.

**Seen:** there's no crossing. The second diagonal takes a piece out of the first, and the signpost says "No loop yet". It happens with a mouse and a finger, whether the pointer moves in small steps or jumps from corner to corner. Small steps leave this:

    ..╭╮...╭╮...
    ..│╰╮.╭╯│...
    ..│.╭─╯.│...
    ..│╭╯.╰╮│...
    ..╰╯...╰╯...

It's the usual result for a curved stroke. These were drawn large and smooth, turned at random, and carried a little past their starts:

| Stroke | Drawn | Closed as one road |
|-|-|-|
| An oval | 40 | 40 |
| A figure of eight | 40 | 13 |
| A trefoil | 60 | 0 |

Three of the trefoils were called "A plain ring", for a scrap that closed. The rest had no loop.

An older road is cut too. Clear, and drag a ring through (3, 2), (9, 2), (9, 6), (3, 6), (3, 2). Then drag straight from (2, 1) to (10, 3). The ring is no longer closed, until Undo.

### For the owner to decide

- **Should a run of keys join its own start when it's only passing?** Clear, Tab to the map, and press Up. Then hold Shift for Left ×3, Down ×2, Right ×3, Up ×3, Left ×2, Down ×4, Right ×4, Up ×3, Left ×2. That makes two plain rings, and wins the 1. A drag through the same fields ties the trefoil. README.md says that a run joins loose ends and "may close a road a press early", but this one closes long before its end, and as another knot. Of 243 generated runs, 50 laid a different road from the one walked. Each of those passed through its first field, or the one behind it.
- **Should a drag that ends on the very point where it began always close?** Of 40 ovals that stopped there, four were left open. The three that were looked at began near a corner of a field, and ended in the next one. Going a little farther closes them.
- **Should the windows between the three layouts be fitted too?** At 960 × 540, which is a 1920 × 1080 screen at 200%, the sky and the map are taller than the window, and the tools and the signpost are below them. At 375 × 553, the first map's two toasts cover the tools.

### What was tried, and held

All of this but the cords was on the built page, in Chromium.

- **Drags along rows and columns.** 300 generated loops, begun anywhere on the lap and carried up to three fields past the start, were each laid as drawn and woven. So were the other 193 runs of keys.
- **Pointers.** An emulated pen drew a ring, and a right click laid nothing. A drag ended when it was let go outside the window, and kept a road that another tab had laid meanwhile. A tap on a half-hidden map hit the right field.
- **Keys.** The shortcuts worked as the page opened, and after Clear or Undo had lost the focus. They didn't reach the map from the atlas or the Guidebook.
- **Large cords,** which the last review left out. All 120, with 28 to 45 crossings left, kept their determinants when taut, by a separate calculation.
- **Settings and size.** Dark mode and forced colors were readable. With the browser's font at 20 and 24 px, four long captions fit their badges in each layout. On a map of 33 rings, the last could be chosen in each layout.
- **Random play.** 2,700 taps, drags and keys, by mouse and by touch, raised no error. A reload after each hundred kept the map and the badges, and announced nothing.

Not tried: a screen reader, a real pen or phone, or another browser.

## 2027-01-08, at c63154e

Columns and rows count from 1 at the top left. Each case starts in a new browser.

### Bug: a loop that's closed across a longer road isn't the one that's shown

1. Clear. Drag a ring through these (column, row) corners: (1, 1), (12, 1), (12, 4), (1, 4), (1, 1).
2. Drag a trefoil across it, in one stroke: (7, 7), (8, 7), (8, 5), (3, 5), (3, 6), (6, 6), (6, 3), (4, 3), (4, 7), (7, 7).

**Right:** the signpost gives 3 and "You tied the trefoil!", and the trefoil is pulled tight. SPEC.md and README.md say that this happens to the loop that closes. The ring was closed already, and its crossings with other roads don't count.

**Seen:** the signpost stays on the old ring, with 1 and "A plain ring", beside the toasts "A new souvenir, for the number 3!" and "Found: the trefoil!". The trefoil is only shown after a press on "Road 2". The badge and the card are right.

It happens the other way round too. Close the first map, and drag a ring through (10, 4), (10, 5), (8, 5), (8, 4), (10, 4). The toast is for the number 1, but the signpost says 3 and "You tied the trefoil!", and the trefoil is pulled tight again. A ring that's drawn beside the trefoil is shown as it should be.

### For the owner to decide

- **Should a badge get its map back from its second copy?** Win the 3, change one tile of its map to `x` in the saved `badges`, and reload. The badge is "Unnamed" and a tap does nothing, even after the trefoil is tied again. Yet its own record is whole: cut `badges` short instead, and "Trefoil" comes back.
- **Should a player be told when the saved map can't be read?** With one unreadable step in the history, the page opens on the first map without a word, though the current map is sound. The next move sets the text aside, as README.md says, but nothing on the page can bring it back.
- **Should looking at another map empty Redo?** Undo a move, open a ready-made road, and Undo. The map is back, but the move can no longer be redone. A badge and a card replace the map in the same way.
- **Should a double click on "Try it" reach the map?** At 1280 × 800, the first click on the three-twist knot's button closes the atlas, and the second lays a stray piece on the exercise. Undo removes it.

### What was tried, and held

All of this but the cords was on the built page, in Chromium.

- **Numbers and names.** 2,293 roads on 1,000 generated maps agreed with a separate model in their determinants, headlines and counts. It names knots by the Alexander polynomial, and takes slack out in a random order. All seventeen knots came up, and the 204 badges and their captions were right after a reload. The model gave each atlas picture its name too.
- **Proved rules.** Thirty taps with Twist kept the number and the name. A finger's slip of 9 px was a tap. A trefoil drawn by keyboard was woven, and earned only the 3.
- **The cord.** Of 929 cords, none panicked, and all 562 plain rings pulled out into rings. Each with fewer than 28 crossings left kept its determinant.
- **Saves.** A killed browser kept the map, its history and the badges. Full storage gave a warning and kept the badges. Blocked IndexedDB, a collection cut short, and Back after another tab's move lost nothing. Two tabs moving at once kept every badge, and lost moves only as "Known limits" says.
- **Size.** The 48-crossing road was right, and its number fit at seven window sizes. Captions were whole, at 11.2 px, at nine sizes from 280 to 1280 px wide. With 3,000 badges and 1,000 steps, the page opened in about 3 s, and a move that won a badge took 1.3 s.

Not tried: a pen, a screen reader, a real phone, or another browser.
