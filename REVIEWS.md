# Reviews

## 2027-01-08, at c63154e

Columns and rows count from 1 at the top left. Each case starts in a new browser.

### Bug: a loop that's closed across a longer road isn't the one that's shown

1. Clear. Drag a ring through these (column, row) corners: (1, 1), (12, 1), (12, 4), (1, 4), (1, 1).
2. Drag a trefoil across it, in one stroke: (7, 7), (8, 7), (8, 5), (3, 5), (3, 6), (6, 6), (6, 3), (4, 3), (4, 7), (7, 7).

**Right:** the signpost gives 3 and "You tied the trefoil!", and the trefoil is pulled tight. SPEC.md and README.md say that this happens to the loop that closes. The ring was closed already, and its crossings with other roads don't count.

**Seen:** the signpost stays on the old ring, with 1 and "A plain ring", beside the toasts "A new souvenir, for the number 3!" and "Found: the trefoil!". The trefoil is only shown after a press on "Road 2". The badge and the card are right.

It happens the other way round too. Close the first map, and drag a ring through (10, 4), (10, 5), (8, 5), (8, 4), (10, 4). The toast is for the number 1, but the signpost says 3 and "You tied the trefoil!", and the trefoil is pulled tight again. A ring that's drawn beside the trefoil is shown as it should be.

### For the owner to decide

- **Should a badge get its map back from its second copy?** Win the 3, change one tile of its map to `x` in the saved `badges`, and reload. The badge is "Unnamed" and a tap does nothing, even after the trefoil is tied again. Yet its own record is whole: cut `badges` short instead, and "Trefoil" comes back.
- **Should a player be told when the saved map can't be read?** With one unreadable step in the history, the page opens on the first map without a word, though the current map is sound. The next move sets the text aside, as README.md says, but nothing on the page can bring it back.
- **Should looking at another map empty Redo?** Undo a move, open a ready-made road, and Undo. The map is back, but the move can no longer be redone. A badge and a card replace the map in the same way.
- **Should a double click on "Try it" reach the map?** At 1280 × 800, the first click on the three-twist knot's button closes the atlas, and the second lays a stray piece on the exercise. Undo removes it.

### What was tried, and held

All of this but the cords was on the built page, in Chromium.

- **Numbers and names.** 2,293 roads on 1,000 generated maps agreed with a separate model in their determinants, headlines and counts. It names knots by the Alexander polynomial, and takes slack out in a random order. All seventeen knots came up, and the 204 badges and their captions were right after a reload. The model gave each atlas picture its name too.
- **Proved rules.** Thirty taps with Twist kept the number and the name. A finger's slip of 9 px was a tap. A trefoil drawn by keyboard was woven, and earned only the 3.
- **The cord.** Of 929 cords, none panicked, and all 562 plain rings pulled out into rings. Each with fewer than 28 crossings left kept its determinant.
- **Saves.** A killed browser kept the map, its history and the badges. Full storage gave a warning and kept the badges. Blocked IndexedDB, a collection cut short, and Back after another tab's move lost nothing. Two tabs moving at once kept every badge, and lost moves only as "Known limits" says.
- **Size.** The 48-crossing road was right, and its number fit at seven window sizes. Captions were whole, at 11.2 px, at nine sizes from 280 to 1280 px wide. With 3,000 badges and 1,000 steps, the page opened in about 3 s, and a move that won a badge took 1.3 s.

Not tried: a pen, a screen reader, a real phone, or another browser.
