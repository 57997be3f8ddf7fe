# The Knotted Mountain Road

Lay a looping road with bridges and tunnels, while hills and inns grow around it. When the loop closes, the road lifts off the map and is pulled tight in the sky, and a signpost gives its *determinant*, a number that helps tell knots apart. Each new number earns a souvenir badge, and each small knot gets its name and a card in the atlas.

It's a page of HTML and SVG with no server, written in Stet. Stet's pages are experimental, and this one has only been tried in Chromium.

    stet run --watch    # serves it, with Node 22.15 or later
    stet test           # needs Chromium too
    stet prove

## How to play

- **Drag** across the fields, on any slant, to lay a road, or pick a piece and tap to place it. A second tap turns it.
- **Tap a crossing** with Draw to swap which strand is on top. **Twist** adds a curl to a bend.
- **Drag the knot** in the sky to turn it, or Tab to it and use the arrows. **Tap a badge** or its name to bring back the map that won it.
- **Roads to finish** has five to start from. Impostor's Gorge is a true knot whose determinant is 1.
- The **Atlas** has seventeen knots to find, and lays any of them out to try.
- The **Guidebook** explains the number, slack and names, and lists the keys.

## Slack, names and the atlas

Two things are *slack*: a simple twist, and an overlap, which is two crossings that the road passes over one straight after the other, and elsewhere under in the same way. Slack is taken out until there's none, and the signpost says how many crossings are left.

| Crossings left | The headline |
|-|-|
| None | "A plain ring" |
| Any others, if the number is 1 | "Knotted? It could go either way" |
| Up to seven | "You tied the …!", with one of seventeen knots. Mirror images count as one |
| More than seven | "Properly knotted!" |

The atlas has a card for each of the seventeen. A knot is found, and announced once, when a move leaves a new or changed road that has its name. A found card brings back the map that first tied it. A missing card's **Try it** lays its shape with a gap and a wrong crossing, and keeps the card under the signpost as the goal. In a save from before the atlas, the knots on the map and on the badges' maps count as found.

Each badge has one *caption*, which names the knot on the map that won it. That's the name as the atlas spells it, or "Plain ring", or else "Unnamed". The caption is part of the badge, for a tap and for a screen reader, and the empty places have none. It's at least 11 px, wraps between words or at a hyphen, and is never cut short. Captions change nothing about which badges and cards a player has or earns.

## The rules that it keeps

The proofs are about the rules, and not about the screen. Which road the signpost is on, what the page shows, and everything that's saved or shared between tabs are at most tested. The proofs about names, captions and weaving assume that the code doesn't panic. The two about announcements rest on Stet's experimental model of a page.

**Adding a simple twist never changes a road's determinant.**
- Proved: the number is worked out from the list of crossings that a car meets on one lap. A twist anywhere in that list, turning either way, leaves the number alone. So does starting the lap somewhere else (determinant.stet).
- Proved: a tap or a drag with the Twist tool either does nothing, or turns the bend that was pressed into a crossing with a loop of three new bends, and changes no other field (tools.stet, gesture.stet).
- Only tested: that the lap over those new tiles then has one more crossing and the same number, which bends can be twisted, and that it doesn't matter which way a lap runs.

**The determinant is calculated in whole numbers.**
- Proved: each closed road that's found follows the tiles, meets each of its crossings once from above and once from below, and has at most 50 of them (road.stet).
- Proved: for every such road, the calculation ends, nothing overflows or panics, every division is exact, and the result is the determinant that the Guidebook defines, with any twists left in (road.stet, matrix.stet).
- Only tested: that every closed road is found, and only once, and that a tile is drawn with the right strand on top. The definition itself is tested against known knots, against Kauffman's bracket on maps of up to nine crossings, and against Goeritz's matrix on generated roads that fill the map. That it's unchanged by sliding one strand over another is taken from knot theory.

**A badge is awarded only for a number that's new to the collection.**
- Proved: a collection never has a number twice, an award adds a badge exactly when its number is new, and it never loses or replaces one (souvenirs.stet). A souvenir is only announced after some collection has taken it as new (app.stet).
- Proved: every number that's picked out of a damaged save keeps a badge, though the badge may lose its map (souvenirs.stet).
- Checked at run time: a saved collection has no number twice.
- Only tested: that each closed road's number is compared with all of the player's badges, and that a new one is announced just once. So are saving, sharing between tabs, and picking numbers out of a damaged save (saved_badges.tests, souvenirs.tests).

**A result of one is never claimed as proof that the road is unknotted.**
- Proved: a road is called "A plain ring" exactly when no crossing is left, whatever its number. Any other road that gives 1 gets "Knotted? It could go either way", and words that say that some true knots give 1 too (verdict.stet).
- Only tested: what the page shows. For seven roads that give 1, every word on the page is checked against a list, from the closing of the road until the cord is taut (undecided.tests). So a new phrase on the page has to be added there.

**A name, including "A plain ring", is only given when it's certain.**
- Proved: what's left of a road comes from taking out twists and overlaps and nothing else, and has no slack. So "A plain ring" means that every crossing slid out (slack.stet, road.stet).
- Proved: a road is named exactly when at most seven crossings are left and a knot in the program's table fits it. That knot has the road's determinant and Jones polynomial, and needs no more crossings than are left. Two knots never both fit. Past seven, the words give a name only as an example (verdict.stet).
- Only tested: working out the polynomial, whether each crossing is left- or right-handed, that the order in which slack comes out doesn't matter, and that the signpost shows the verdict. Every drawing of up to seven crossings that has no slack is tried, and gets a name unless it gives 1. That sliding out slack keeps the knot is taken from knot theory, and tested by both numbers.
- Only tested: the table. Each row is checked against a list of crossings that ties its knot, and the table's numbers against those of every reduced, alternating drawing of up to seven crossings. Which name goes with which list was entered by hand, with no published table to compare. The granny and the reef share a list, so they're checked on maps, as two trefoils of one hand or of both.

**Every badge has exactly one caption, and captions change nothing about which badges and cards a player has or earns.**
- Proved: a caption goes by the first road found on the badge's map that has the badge's number. If that road has a knot's name, so has the caption. If it gives 1 and every crossing slides out, the caption is "Plain ring". Every other badge is "Unnamed", and no name goes under another knot's number (captions.stet).
- Checked by the compiler: working out a caption only reads the badge, and drawing it can't change or save anything.
- Only tested: reading a badge's map, how each name is spelled, that the page shows one caption under each badge and in its label, and that every name fits in each layout (the two captions.tests).

**Adding a simple twist never changes a road's name.**
- Proved: a twist anywhere in a road's list of crossings leaves its name, or its lack of one, alone, so long as each other crossing stays left- or right-handed as it was (road.stet).
- Only tested: that the Twist tool does just that to the list, and that it doesn't matter where a lap starts or which way it runs (verdict.tests).

**A knot is marked as found only once the player has had a road that ties it, and then it's never lost or announced again.**
- Proved: a road counts as a find of just the knot that it's named as. A list of finds never has a knot twice, and adding to it loses, replaces and makes up none (finds.stet). A knot is only announced after some such list has taken it as new (app.stet).
- Only tested: that only the player's roads are counted, that they're compared with all of the player's finds, and that a knot is announced just once. So are saving the finds, recovering damaged ones, sharing them between tabs, and filling them in from an old save (saved_finds.tests, finds.tests). The pictures, "Try it" and the goal are tested for each of the seventeen (pictures.tests, goal.tests).

**A press that stays less than 10 px from where it went down does exactly what a still tap there does.**
- Proved: until a press has been 10 px away, it leaves the map and the cursor as a tap on its first field does, with any tool (gesture.stet).
- Only tested: that the page passes on the right field and pixels, for a finger and a mouse, and that a press that has gone farther, into another field, is a drag even if it comes back (hand.tests). One that stays in its own field is still a tap. A pen runs the same code, but hasn't been tried.

**Weaving never swaps a crossing that was there before the drag or the run of keys began.**
- Proved: weaving leaves alone every crossing on the map that it's told is the older one (weaving.stet). Laying the road is another matter: a drag or a run that turns on a crossing replaces it with a bend.
- Proved: a run remembers the map that it began on, and once anything else has been built, undone or redone, the next press begins a new run (run.stet, map_history.stet).
- Only tested: that weaving is told the right older map, for a drag and for a run, that the new crossings are woven, that a run which never turns straight back leaves the map that a drag would, that a road earns no badge until it's woven, and what else breaks a run (weaving.tests, run.tests).

**A drag that passes across a straight stretch of road, with free fields around it, leaves it whole, and its crossings as they were.**
- Only tested: lines, arcs and ovals are drawn across a straight road, and lines across generated maps. At least 196 of 200 large figures of eight and trefoils have to come out as drawn (slants.tests). An oval that's let go where it was pressed has to close (gesture.tests).

**A drag from middle to middle of fields, along rows and columns, is laid on just those fields.**
- Only tested: 600 such drags on generated maps lay what they did before any drag was shifted (gesture.tests).

**The loop that a move closes is shown, ahead of any road that it only crosses.**
- Proved: of the closed roads that a move changed, one is picked, and it's one that wasn't closed on those same fields before, if there is one (spotlight.stet).
- Only tested: finding the roads that changed, and that the signpost and the cord follow the pick (drawing.tests).

It's also proved that no tile's road forks (tile.stet), and that Undo and Redo lose no step. Any other change keeps the old map for Undo, but empties Redo, and only the last 1,000 steps are kept (map_history.stet).

The rest is only tested. That includes the cord, which is a simulation in floating point: tests read the crossings off the tightened cord, and check that they give the road's determinant. A cord could snag, so one that stays tangled is no proof of a knot.

## What was decided here

- Each closed loop is a road of its own, and its crossings with other roads don't count. So there are no links, and every determinant is odd.
- After a move, the signpost and the sky go to the longest loop that it closed or rerouted. If there's none, they go to the longest closed road that it crossed or changed.
- A 1 earns a badge like any other number. The ready-made roads earn badges and cards too.
- A caption goes by the badge's own road, and not by its number. So a 5 may be "Figure-eight", "Cinquefoil" or "Unnamed", and a 1 from Impostor's Gorge is "Unnamed". A later road with the same number doesn't change it.
- Captions aren't saved, but worked out from the badges' maps, so old badges have them too. If several roads on a map have the badge's number, the caption names the first in reading order, which is the one that a tap shows. A badge that has lost its map is "Unnamed".
- Knots that share a determinant are told apart by their Jones polynomials. The words say that the number didn't settle the name when another knot has that number, and no more crossings than are left.
- Undo and Redo are moves, so they can find a knot. All the knots that one move finds share one toast.
- "Try it" takes up Draw, and lays one wrong crossing. Closing its gap may tie a simpler knot, which counts. The goal belongs to its tab, outlasts Undo, and goes when any tab finds its knot.
- Each time that the page opens, the knots on the badges' maps and then on the map count as found, unannounced. Maps that are only in the history don't.
- A drag that goes round closes if it's let go within 10 px of where it was pressed, or runs on from there by less than a field. But one from middle to middle of fields is laid field by field, so it stays open if its start joins a loose end beside it, or if it comes back by the side that it left.
- Where a drag passes across a road on a slant, its own or an older one, it's shifted by up to 1.6 fields so that the two cross squarely. One that only curves past a road is kept clear of it. An older road is never moved.
- A drag *follows* a road, and so reroutes it where it turns off, if it begins or ends along it, keeps to it round four bends, or runs level with it for a field or more. That's judged by the pointer's own path, so a steady slant from one side of a straight road to the other doesn't count, even if it's shallow. A nearly level drag along a road does.
- A new strand goes over an old one. If the stroke closes the road, the crossings that it made are woven over and under by turns, since otherwise no doodle would ever be knotted.
- An unbroken run of Shift+arrow presses is laid and woven as one drag, though each press is a step of Undo. An arrow on the map without Shift breaks the run, and so does picking a tool, reloading, or any other change to the map, in any tab. Nothing else does, even a tap or a Redo that changes nothing.
- Each of those presses leaves the map that the drag would if it ended there. So a loop may close on the way, and earn its badge, and the next press opens it again. A press that turns straight back lays nothing, and the next one begins a new drag, which is still woven with the run.
- A window that's 560 to 960 px wide and at most 480 px high counts as a sideways phone. The sky and the map fill its height and stay put, while the tools, the signpost and the rest scroll beside them. The line under the title is left out. The goal comes after the three buttons there, so that it pushes none of them out of view. The fit is tested from 667 × 375 to 844 × 390.
- Any other window that's 601 to 960 px wide has that layout too, if it's at least 9/10 as wide as it's high. A taller one has the tools and the signpost under the map, which shrinks to leave them in view, and its toasts at the top.
- A window that's at most 600 px wide, and at least 5/3 as high, counts as an upright phone. Its sky is taller, and its toasts are at the top, clear of the signpost. The cord is twice its old size if the window is at least 780 px high and twice as high as wide, and otherwise nearly half as large again. A shorter phone, up to 430 px wide and over 480 px high, has its toasts at the top too, and may need a swipe to reach the signpost.
- On a sideways phone or a wide touch screen, there's some room after the badges, so that the first row's captions can be scrolled clear of the toasts. The last row's may be covered until the toasts go.
- The map, its last 1,000 steps and the badges are saved in the browser, shared by its tabs, and kept if it's killed. A badge's map or a ready-made road replaces the player's without asking, and Undo brings that back, even after a reload. Undo takes back the latest step, whichever tab made it, but never a badge.
- A saved map that can't be read is set aside by the next move, under `journal.unread`.
- Each badge is saved in the collection and in a record of its own, so it outlasts a killed browser, or two tabs that save at once. If there's no room, each move tries again.
- A damaged collection keeps each badge whose entry and number can still be read, and the first of any two for one number. A badge that has lost its map still counts as won. The next save sets the damaged text aside, under `badges.replaced` or `badges.unread`.
- Finds are saved and recovered in the same ways as badges, under `atlas` and in records. One that has lost its map still counts, and its card leaves the player's map alone.

## Known limits

- A crossing needs a straight piece within a field or so, with room on both sides. Where there's none, the new road breaks off and leaves the other whole. So an older road that climbs in steps of one field, all bends, can't be crossed there. The search for room is bounded, and in a long scribble the later crossings may break off too.
- A very long scribble lags, since the whole drag is worked out again at each move of the pointer.
- An oval that's carried well past its start can stay open.
- A badge whose saved map is damaged stays "Unnamed", even if its knot is tied again.
- If the saved history can't be read, the page opens on the first map, without a warning.
- Opening another map, from a badge, a card or Roads to finish, empties Redo.
- A double click on "Try it" can lay a piece, since the second click reaches the map. Undo removes it.
- Two tabs that edit the map within milliseconds can lose one move.
- The cord of a very large road may be called taut while it could still shrink.

## The code

In site/src, rules/ has plain functions and their claims, rules/proofs/ has the longer lemmas, state/ has what the page remembers, and views/ draws it. A drag's fields are found in stroke.stet, following.stet decides where they follow a road, and fitting.stet shifts them where they don't.

The page uses Stet's look, icons, dialog, menus, toasts and shortcuts. It leaves out extra/undo, whose history can't be saved, extra/zoomable, since a drag on the map has to lay road and not pan, and tooltips, since a finger can't hover. Each tool's hint is under the map instead. The buttons that choose a road aren't widgets/tabs, since they change the sky and the car as well as one panel.
