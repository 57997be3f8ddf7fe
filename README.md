# The Knotted Mountain Road

This is a web page for tying knots in a road. You lay a looping road with bridges and tunnels, while hills and inns grow around it. When the loop closes, it's pulled tight in the sky like a cord, and a signpost gives its *determinant*, a number that helps tell knots apart. Each new number earns a souvenir badge, and each small knot gets a card in the atlas.

The page is HTML and SVG, written in Stet, and has no server. Stet's pages are experimental, and this one has only been tried in Chromium.

## Tie a first knot

You need Stet, and Node 22.15 or later. Run this in the project's folder:

    stet run

Open http://127.0.0.1:8080. The first map is a road with a gap. Tap each of the two fields that are marked with a plus, and the signpost says:

    Determinant 3
    You tied the trefoil!
    No other knot gives this number with so few crossings.
    26 km   3 crossings   0 simple twists   3 left

Now tap a crossing to swap which strand is on top, or press Clear and drag a road of your own, on any slant. You can also pick a piece and tap to place it, and a second tap turns it. Twist adds a curl to a bend. Drag the knot in the sky to turn it, or Tab to it and use the arrows.

"Roads to finish" has five roads to start from, among them Impostor's Gorge, a true knot that gives 1. The Guidebook explains the mathematics and lists the keys.

## What's proved, and what's only tested

The page makes the four promises below. Later sections say what's proved about their own rules, and **whatever isn't called proved is at most tested.** That includes all that the page shows, and everything that's saved or shared between tabs. The proofs about names, captions and weaving assume that the code doesn't panic, and the two about announcements rest on Stet's experimental model of a page.

**Adding a simple twist never changes a road's determinant or its name.** Both come from the list of crossings that a car meets on one lap. It's proved that a twist anywhere in that list, turning either way, leaves the number alone, and so does starting the lap elsewhere. It leaves the name, or the lack of one, alone too, so long as each other crossing stays left- or right-handed. It's also proved that the Twist tool either does nothing, or turns the bend that was pressed into a crossing with a loop of three new bends, and changes no other field. Which bends can be twisted, and that those tiles add just one twist to the list, are only tested. So is that a lap's direction doesn't matter, nor its start to the name.

**The determinant is calculated in whole numbers.** It's proved that no tile's road forks, and that each closed road that's found follows the tiles, has at most 50 crossings, and meets each once from above and once from below. For every such road the calculation ends without overflow or panic, divides exactly, and gives the number that the Guidebook defines. That every closed road is found just once, and that a tile is drawn with the right strand on top, are only tested. The definition itself is tested against known knots, Kauffman's bracket and Goeritz's matrix. That sliding one strand over another keeps the number is taken from knot theory.

**A badge is awarded only for a number that's new to the collection.** It's proved that a collection never has a number twice, that an award adds a badge exactly when its number is new and never loses or replaces one, and that a badge is only announced after some collection has taken it as new. That each road's number is compared with all of the player's badges, and announced just once, is only tested.

**A result of one is never claimed as proof that the road is unknotted.** It's proved that a road is called "A plain ring" exactly when no crossing is left once its slack is out, and that any other road that gives 1 gets a warning that some true knots give 1 too. What the page shows is only tested, by checking each of its words against a list for seven such roads. So a new phrase on the page has to be added to undecided.tests.

The cord is a simulation in floating point. Tests read the crossings off the taut cord, and check that they give the road's determinant. A cord could snag, so one that stays tangled is no proof of a knot.

## The rules

### Taps and drags

- A press that stays less than 10 px from where it went down does exactly what a still tap there does. One that has gone farther, into another field, is a drag even if it comes back. One that stays in its own field is a tap.
- A drag from middle to middle of fields, along rows and columns, is laid field by field, on just those fields. So it stays open if its start joins a loose end beside it, or if it comes back by the side that it left.
- Any other drag that goes round closes if it's let go within 10 px of where it was pressed, or runs on from there by less than a field.
- A drag that passes across a straight stretch of road, with free fields around it, leaves that road whole and its crossings as they were. On a slant, the drag is shifted by up to 1.6 fields to cross squarely, whether the road is an older one or its own. One that only curves past a road is kept clear of it. An older road is never moved.
- A drag *follows* a road, and so reroutes it where it turns off, if it begins or ends along it, keeps to it round four bends, or runs level or nearly level with it for a field or more. That's judged by the pointer's own path, so a steady slant from one side of a straight road to the other doesn't count, even if it's shallow.

It's proved that until a press has been 10 px away, it leaves the map and the cursor as a tap on its first field does, with any tool. That the page passes on the right field and pixels is only tested, for a finger and a mouse. So are the other rules, on generated lines, arcs, ovals and knots. At least 196 of 200 large figures of eight and trefoils have to come out as drawn.

### Weaving and runs of keys

- A new strand goes over an old one. If a drag closes the road, the crossings that it made are woven over and under by turns, since otherwise no doodle would be knotted. A road earns no badge until it's woven.
- Weaving never swaps a crossing that was there before the drag or the run began. But a drag or a run that turns on a crossing replaces it with a bend.
- An unbroken *run* of Shift+arrow presses is laid and woven as one drag, though each press is a step of Undo. An arrow on the map without Shift breaks the run, and so does picking a tool, reloading, or any other change to the map, in any tab. Nothing else does, even a tap or a Redo that changes nothing.
- Each press leaves the map that the drag would if it ended there. So a loop may close on the way and earn its badge, and the next press opens it again. A press that turns straight back lays nothing, and the next begins a new drag, which is still woven with the run.

It's proved that weaving leaves alone every crossing on the map that it's told is the older one. It's also proved that a run remembers the map that it began on, and that once anything else has been built, undone or redone, the next press begins a new run. That weaving is told the right older map is only tested.

### The signpost

- Each closed loop is a road of its own, and its crossings with other roads don't count. So there are no links, and every determinant is odd.
- After a move, the signpost and the sky go to the longest loop that it closed or rerouted. If there's none, they go to the longest closed road that it crossed or changed.
- Two things are *slack*. One is a simple twist. The other is an overlap, where the road passes over two crossings in a row, and elsewhere under the same two in a row. Slack is taken out until there's none, and the signpost says how many crossings are left.
- A name is only given when it's certain. Knots that share a determinant are told apart by their Jones polynomials. The words say that the number didn't settle the name when another knot has that number, and no more crossings than are left.

| Crossings left | The headline |
|-|-|
| None | "A plain ring" |
| Any others, if the number is 1 | "Knotted? It could go either way" |
| Up to seven | "You tied the …!", with one of seventeen knots. Mirror images count as one. |
| More than seven | "Properly knotted!", and the words give a name only as an example. |

It's proved that of the closed roads that a move changed, the one that's picked wasn't closed on those same fields before, if there is such a road. Finding those roads is only tested.

It's proved that what's left of a road has no slack, and comes from taking out slack and nothing else. A road is named exactly when at most seven crossings are left and a knot in the program's table has its determinant and its polynomial, and needs no more crossings. Two knots never both fit. Working out the polynomial and each crossing's hand is only tested, and so is that the order in which slack comes out doesn't matter. That taking it out keeps the knot is from knot theory.

The table is tested against every drawing of up to seven crossings that has no slack, and against a list of crossings for each name. Those lists were entered by hand, with no published table to compare. The granny and the reef share a list, so they're checked on maps.

### Badges and captions

- A 1 earns a badge like any other number, and the ready-made roads earn badges and cards too.
- Each badge has exactly one *caption*, and the empty places have none. It names the knot on the map that won the badge, as the atlas spells it, or says "Plain ring", or else "Unnamed". So a 5 may be "Figure-eight", "Cinquefoil" or "Unnamed", and a later road with the same number doesn't change it.
- If several roads on that map have the badge's number, the caption names the first in reading order. A tap on the badge brings back its map, and shows that road.
- The caption is part of the badge, for a tap and for a screen reader. It's at least 11 px, wraps between words or at a hyphen, and is never cut short.
- Captions aren't saved, but worked out from the badges' maps. They change nothing about which badges and cards a player has or earns.

It's proved that a caption goes by the first road found on the badge's map that has its number, that it has that road's name if there is one, that it says "Plain ring" only if every crossing slides out, and that no name goes under another knot's number. The compiler checks that working one out and drawing it change nothing. Reading the badge's map and spelling the names are only tested.

### The atlas

- The atlas has a card for each of the seventeen knots. A knot is *found* when a move, which may be Undo or Redo, leaves a new or changed road that has its name. It's announced once and never lost, and all the knots that one move finds share a toast.
- Each time that the page opens, the knots on the badges' maps and then on the map count as found, unannounced. Maps that are only in the history don't.
- A found card brings back the map that first tied its knot.
- A missing card's "Try it" takes up Draw, lays the knot with a gap and one wrong crossing, and keeps the card under the signpost as the goal. Closing the gap may tie a simpler knot, which counts. The goal belongs to its tab, outlasts Undo, and goes when any tab finds its knot.

It's proved that a road counts as a find of just the knot that it's named as, that a list of finds never has a knot twice, and that adding to it loses, replaces and makes up none. A knot is only announced after some such list has taken it as new. That only the player's roads are counted, and compared with all of the player's finds, is only tested.

### Undo and saves

- The map, its last 1,000 steps, the badges and the finds are saved in the browser, shared by its tabs, and kept if it's killed.
- Undo takes back the latest step, whichever tab made it, but never a badge. Any new step empties Redo.
- A badge's map, a card's or a ready-made road replaces the player's without asking, and Undo brings that back, even after a reload.
- If the map and its history can't be read, the page opens on the first map without a warning. The next move sets the text aside under `journal.unread`.
- Each badge or find is saved twice, in a list under `badges` or `atlas` and in a record of its own, so it outlasts two tabs that save at once. If there's no room, each move tries again.
- A damaged list keeps each entry whose number or knot can still be read, and the first of any two for the same one. The next save sets the damaged text aside, under the list's name with `.replaced` or `.unread` after it.
- A badge or a find that has lost its map still counts, and a tap on it leaves the player's map alone. Such a badge stays "Unnamed", even if its knot is tied again.

It's proved that Undo and Redo lose no step, that any other change keeps the old map for Undo, and that every number that's picked out of a damaged save keeps a badge. Picking those numbers out is only tested. That a saved list has no number or knot twice is checked whenever it's read.

### Layouts

A window over 960 px wide has the tools on the map's left. A narrower one has them under the map, unless it's a sideways phone or a squat window.

- A **sideways phone** is 560 to 960 px wide and at most 480 px high. The sky and the map fill its height and stay put, while the tools, the signpost and the rest scroll beside them. The line under the title is left out, and the goal comes after the three buttons, so that it pushes none out of view. The fit is tested from 667 × 375 to 844 × 390.
- A **squat window** is 601 to 960 px wide and at least 9/10 as wide as it's high. It has the same layout.
- In a **tall window** of those widths, the map shrinks to leave the tools and the signpost in view under it, and the toasts are at the top.
- An **upright phone** is at most 600 px wide and at least 5/3 as high. Its toasts are at the top, clear of the signpost. Its sky is taller, which makes the cord nearly half as large again, or twice as large if the window is at least 780 px high and twice as high as wide.
- A shorter **slim phone**, up to 430 px wide and over 480 px high, has its toasts at the top too, and may need a swipe to reach the signpost.
- On a sideways phone or a wide touch screen, there's room after the badges, so that the first row's captions can be scrolled clear of the toasts. The last row's may be covered until the toasts go.

## Known limits

- A crossing needs a straight piece within a field or so, with room on both sides. Where there's none, the new road breaks off and leaves the other whole. So an older road that climbs in steps of one field, all bends, can't be crossed there.
- A very long scribble lags, since the whole drag is worked out again at each move of the pointer. The search for room is bounded, so its later crossings may break off too.
- An oval that's carried well past its start can stay open.
- A double click on "Try it" can lay a piece, since the second click reaches the map. Undo removes it.
- Two tabs that edit the map within milliseconds can lose one move.
- The cord of a very large road may be called taut while it could still shrink.
- A pen runs the same code as a finger or a mouse, but hasn't been tried.

## A guide to the code

`stet prove` checks the claims, and `stet test` runs the tests, which need Chromium. `stet run --watch` rebuilds the page as you edit. In site/src, rules/ has plain functions with their claims, rules/proofs/ has the longer lemmas, state/ has what the page remembers, and views/ draws it.

- **A drag** begins in gesture.stet, and a run of keys in run.stet. stroke.stet follows the pointer, and laying.stet turns the stroke into tiles. On the way, closing.stet decides whether it's a loop, following.stet where it follows a road, and fitting.stet how it's shifted. weaving.stet comes last.
- **A knot** is found in road.stet. determinant.stet gives its number, slack.stet takes out its slack, and verdict.stet names it.
- **The saves** are in state/. country.stet has the map and its history, saved_badges.stet the badges, and saved_finds.stet the finds. The last two share saved_twice.stet for saving, and rules/keepsakes.stet for reading damaged text. The claims on announcements are in app.stet.
- **The layouts** are named in layouts.stet, which lists the stylesheets that repeat each query. A test keeps them in step.
- **The page's tests** share player.tests, windows.tests and saves.tests, and count fields from 0. The maps that tests share are in rules/tangles.tests, and their freehand drags in rules/doodles.tests. Keep spec functions and slow models apart from the code that they check, however alike they look.

The page uses Stet's look, icons, dialog, menus, toasts and shortcuts. It leaves out extra/undo, whose history can't be saved, and extra/zoomable, since a drag on the map has to lay road and not pan. It has no tooltips, since a finger can't hover, and shows each tool's hint under the map. The buttons that choose a road aren't widgets/tabs, since they change the sky and the car as well as one panel.
