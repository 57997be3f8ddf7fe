# The Knotted Mountain Road

Lay a looping road with bridges and tunnels, while hills and inns grow around it. When the loop closes, the road lifts off the map and is pulled tight in the sky, and a signpost gives its *determinant*, a number that helps tell knots apart. Each new number earns a souvenir badge.

It's a page of HTML and SVG with no server, written in Stet. Stet's pages are experimental, and this one has only been tried in Chromium.

    stet run --watch    # serves it, with Node 22.15 or later
    stet test           # needs Chromium too
    stet prove

## How to play

- **Drag** across the fields to lay a road, or pick a piece and tap to place it. A second tap turns it.
- **Tap a crossing** with Draw to swap which strand is on top. **Twist** adds a curl to a bend.
- **Drag the knot** in the sky to turn it, and **tap a badge** to bring back the map that won it.
- **Roads to finish** has five to start from. Impostor's Gorge is a true knot whose determinant is 1.
- The **Guidebook** explains the number, and lists the keys.

## The rules that it keeps

**Adding a simple twist never changes a road's determinant.** This is proved for a road's list of crossings, wherever the twist goes in it and whichever way it turns (determinant.stet). It holds because twists are taken out before the arithmetic. These are only tested: reading that list off the tiles, that it doesn't matter where a lap starts or which way it runs, and that the Twist tool adds just a twist.

**The determinant is calculated in whole numbers.** It uses only integers, and an overflow would stop the calculation rather than give a wrong number. That it's the right number is only tested: against known knots, against Kauffman's bracket on generated maps, and on a road of 48 crossings.

**A badge is awarded only for a number that's new to the collection.** It's proved that a collection never has a number twice, that an award adds a badge exactly when its number is new, and that it never loses or replaces one (souvenirs.stet). Offering each closed road's number, and saving the collection, are only tested.

**A result of one is never claimed as proof that the road is unknotted.** It's proved that the verdict is "undecided" exactly when the determinant is 1, and that its words then say that the number can't tell a plain ring from some true knots (verdict.stet). That the page shows those words is only tested.

It's also proved that no tile's road forks, and that when the verdict says which knots a road must be among, it leaves out none of those in the table that fit. The table itself was entered by hand.

The rest is only tested. That includes the cord, which is a simulation in floating point: tests read the crossings off the tightened cord, and check that they give the road's determinant. A cord could snag, so one that stays tangled is no proof of a knot.

## What was decided here

- Each closed loop is a road of its own, and its crossings with other roads don't count. So there are no links, and every determinant is odd.
- A 1 earns a badge like any other number, and is undecided even for a road with no crossings. The ready-made roads earn badges too.
- A knot is named only if nothing else fits its determinant and its crossings, and only if it has at most seven of those, apart from twists. Mirror images count as one knot.
- A new strand goes over an old one. If the stroke closes the road, the crossings that it made are woven over and under by turns, since otherwise no doodle would ever be knotted.
- The map and the badges are saved in the browser, and shared by its tabs. Undo doesn't take a badge back.

## The code

In site/src, rules/ has plain functions and all of the claims, state/ has what the page remembers, and views/ draws it.

The page uses Stet's look, icons, dialog, menus, toasts, shortcuts and undo. It leaves out extra/zoomable, since a drag on the map has to lay road and not pan, and tooltips, since a finger can't hover. Each tool's hint is under the map instead. The buttons that choose a road aren't widgets/tabs, since they change the sky and the car as well as one panel.
