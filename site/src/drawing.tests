// What becomes of a road that's drawn on the page.
import random
import test_tabs { BrowserTab, css }
import ./player {
  Pointer, badges, begin_drag, captions, close_gap, drag, drag_through, figures, headline, middles,
  open_empty_map, open_quiet_page, reading, saved_map,
}
import ./rules/board { Cell, cells }
import ./rules/geometry { Point }
import ./rules/road { closed_roads }

with test_tabs

fn is_one_road(tab: BrowserTab) -> Bool {
  closed_roads(saved_map(tab)).size == 1 and tab.count(css(".barrier")) == 0
}

// A cord starts out with four pieces for each kilometer of its road.
fn is_pulling(tab: BrowserTab, kilometers: Int) -> Bool {
  figures(tab).starts_with("{kilometers} km")
    and tab.is_visible("Pulling tight…")
    and tab.count(css(".rope g")) == 4 * kilometers
}

test "a trefoil that's closed across a longer ring is shown and pulled tight" {
  tab = open_empty_map()
  drag(tab, [(0, 0), (11, 0), (11, 3), (0, 3), (0, 0)])
  drag(tab, [(6, 6), (7, 6), (7, 4), (2, 4), (2, 5), (5, 5), (5, 2), (3, 2), (3, 6), (6, 6)])
  expect reading(tab) == "3: You tied the trefoil!" and is_pulling(tab, 24)
}

test "a ring that's closed across a longer trefoil is shown and pulled tight" {
  tab = open_quiet_page()
  close_gap(tab)
  drag(tab, [(9, 3), (9, 4), (7, 4), (7, 3), (9, 3)])
  expect reading(tab) == "1: A plain ring" and is_pulling(tab, 6)
}

test "a drag that's let go where it was pressed closes, even at the edge of its field" {
  tab = open_empty_map()
  edge: List<Point> = [Point { x: 405.0, y: 350.0 }]
  drag_through(tab, :mouse, edge + middles([(4, 1), (1, 1), (1, 3)]) + edge)
  expect reading(tab) == "1: A plain ring" and is_one_road(tab)
}

test "a figure of eight that's dragged on a slant has one crossing" {
  set_time_limit(120s)
  tab = open_empty_map()
  corners = [(2, 1), (8, 5), (8, 1), (2, 5), (2, 1)]
  drag(tab, corners, pointer: each(Pointer.mouse, :finger), moves: each(1, 11))
  expect reading(tab) == "1: A plain ring" and is_one_road(tab)
  expect figures(tab).contains(" km, 1 crossing,")
}

test "a trefoil that's dragged on a slant is tied, in one step" {
  set_time_limit(120s)
  tab = open_empty_map()
  corners = [(3, 6), (0, 4), (3, 0), (10, 4), (10, 6), (7, 6), (3, 3), (7, 0), (10, 2), (3, 6)]
  drag(tab, corners, pointer: each(Pointer.mouse, :finger), moves: each(1, 11))
  expect reading(tab) == "3: You tied the trefoil!" and is_one_road(tab)
  expect figures(tab).contains(" km, 3 crossings,") and badges(tab) == ["3"]
  tab.click("Undo")
  expect saved_map(tab).is_empty()
}

test "a star that's dragged in five lines is the cinquefoil, in one step" {
  tab = open_empty_map()
  drag(tab, [(5, 0), (8, 6), (0, 2), (10, 2), (2, 6), (5, 0)])
  expect reading(tab) == "5: You tied the cinquefoil!"
  expect figures(tab).starts_with("46 km, 5 crossings,")
  expect badges(tab) == ["5"] and captions(tab) == ["Cinquefoil"]
  tab.click("Undo")
  expect saved_map(tab).is_empty()
}

test "a loop that's still held shows only on the map, and Escape leaves nothing of it" {
  tab = open_empty_map()
  begin_drag(tab, [(2, 1), (8, 5), (8, 1), (2, 5), (2, 1)])
  expect tab.count(css(".land .lane.paved")) > 0 and tab.count(css(".land .lane:not(.paved)")) == 0
  expect tab.count(css(".land .bridge, .land .tunnel")) == 1 and tab.count(css(".barrier")) == 0
  expect headline(tab) == "No loop yet"
  tab.press("escape")
  tab.pointer_up()
  expect saved_map(tab).is_empty() and tab.count(css(".land .lane")) == 0
  expect badges(tab) == [] and tab.count(css(".toast")) == 0
}

test "a pointer that jumps with Erase clears the fields on the line between" {
  tab = open_empty_map()
  drag(tab, [(2, 1), (8, 1), (8, 5), (2, 5), (2, 1)])
  var expected = saved_map(tab)
  for cell in [Cell(2, 1), Cell(3, 1), Cell(8, 4)] { expected.put(cell, :meadow) }
  tab.click("Erase")
  drag(tab, [(0, 0), (10, 5)])
  expect saved_map(tab) == expected
}

test "a drag on a slant goes over a ring, and leaves it whole" {
  set_time_limit(120s)
  (pointer, moves) = (each(Pointer.mouse, :finger), each(1, 11))
  tab = open_empty_map()
  drag(tab, [(2, 1), (8, 1), (8, 5), (2, 5), (2, 1)], pointer: pointer)
  ring = closed_roads(saved_map(tab))[0].steps.map(step => step.cell)
  drag(tab, [(3, 0), (6, 3)], pointer: pointer, moves: moves)
  land = saved_map(tab)
  expect reading(tab) == "1: A plain ring" and tab.count(css(".barrier")) == 2
  expect closed_roads(land).map(road => road.steps.map(step => step.cell)) == [ring]
  [crossing] = cells.filter(cell => land.at(cell).is_crossing()) else panic("not one crossing")
  expect crossing.row == 1 and land.at(crossing).level(:north) == :over
}

test "the Guidebook says what happens where there's no room for a crossing" {
  tab = open_quiet_page()
  tab.click("Guidebook")
  expect tab.has_text(css("dialog"), "the new road breaks off and leaves the other whole")
}

test "a loop is shown when a drag, Undo or Redo closes it, whichever roads it crosses" {
  set_time_limit(120s)
  var rng = random.new(each(1, 2, 3))
  tab = open_empty_map()
  drag(tab, [(1, 1), (10, 1), (10, 5), (1, 5), (1, 1)])
  drag(tab, [(3, 0), (8, 0), (8, 3), (3, 3), (3, 0)])
  for _ in 0..4 {
    // No side of this lies along an older road.
    columns = rng.sample([0, 2, 4, 5, 6, 7, 9, 11], 2).sorted()
    rows = rng.sample([2, 4, 6], 2).sorted()
    (left, right, top, bottom) = (columns[0], columns[1], rows[0], rows[1])
    kilometers = 2 * (right - left + bottom - top)
    drag(tab, [(left, top), (right, top), (right, bottom), (left, bottom), (left, top)])
    expect is_pulling(tab, kilometers)
    for label in ["Undo", "Redo"] { tab.click(label) }
    expect is_pulling(tab, kilometers)
    tab.click("Erase")
    drag(tab, [(left, top)])
    for label in ["Draw", "Undo"] { tab.click(label) }
    expect is_pulling(tab, kilometers)
    tab.click("Undo")
  }
}
