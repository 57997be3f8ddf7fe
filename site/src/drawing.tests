// What becomes of a road that's drawn on the page. Points are (column, row), from 1.
import random
import test_tabs { BrowserTab, css }
import ./player {
  badges, begin_drag, captions, close_gap, determinant, drag, figures, headline, open_quiet_page,
  point, saved_map,
}
import ./rules/board { Cell, cells }
import ./rules/geometry { middle }
import ./rules/road { closed_roads }

with test_tabs

fn open_empty_map() -> BrowserTab {
  tab = open_quiet_page()
  tab.click("Clear")
  tab
}

fn draw(tab: BrowserTab, corners: [(Int, Int)]) {
  drag(tab, corners.map(((column, row)) => (column - 1, row - 1)))
}

fn reading(tab: BrowserTab) -> Text { "{determinant(tab)}: {headline(tab)}" }

fn is_one_road(tab: BrowserTab) -> Bool {
  closed_roads(saved_map(tab)).size == 1 and tab.count(css(".barrier")) == 0
}

// A cord starts out with four pieces for each kilometer of its road.
fn is_pulling(tab: BrowserTab, kilometers: Int) -> Bool {
  figures(tab).starts_with("{kilometers} km")
    and tab.is_visible("Pulling tight…")
    and tab.count(css(".rope g")) == 4 * kilometers
}

test "a trefoil that's closed across a longer ring is shown and pulled tight" {
  tab = open_empty_map()
  draw(tab, [(1, 1), (12, 1), (12, 4), (1, 4), (1, 1)])
  draw(tab, [(7, 7), (8, 7), (8, 5), (3, 5), (3, 6), (6, 6), (6, 3), (4, 3), (4, 7), (7, 7)])
  expect reading(tab) == "3: You tied the trefoil!" and is_pulling(tab, 24)
}

test "a ring that's closed across a longer trefoil is shown and pulled tight" {
  tab = open_quiet_page()
  close_gap(tab)
  draw(tab, [(10, 4), (10, 5), (8, 5), (8, 4), (10, 4)])
  expect reading(tab) == "1: A plain ring" and is_pulling(tab, 6)
}

test "a drag that's let go where it was pressed closes, even at the edge of its field" {
  tab = open_empty_map()
  tab.point_at(css(".land"), 405.0, 350.0)
  tab.pointer_down()
  for (column, row) in [(5, 2), (2, 2), (2, 4)] { point(tab, column - 1, row - 1) }
  tab.point_at(css(".land"), 405.0, 350.0)
  tab.pointer_up()
  expect reading(tab) == "1: A plain ring" and is_one_road(tab)
}

type Pointer = mouse | finger

// Drags in straight lines between the corners, with so many moves to each.
fn sweep(tab: BrowserTab, pointer: Pointer, moves: Int, corners: [(Int, Int)]) {
  places = corners.map(((column, row)) => middle(Cell(column - 1, row - 1)))
  land = css(".land")
  if pointer == :finger {
    tab.finger_down(land, places[0].x, places[0].y)
  } else {
    tab.point_at(land, places[0].x, places[0].y)
    tab.pointer_down()
  }

  for i in 1..places.size {
    for move in 1..=moves {
      to = places[i - 1].mix(places[i], F64(move) / F64(moves))
      if pointer == :finger {
        tab.finger_move(land, to.x, to.y)
      } else {
        tab.point_at(land, to.x, to.y)
      }
    }
  }

  if pointer == :finger { tab.finger_up() } else { tab.pointer_up() }
}

test "a figure of eight that's dragged on a slant has one crossing" {
  set_time_limit(120s)
  tab = open_empty_map()
  sweep(tab, each(Pointer.mouse, :finger), each(1, 11), [(3, 2), (9, 6), (9, 2), (3, 6), (3, 2)])
  expect reading(tab) == "1: A plain ring" and is_one_road(tab)
  expect figures(tab).contains(" km, 1 crossing,")
}

test "a trefoil that's dragged on a slant is tied, in one step" {
  set_time_limit(120s)
  tab = open_empty_map()
  corners = [(4, 7), (1, 5), (4, 1), (11, 5), (11, 7), (8, 7), (4, 4), (8, 1), (11, 3), (4, 7)]
  sweep(tab, each(Pointer.mouse, :finger), each(1, 11), corners)
  expect reading(tab) == "3: You tied the trefoil!" and is_one_road(tab)
  expect figures(tab).contains(" km, 3 crossings,") and badges(tab) == ["3"]
  tab.click("Undo")
  expect saved_map(tab).is_empty()
}

test "a star that's dragged in five lines is the cinquefoil, in one step" {
  tab = open_empty_map()
  draw(tab, [(6, 1), (9, 7), (1, 3), (11, 3), (3, 7), (6, 1)])
  expect reading(tab) == "5: You tied the cinquefoil!"
  expect figures(tab).starts_with("46 km, 5 crossings,")
  expect badges(tab) == ["5"] and captions(tab) == ["Cinquefoil"]
  tab.click("Undo")
  expect saved_map(tab).is_empty()
}

test "a loop that's still held shows only on the map, and Escape leaves nothing of it" {
  tab = open_empty_map()
  begin_drag(tab, [(2, 1), (8, 5), (8, 1), (2, 5), (2, 1)])
  expect tab.count(css(".land .lane.paved")) > 0 and tab.count(css(".land .lane:not(.paved)")) == 0
  expect tab.count(css(".land .bridge, .land .tunnel")) == 1 and tab.count(css(".barrier")) == 0
  expect headline(tab) == "No loop yet"
  tab.press("escape")
  tab.pointer_up()
  expect saved_map(tab).is_empty() and tab.count(css(".land .lane")) == 0
  expect badges(tab) == [] and tab.count(css(".toast")) == 0
}

test "a pointer that jumps with Erase clears the fields on the line between" {
  tab = open_empty_map()
  draw(tab, [(3, 2), (9, 2), (9, 6), (3, 6), (3, 2)])
  var expected = saved_map(tab)
  for cell in [Cell(2, 1), Cell(3, 1), Cell(8, 4)] { expected.put(cell, :meadow) }
  tab.click("Erase")
  draw(tab, [(1, 1), (11, 6)])
  expect saved_map(tab) == expected
}

test "a drag on a slant goes over a ring, and leaves it whole" {
  set_time_limit(120s)
  (pointer, moves) = (each(Pointer.mouse, :finger), each(1, 11))
  tab = open_empty_map()
  sweep(tab, pointer, 1, [(3, 2), (9, 2), (9, 6), (3, 6), (3, 2)])
  ring = closed_roads(saved_map(tab))[0].steps.map(step => step.cell)
  sweep(tab, pointer, moves, [(4, 1), (7, 4)])
  land = saved_map(tab)
  expect reading(tab) == "1: A plain ring" and tab.count(css(".barrier")) == 2
  expect closed_roads(land).map(road => road.steps.map(step => step.cell)) == [ring]
  [crossing] = cells.filter(cell => land.at(cell).is_crossing()) else panic("not one crossing")
  expect crossing.row == 1 and land.at(crossing).level(:north) == :over
}

test "the Guidebook says what happens where there's no room for a crossing" {
  tab = open_quiet_page()
  tab.click("Guidebook")
  expect tab.has_text(css("dialog"), "the new road breaks off and leaves the other whole")
}

test "a loop is shown when a drag, Undo or Redo closes it, whichever roads it crosses" {
  set_time_limit(120s)
  var rng = random.new(each(1, 2, 3))
  tab = open_empty_map()
  draw(tab, [(2, 2), (11, 2), (11, 6), (2, 6), (2, 2)])
  draw(tab, [(4, 1), (9, 1), (9, 4), (4, 4), (4, 1)])
  for _ in 0..4 {
    // No side of this lies along an older road.
    columns = rng.sample([1, 3, 5, 6, 7, 8, 10, 12], 2).sorted()
    rows = rng.sample([3, 5, 7], 2).sorted()
    (left, right, top, bottom) = (columns[0], columns[1], rows[0], rows[1])
    kilometers = 2 * (right - left + bottom - top)
    draw(tab, [(left, top), (right, top), (right, bottom), (left, bottom), (left, top)])
    expect is_pulling(tab, kilometers)
    for label in ["Undo", "Redo"] { tab.click(label) }
    expect is_pulling(tab, kilometers)
    tab.click("Erase")
    draw(tab, [(left, top)])
    for label in ["Draw", "Undo"] { tab.click(label) }
    expect is_pulling(tab, kilometers)
    tab.click("Undo")
  }
}
