// What a player does and sees, for the page's tests. A field is (column, row), counted from 0 as a
// Cell is, though the page and the tickets count from 1.
import json
import test_tabs { BrowserTab, css, open_tab }
import ./rules/board { Board, Cell }
import ./rules/geometry { Point, middle }
import ./rules/knot_table { Knot }
import ./rules/map_history { MapHistory }

pub fn open_page() -> BrowserTab { open_tab("/") }

// Few frames make a test quicker, if it doesn't watch the cord or the car.
pub fn open_quiet_page() -> BrowserTab {
  tab = open_page()
  tab.set_frame_rate(2)
  tab
}

pub fn open_empty_map() -> BrowserTab {
  tab = open_quiet_page()
  tab.click("Clear")
  tab
}

pub type Pointer = mouse | finger

// A point is in the map's own units, of which a field has 100.
fn move_pointer(tab: BrowserTab, pointer: Pointer, point: Point) {
  match pointer {
    :mouse => tab.point_at(css(".land"), point.x, point.y)
    :finger => tab.finger_move(css(".land"), point.x, point.y)
  }
}

// Presses on the first point, and moves through the others without letting go.
fn hold_through(tab: BrowserTab, pointer: Pointer, points: [Point]) {
  match pointer {
    :mouse => {
      move_pointer(tab, pointer, points[0])
      tab.pointer_down()
    }
    :finger => tab.finger_down(css(".land"), points[0].x, points[0].y)
  }

  for point in points[1..] { move_pointer(tab, pointer, point) }
}

pub fn drag_through(tab: BrowserTab, pointer: Pointer, points: [Point]) {
  hold_through(tab, pointer, points)
  if pointer == :mouse { tab.pointer_up() } else { tab.finger_up() }
}

pub fn middles(fields: [(Int, Int)]) -> List<Point> {
  fields.map(((column, row)) => middle(Cell(column, row)))
}

// Goes in straight lines between the middles of the fields, with so many moves to each.
pub fn drag(tab: BrowserTab, fields: [(Int, Int)], pointer: Pointer = :mouse, moves: Int = 1) {
  corners = middles(fields)
  var points: List<Point> = [corners[0]]
  for i in 1..corners.size {
    for move in 1..=moves {
      points.push(corners[i - 1].mix(corners[i], F64(move) / F64(moves)))
    }
  }

  drag_through(tab, pointer, points)
}

pub fn tap(tab: BrowserTab, column: Int, row: Int) { drag(tab, [(column, row)]) }

// These two leave the mouse's button down.
pub fn begin_drag(tab: BrowserTab, fields: [(Int, Int)]) {
  hold_through(tab, :mouse, middles(fields))
}

pub fn drag_on(tab: BrowserTab, column: Int, row: Int) {
  move_pointer(tab, :mouse, middle(Cell(column, row)))
}

// The first map is a trefoil with a gap. Its crossings are at (4, 2), (6, 2) and (4, 4).
pub fn close_gap(tab: BrowserTab) { drag(tab, [(5, 5), (8, 5)]) }

pub fn draw_ring(tab: BrowserTab) { drag(tab, [(0, 0), (1, 0), (1, 1), (0, 1), (0, 0)]) }

// Saves a map as another tab would.
pub fn store_map(tab: BrowserTab, sketch: Str, is_heard: Bool = true) {
  tab.store(:unsent, "journal", json.fill(`{"land":?}`, sketch), is_heard: is_heard)
}

pub fn saved_map(tab: BrowserTab) -> Board {
  json.decode<MapHistory>(tab.stored(:unsent, "journal") else panic("no map is saved")).land
}

// Undo brings the map back as if the player had just built it.
pub fn build(tab: BrowserTab, sketch: Str) {
  store_map(tab, sketch)
  tab.click("Clear")
  tab.click("Undo")
}

pub fn determinant(tab: BrowserTab) -> Text { tab.texts(css(".determinant")).join(" ") }
pub fn headline(tab: BrowserTab) -> Text { tab.texts(css(".signpost h2")).join(" ") }
pub fn reading(tab: BrowserTab) -> Text { "{determinant(tab)}: {headline(tab)}" }
pub fn explanation(tab: BrowserTab) -> Text { tab.texts(css(".explanation")).join(" ") }
pub fn figures(tab: BrowserTab) -> Text { tab.texts(css(".figures li")).join(", ") }
pub fn lanes(tab: BrowserTab) -> Int { tab.count(css(".land .lane")) }
pub fn badges(tab: BrowserTab) -> List<Text> { tab.texts(css(".enamel text")) }
pub fn captions(tab: BrowserTab) -> List<Text> { tab.texts(css(".knot-name")) }

pub fn badge_toasts(tab: BrowserTab) -> Int { tab.count(css(".toast"), showing: "A new souvenir") }

// The newest comes first.
pub fn knot_toasts(tab: BrowserTab) -> List<Text> {
  tab.texts(css(".toast", showing: "Found: ")).map(text => text.replace(" ×", ""))
}

pub fn dismiss_toasts(tab: BrowserTab) {
  for _ in 0..tab.count(css(".toast")) { tab.click(css(".toast:last-child button")) }
}

pub fn close_tour(tab: BrowserTab, title: Str, column: Int, row: Int) {
  for label in ["Roads to finish", title] { tab.click(label) }
  tap(tab, column, row)
}

pub fn try_it(tab: BrowserTab, knot: Knot) {
  for label in ["Atlas", "Try it: the {knot.title}"] { tab.click(label) }
}

// Opens the atlas, reads the names on its found cards, and closes it.
pub fn found_knots(tab: BrowserTab) -> List<Text> {
  tab.click("Atlas")
  titles = tab.texts(css(".knot.found h3"))
  expect tab.texts(css(".atlas .tally")) == ["{titles.size} of 17"]
  tab.click("Close")
  titles
}
