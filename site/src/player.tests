// What a player does and sees, for the page's tests.
import json
import test_tabs { BrowserTab, css, open_tab }
import ./rules/board { Board }
import ./rules/map_history { MapHistory }

pub fn open_page() -> BrowserTab { open_tab("/") }

pub fn point(tab: BrowserTab, column: Int, row: Int) {
  tab.point_at(css(".land"), F64(column) * 100.0 + 50.0, F64(row) * 100.0 + 50.0)
}

// Presses on the first cell, and moves through the others without letting go.
pub fn begin_drag(tab: BrowserTab, path: [(Int, Int)]) {
  for i, (column, row) in path {
    point(tab, column, row)
    if i == 0 { tab.pointer_down() }
  }
}

pub fn drag(tab: BrowserTab, path: [(Int, Int)]) {
  begin_drag(tab, path)
  tab.pointer_up()
}

pub fn tap(tab: BrowserTab, column: Int, row: Int) { drag(tab, [(column, row)]) }

// The first map is a trefoil with a gap. Its crossings are at (4, 2), (6, 2) and (4, 4).
pub fn close_gap(tab: BrowserTab) { drag(tab, [(5, 5), (8, 5)]) }

pub fn draw_ring(tab: BrowserTab) { drag(tab, [(0, 0), (1, 0), (1, 1), (0, 1), (0, 0)]) }

// Saves a map as another tab would.
pub fn store_map(tab: BrowserTab, sketch: Str, is_heard: Bool = true) {
  tab.store(:unsent, "journal", json.fill(`{"land":?}`, sketch), is_heard: is_heard)
}

pub fn saved_map(tab: BrowserTab) -> Board {
  json.decode<MapHistory>(tab.stored(:unsent, "journal") else panic("no map is saved")).land
}

// Undo brings the map back as if the player had just built it.
pub fn build(tab: BrowserTab, sketch: Str) {
  store_map(tab, sketch)
  tab.click("Clear")
  tab.click("Undo")
}

pub fn determinant(tab: BrowserTab) -> Text { tab.texts(css(".determinant")).join(" ") }
pub fn headline(tab: BrowserTab) -> Text { tab.texts(css(".signpost h2")).join(" ") }
pub fn explanation(tab: BrowserTab) -> Text { tab.texts(css(".explanation")).join(" ") }
pub fn figures(tab: BrowserTab) -> Text { tab.texts(css(".figures li")).join(", ") }
pub fn lanes(tab: BrowserTab) -> Int { tab.count(css(".land .lane")) }
pub fn badges(tab: BrowserTab) -> List<Text> { tab.texts(css(".enamel text")) }
pub fn captions(tab: BrowserTab) -> List<Text> { tab.texts(css(".knot-name")) }

pub fn badge_toasts(tab: BrowserTab) -> Int { tab.count(css(".toast"), showing: "A new souvenir") }

// The newest comes first.
pub fn knot_toasts(tab: BrowserTab) -> List<Text> {
  tab.texts(css(".toast", showing: "Found: ")).map(text => text.replace(" ×", ""))
}

pub fn dismiss_toasts(tab: BrowserTab) {
  for _ in 0..tab.count(css(".toast")) { tab.click(css(".toast:last-child button")) }
}

pub fn close_tour(tab: BrowserTab, title: Str, column: Int, row: Int) {
  for label in ["Roads to finish", title] { tab.click(label) }
  tap(tab, column, row)
}

// Opens the atlas, reads the names on its found cards, and closes it.
pub fn found_knots(tab: BrowserTab) -> List<Text> {
  tab.click("Atlas")
  titles = tab.texts(css(".knot.found h3"))
  expect tab.texts(css(".atlas .tally")) == ["{titles.size} of 17"]
  tab.click("Close")
  titles
}

// Few frames make a test quicker, if it doesn't watch the cord or the car.
pub fn open_quiet_page() -> BrowserTab {
  tab = open_page()
  tab.set_frame_rate(2)
  tab
}
