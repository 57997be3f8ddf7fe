// What becomes of a road that's drawn on the page. Points are (column, row), from 1.
import test_tabs { BrowserTab, css }
import ./player { close_gap, determinant, drag, figures, headline, open_quiet_page }

with test_tabs

fn open_empty_map() -> BrowserTab {
  tab = open_quiet_page()
  tab.click("Clear")
  tab
}

fn draw(tab: BrowserTab, corners: [(Int, Int)]) {
  drag(tab, corners.map(((column, row)) => (column - 1, row - 1)))
}

fn reading(tab: BrowserTab) -> Text { "{determinant(tab)}: {headline(tab)}" }

// A cord starts out with four pieces for each kilometer of its road.
fn is_pulling(tab: BrowserTab, kilometers: Int) -> Bool {
  figures(tab).starts_with("{kilometers} km")
    and tab.is_visible("Pulling tight…")
    and tab.count(css(".rope g")) == 4 * kilometers
}

test "a trefoil that's closed across a longer ring is shown and pulled tight" {
  tab = open_empty_map()
  draw(tab, [(1, 1), (12, 1), (12, 4), (1, 4), (1, 1)])
  draw(tab, [(7, 7), (8, 7), (8, 5), (3, 5), (3, 6), (6, 6), (6, 3), (4, 3), (4, 7), (7, 7)])
  expect reading(tab) == "3: You tied the trefoil!" and is_pulling(tab, 24)
}

test "a ring that's closed across a longer trefoil is shown and pulled tight" {
  tab = open_quiet_page()
  close_gap(tab)
  draw(tab, [(10, 4), (10, 5), (8, 5), (8, 4), (10, 4)])
  expect reading(tab) == "1: A plain ring" and is_pulling(tab, 6)
}
