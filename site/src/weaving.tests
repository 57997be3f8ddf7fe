// Roads that are drawn with Shift and the arrows.
import test_tabs { BrowserTab, css }
import ./player { badges, determinant, headline, lanes, open_page, saved_map }
import ./rules/board { Cell }

with test_tabs

// Presses an arrow on the map for each letter, with Shift if it's a capital.
fn arrows(tab: BrowserTab, letters: Str) {
  tab.focus(css(".land"))
  for i, letter in letters.lower_ascii().bytes {
    name = ["up", "right", "down", "left"].first_where(word => word[0] == letter)
      else panic("not an arrow")
    tab.press(if letter == letters[i] { "{name}" } else { "shift+{name}" })
  }
}

// From column 7, row 6, this makes a trefoil's three crossings, and "RR" then closes it.
const open_trefoil = "RRUUULLLLLDDRRRUUULLDDDD"

fn begin_trefoil() -> BrowserTab {
  tab = open_page()
  tab.set_frame_rate(2)
  tab.click("Clear")
  arrows(tab, "dd" + open_trefoil)
  tab
}

test "a trefoil that's drawn by keyboard is woven, and only that earns a badge" {
  tab = begin_trefoil()
  unclosed = saved_map(tab)
  arrows(tab, "RR")
  expect determinant(tab) == "3" and headline(tab) == "You tied the trefoil!"
  tab.click("Undo")
  expect determinant(tab) == "?" and saved_map(tab) == unclosed and lanes(tab) == 25
  tab.click("Redo")
  expect determinant(tab) == "3" and badges(tab) == ["3"]
}

test "the crossings of an earlier run aren't woven" {
  tab = begin_trefoil()
  arrows(tab, "udRR")
  expect determinant(tab) == "1"
}

test "closing a road by keyboard leaves the crossings that the player chose" {
  tab = open_page()
  arrows(tab, "u")
  tab.press("enter")
  before = saved_map(tab)
  arrows(tab, "dddRR")
  for cell in [Cell(4, 2), Cell(6, 2), Cell(4, 4)] {
    expect saved_map(tab).at(cell) == before.at(cell)
  }

  expect determinant(tab) == "1"
}
