import test_tabs { css }
import ../player { begin_drag, determinant, lanes, open_page }

with test_tabs

test "a road can be closed, changed and restored without a pointer" {
  tab = open_page()
  tab.focus(css(".land"))
  for name in ["down", "down", "shift+right", "shift+right"] { tab.press(name) }
  expect determinant(tab) == "3"
  for name in ["left", "left", "up", "up", "up", "enter"] { tab.press(name) }
  expect determinant(tab) == "1"
  expect tab.texts(css(".whereabouts"))
    == ["Column 7, row 3: bridge, north to south over west to east"]
  tab.press("8")
  tab.press("space")
  expect determinant(tab) == "?"
  tab.press("ctrl+z")
  expect determinant(tab) == "1"
  tab.press("ctrl+shift+z")
  expect determinant(tab) == "?"
}

test "the cursor stops at the border" {
  tab = open_page()
  tab.focus(css(".land"))
  for name in ["up", "up", "up", "up", "shift+up"] { tab.press(name) }
  expect tab.texts(css(".whereabouts")) == ["Column 7, row 1: meadow"] and lanes(tab) == 24
}

test "Escape or a shortcut abandons a drag" {
  tab = open_page()
  begin_drag(tab, [(0, 0), (2, 0)])
  expect lanes(tab) == 27
  tab.press(each("escape", "8", "ctrl+z"))
  tab.pointer_up()
  expect lanes(tab) == 24
}
