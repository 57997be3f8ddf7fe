import test_tabs { BrowserTab, css, wait }
import ../player { begin_drag, close_gap, determinant, lanes, open_page }

with test_tabs

test "a road can be closed, changed and restored without a pointer" {
  tab = open_page()
  tab.focus(css(".land"))
  for name in ["down", "down", "shift+right", "shift+right"] { tab.press(name) }
  expect determinant(tab) == "3"
  for name in ["left", "left", "up", "up", "up", "enter"] { tab.press(name) }
  expect determinant(tab) == "1"
  expect tab.texts(css(".whereabouts"))
    == ["Column 7, row 3: bridge, north to south over west to east"]
  tab.press("8")
  tab.press("space")
  expect determinant(tab) == "?"
  tab.press("ctrl+z")
  expect determinant(tab) == "1"
  tab.press("ctrl+shift+z")
  expect determinant(tab) == "?"
}

test "the cursor stops at the border" {
  tab = open_page()
  tab.focus(css(".land"))
  for name in ["up", "up", "up", "up", "shift+up"] { tab.press(name) }
  expect tab.texts(css(".whereabouts")) == ["Column 7, row 1: meadow"] and lanes(tab) == 24
}

test "Escape or a shortcut abandons a drag" {
  tab = open_page()
  begin_drag(tab, [(0, 0), (2, 0)])
  expect lanes(tab) == 27
  tab.press(each("escape", "8", "ctrl+z"))
  tab.pointer_up()
  expect lanes(tab) == 24
}

test "whatever answers to a drag, anywhere in the picture, is a stop for Tab too" {
  set_time_limit(120s)
  tab = open_page()
  tab.set_reduced_motion(true)
  close_gap(tab)
  wait(1s)
  stage = tab.bounding_box(css(".stage"))
  for row in 0..8 {
    for column in 0..3 {
      (x, y) = (stage.width * (F64(column) + 0.5) / 3.0, stage.height * (F64(row) + 0.5) / 8.0)
      before = picture(tab)
      tab.point_at(css(".stage"), x, y)
      tab.pointer_down()
      tab.point_at(css(".stage"), x + 70.0, y)
      tab.pointer_up()
      if picture(tab) != before {
        expect tab.count(css(`[tabindex="0"]:hover, button:hover`)) == 1
      }
    }
  }
}

fn picture(tab: BrowserTab) -> (Text, Int, Text?) {
  piece = css(".rope g:first-child :first-child")
  (tab.screen(), lanes(tab), if tab.count(piece) == 0 { none } else { tab.attribute(piece, "d") })
}
