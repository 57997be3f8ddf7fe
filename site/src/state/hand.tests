import test_tabs { css }
import ../player { begin_drag, lanes, open_page }

with test_tabs

test "a palm that the browser rejects doesn't end a stroke" {
  tab = open_page()
  begin_drag(tab, [(0, 0), (2, 0)])
  tab.finger_down(css(".land"), 1050.0, 650.0)
  tab.cancel_touch()
  tab.pointer_up()
  expect lanes(tab) == 27
}
