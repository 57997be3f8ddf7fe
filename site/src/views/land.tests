import test_tabs { css }
import ../player { open_page, store_map }

with test_tabs

test "a bend curves round its own corner, and has a barrier at each loose end" {
  tab = open_page()
  store_map(tab, "╰")
  expect tab.attribute(css(".land .verge"), "d") == "M0 -50L0 -50A50 50 0 0 0 50 0L50 0"
  expect tab.attribute(css(".barrier:first-of-type"), "transform") == "rotate(0)"
  expect tab.attribute(css(".barrier:last-of-type"), "transform") == "rotate(90)"
}
