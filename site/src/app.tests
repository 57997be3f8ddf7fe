import test_tabs { css }
import ./rules/tangles { largest }
import ./player {
  begin_drag, close_gap, determinant, drag, drag_on, draw_ring, explanation, figures, headline,
  lanes, open_page, open_quiet_page, reading, store_map, tap,
}

with test_tabs

test "the first map has two bridges, a tunnel and a gap" {
  tab = open_page()
  expect tab.count(css(".land .bridge")) == 2 and tab.count(css(".land .tunnel")) == 1
  expect tab.count(css(".barrier")) == 2 and tab.count(css(".land .paved")) == 0
  expect determinant(tab) == "?"
}

test "closing the gap paves the road, and makes a trefoil" {
  tab = open_page()
  close_gap(tab)
  expect determinant(tab) == "3" and headline(tab) == "You tied the trefoil!"
  expect figures(tab) == "26 km, 3 crossings, 0 simple twists, 3 left"
  expect tab.count(css(".barrier")) == 0 and tab.count(css(".land .lane.paved")) == 26
}

test "the README's first knot is tied by a tap on each of the two marked fields" {
  tab = open_page()
  expect tab.count(css(".gap")) == 2
  for column in each([7, 8], [8, 7]) { tap(tab, column, 5) }
  expect reading(tab) == "3: You tied the trefoil!"
  expect explanation(tab) == "No other knot gives this number with so few crossings."
  expect figures(tab) == "26 km, 3 crossings, 0 simple twists, 3 left"
}

test "a tap swaps a crossing, and the trefoil slides out into a plain ring" {
  tab = open_page()
  close_gap(tab)
  expect tab.attribute(css(".land .tunnel"), "transform") == "rotate(90)"
  tap(tab, 4, 2)
  expect tab.attribute(css(".land .tunnel"), "transform") is none
  expect determinant(tab) == "1" and headline(tab) == "A plain ring"
  expect tab.is_visible("Every crossing slid out. A 1 alone wouldn't show that it's a ring.")
}

test "twists lengthen the road, and leave its number and its name alone" {
  tab = open_page()
  close_gap(tab)
  tab.click("Twist")
  expect tab.count(css(".twist-spot")) == 7
  for (column, row) in [(8, 2), (8, 5), (3, 2), (3, 4), (2, 1)] { tap(tab, column, row) }
  expect figures(tab) == "46 km, 8 crossings, 5 simple twists, 3 left"
  expect determinant(tab) == "3" and headline(tab) == "You tied the trefoil!"
}

test "a drag with Twist in hand doesn't cut the road" {
  tab = open_page()
  close_gap(tab)
  tab.click("Twist")
  drag(tab, [(8, 2), (7, 2), (7, 1)])
  expect determinant(tab) == "3" and figures(tab) == "30 km, 4 crossings, 1 simple twist, 3 left"
}

test "a road can be built a piece at a time" {
  tab = open_page()
  tab.click("Straight")
  tap(tab, 7, 5)
  tab.click("Bend")
  tap(tab, 8, 5)
  tab.click("Tunnel")
  tap(tab, 6, 2)
  expect determinant(tab) == "3" and tab.count(css(".land .tunnel")) == 2
  tap(tab, 6, 2)
  expect determinant(tab) == "1"
}

test "rubbing back and forth erases, and the open road has no number" {
  tab = open_page()
  close_gap(tab)
  tab.click("Erase")
  drag(tab, [(5, 5), (7, 5), (5, 5)])
  expect lanes(tab) == 23 and determinant(tab) == "?"
}

test "each closed road has its own number" {
  tab = open_page()
  draw_ring(tab)
  close_gap(tab)
  expect determinant(tab) == "3"
  tab.click("Road 1")
  expect determinant(tab) == "1" and figures(tab) == "4 km, 0 crossings, 0 simple twists, 0 left"
}

test "a drag that backs up to its start isn't a tap" {
  tab = open_page()
  begin_drag(tab, [(0, 0), (2, 0)])
  expect lanes(tab) == 27
  drag_on(tab, 0, 0)
  tab.pointer_up()
  expect lanes(tab) == 24
}

test "a second finger is ignored, and a touch that's interrupted lays nothing" {
  tab = open_page()
  tab.finger_down(css(".land"), 50.0, 50.0)
  tab.finger_move(css(".land"), 250.0, 50.0)
  tab.finger_down(css(".land"), 1050.0, 650.0, finger: 2)
  tab.finger_up(finger: 2)
  expect lanes(tab) == 27
  tab.cancel_touch()
  expect lanes(tab) == 24
}

test "inns and mountains stand by the road, and go when it does" {
  tab = open_page()
  expect tab.count(css(".inn")) > 0 and tab.count(css(".mountain")) > 0
  tab.click("Clear")
  expect tab.count(css(".inn, .mountain, .hill")) == 0
}

test "the guidebook warns about a 1, and keeps the keys from the map" {
  tab = open_page()
  close_gap(tab)
  tab.click("Guidebook")
  expect tab.is_visible("a 1 doesn't prove that a road is unknotted.")
  tab.press("ctrl+z")
  tab.click("Close")
  expect tab.count(css("dialog")) == 0 and determinant(tab) == "3"
}

test "the largest number fits a phone, and so does its badge" {
  tab = open_page()
  tab.resize(360, 740)
  store_map(tab, largest.sketch())
  tap(tab, 1, 1)
  tap(tab, 1, 1)
  expect determinant(tab) == "1,606,806,171" and tab.is_visible("Revisit badge 1606806171, Unnamed")
  expect not tab.overflows_horizontally(css("html"))
}

test "random clicks and reloads don't break the page" {
  set_time_limit(120s)
  tab = open_quiet_page()
  close_gap(tab)
  tab.run_random_steps(40)
}
