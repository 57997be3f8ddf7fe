import test_tabs { BrowserTab, css, wait }
import ../player { close_gap, open_page, tap }
import ../rules/tangles { seen_determinant }

with test_tabs

// The line that the rope is drawn along. A piece that's painted later counts as higher.
fn drawn_rope(tab: BrowserTab) -> List<Vector> {
  var pieces = List<(Vector, Vector)>()
  for layer in 1..=tab.count(css(".rope g")) {
    path = tab.attribute(css(".rope g:nth-child({layer}) :first-child"), "d") else panic("no path")
    numbers =
      path.replace("M", "").replace("Q", " ").split(' ').list().filter_map(n => n.to_float())
    [x, y, _, _, end_x, end_y] = numbers else panic("a piece has another form")
    pieces.push((Vector { x, y, z: F64(layer) }, Vector { x: end_x, y: end_y, z: F64(layer) }))
  }

  var line = List<Vector>(), tip = pieces[0].0
  for _ in pieces {
    (start, end) = pieces.min_by(
      ((from, _)) => (from.x - tip.x).hypot(from.y - tip.y).ordered_bits()
    ) else panic("no rope")
    line.push(start.mix(end, 0.001))
    line.push(start.mix(end, 0.999))
    tip = end
  }

  line
}

fn open_closed_trefoil() -> BrowserTab {
  tab = open_page()
  tab.set_frame_rate(10)
  close_gap(tab)
  tab
}

test "the cord starts on the road, and ends in the sky as the same knot" {
  tab = open_closed_trefoil()
  lying = drawn_rope(tab)
  expect lying.all(point => 349.0 < point.x < 851.0 and 549.0 < point.y < 951.0)
  expect tab.is_visible("Pulling tight…")
  wait(11s)
  hanging = drawn_rope(tab)
  expect hanging.all(point => 0.0 < point.y < 400.0) and seen_determinant(hanging) == 3
  expect tab.is_visible("Taut. Drag to turn it.")
  tab.click("Pull again")
  expect drawn_rope(tab).size == lying.size
}

// A mirror image has the same determinant, so the test above wouldn't notice one.
test "the cord has the same strand on top as the road" {
  rope = drawn_rope(open_closed_trefoil())
  at_tunnel = rope.filter(point => (point.x - 450.0).hypot(point.y - 650.0) < 20.0)
  from_bottom = at_tunnel.sorted_by(point => point.z.ordered_bits())
  runs_north = from_bottom.map(point => point.x.is_near(450.0, 1.0))
  expect runs_north == [false, false, false, false, true, true, true, true]
}

test "changing the road in mid-flight starts a new cord, and opening it takes the cord away" {
  tab = open_closed_trefoil()
  wait(2s)
  tap(tab, 4, 2)
  wait(11s)

  // A ring 14 long has a radius of 2.2, which is drawn as 178 × 2.2 / (2.2 + 0.3).
  ring = drawn_rope(tab)
  expect ring.size > 0
    and ring.all(point => 151.0 < (point.x - 600.0).hypot(point.y - 190.0) < 161.0)
  tab.click("Erase")
  tap(tab, 4, 2)
  expect tab.count(css(".rope")) == 0
}

fn open_still_trefoil() -> BrowserTab {
  tab = open_page()
  tab.set_reduced_motion(true)
  close_gap(tab)
  wait(1s)
  tab
}

test "with reduced motion the cord appears taut, and a drag still turns it" {
  tab = open_still_trefoil()
  before = drawn_rope(tab)
  expect before.all(point => point.y < 400.0) and seen_determinant(before) == 3
  tab.point_at(css(".grip"), 200.0, 100.0)
  expect drawn_rope(tab) == before
  tab.pointer_down()
  tab.point_at(css(".grip"), 240.0, 110.0)
  tab.pointer_up()
  after = drawn_rope(tab)
  expect after != before and seen_determinant(after) == 3
}

test "a second pointer neither turns the cord nor takes it out of the first one's hand" {
  tab = open_still_trefoil()
  before = drawn_rope(tab)
  tab.point_at(css(".grip"), 200.0, 100.0)
  tab.pointer_down()
  tab.finger_down(css(".grip"), 400.0, 100.0)
  tab.finger_move(css(".grip"), 460.0, 100.0)
  if each(false, true) { tab.cancel_touch() } else { tab.finger_up() }
  expect drawn_rope(tab) == before
  tab.point_at(css(".grip"), 240.0, 110.0)
  expect drawn_rope(tab) != before
}

test "the cord comes after the map, and each arrow turns it as a drag that way would" {
  (key, dx, dy) =
    each(("right", 20.0, 0.0), ("left", -20.0, 0.0), ("up", 0.0, -20.0), ("down", 0.0, 20.0))
  tab = open_still_trefoil()
  before = drawn_rope(tab)
  tab.press_in(css(".land"), "tab")
  tab.press(key)
  expect drawn_rope(tab) != before
  tab.point_at(css(".grip"), 200.0 + dx, 100.0 + dy)
  tab.pointer_down()
  tab.point_at(css(".grip"), 200.0, 100.0)
  tab.pointer_up()
  expect drawn_rope(tab) == before
}
