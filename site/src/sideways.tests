// The layout on a phone that's held sideways.
import test_tabs { BoundingBox, BrowserTab, css, open_blank_tab, wait }
import ./player { close_gap, determinant, headline, saved_map }
import ./rules/tours { Tour }

with test_tabs

fn open_sideways(window: BoundingBox) -> BrowserTab {
  tab = open_blank_tab()
  tab.add_touch_screen()
  tab.resize(window.width.to_int_clamped(), window.height.to_int_clamped())
  tab.visit("/")
  tab.set_frame_rate(10)
  tab
}

fn sized(width: F64, height: F64) -> BoundingBox { BoundingBox { x: 0.0, y: 0.0, width, height } }

fn is_inside(inner: BoundingBox, outer: BoundingBox) -> Bool {
  outer.x <= inner.x <= outer.x + outer.width - inner.width
    and outer.y <= inner.y <= outer.y + outer.height - inner.height
}

test "the map, the cord, the tools and the result are on the screen together" {
  set_time_limit(120s)
  window = each(sized(844.0, 390.0), sized(667.0, 375.0))
  tab = open_sideways(window)
  expect is_inside(tab.bounding_box(css(".land")), window)
  close_gap(tab)
  wait(11s)
  expect tab.is_visible("Taut. Drag to turn it.") and tab.count(css(".toolbox button")) == 11
  expect determinant(tab) == "3" and headline(tab) == "You tied the trefoil!"
  for box in tab.bounding_boxes(css(".land, .rope, .toolbox button, .determinant, .signpost h2")) {
    expect is_inside(box, window)
  }
}

// Slides a finger up to the top of the window, from a point of the target.
fn swipe_up(tab: BrowserTab, target: Str, y: F64) {
  top = tab.bounding_box(target).y
  tab.finger_down(target, 40.0, y)
  tab.finger_move(target, 40.0, 1.0 - top)
  tab.finger_up()
}

test "a swipe beside the map reaches the tours, the Guidebook and the badges" {
  set_time_limit(120s)
  window = each(sized(844.0, 390.0), sized(667.0, 375.0))
  tab = open_sideways(window)
  tab.set_reduced_motion(true)
  close_gap(tab)
  wait(6s)
  swipe_up(tab, css(".signpost"), 100.0)
  for label in ["Roads to finish", "The Grand Tour", "Guidebook"] {
    expect is_inside(tab.bounding_box(label), window)
    tab.tap(label)
  }

  expect saved_map(tab) == Tour.grand.map()
  for _ in 0..3 { swipe_up(tab, css("dialog"), 280.0) }
  expect is_inside(tab.bounding_box(css("dialog .keys")), window)
  for label in ["Close", "Revisit badge 3"] {
    expect is_inside(tab.bounding_box(label), window)
    tab.tap(label)
  }

  expect tab.count(css("dialog")) == 0 and determinant(tab) == "3"
}
