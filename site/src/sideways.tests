// The layout on a phone that's held sideways.
import test_tabs { BoundingBox, BrowserTab, css, open_blank_tab, wait }
import ./player { build, close_gap, determinant, headline, open_page, saved_map, store_map, tap }
import ./rules/pictures { pictured }
import ./rules/tangles { largest, trefoil }
import ./rules/tours { Tour }
import ./views/toolbox { Slot }

with test_tabs

pub fn open_phone(window: BoundingBox) -> BrowserTab {
  tab = open_blank_tab()
  tab.add_touch_screen()
  tab.resize(window.width.to_int_clamped(), window.height.to_int_clamped())
  tab.visit("/")
  tab.set_frame_rate(10)
  tab
}

pub fn sized(width: F64, height: F64) -> BoundingBox {
  BoundingBox { x: 0.0, y: 0.0, width, height }
}

pub fn is_inside(inner: BoundingBox, outer: BoundingBox) -> Bool {
  outer.x <= inner.x <= outer.x + outer.width - inner.width
    and outer.y <= inner.y <= outer.y + outer.height - inner.height
}

test "the map, the cord, the tools and the result are on the screen together" {
  set_time_limit(120s)
  window = each(sized(844.0, 390.0), sized(667.0, 375.0))
  tab = open_phone(window)
  expect is_inside(tab.bounding_box(css(".land")), window)
  close_gap(tab)
  wait(11s)
  expect tab.is_visible("Taut. Drag to turn it.") and tab.count(css(".toolbox button")) == 11
  expect determinant(tab) == "3" and headline(tab) == "You tied the trefoil!"
  for box in tab.bounding_boxes(css(".land, .rope, .toolbox button, .determinant, .signpost h2")) {
    expect is_inside(box, window)
  }
}

// Slides a finger up to the top of the window, from a point of the target.
pub fn swipe_up(tab: BrowserTab, target: Str, y: F64) {
  top = tab.bounding_box(target).y
  tab.finger_down(target, 40.0, y)
  tab.finger_move(target, 40.0, 1.0 - top)
  tab.finger_up()
}

// A plain tap would scroll to its target first.
pub fn tap_within(tab: BrowserTab, label: Str, frame: BoundingBox) {
  expect is_inside(tab.bounding_box(label), frame)
  tab.tap(label)
}

test "a swipe beside the map reaches the tours, the Guidebook and the badges" {
  set_time_limit(120s)
  window = each(sized(844.0, 390.0), sized(667.0, 375.0))
  tab = open_phone(window)
  tab.set_reduced_motion(true)
  close_gap(tab)
  wait(6s)
  swipe_up(tab, css(".signpost"), 100.0)
  tap_within(tab, "Roads to finish", window)
  menu = tab.bounding_box(css(".floating-panel"))
  expect is_inside(menu, window)
  tap_within(tab, "The Grand Tour", menu)
  expect saved_map(tab) == Tour.grand.map()
  tap_within(tab, "Guidebook", window)
  for _ in 0..3 { swipe_up(tab, css("dialog"), 280.0) }
  expect is_inside(tab.bounding_box(css("dialog .keys")), window)
  tap_within(tab, "Close", window)
  tap_within(tab, "Revisit badge 3, Trefoil", window)
  expect tab.count(css("dialog")) == 0 and determinant(tab) == "3"
}

// These are always in view, and none covers another.
const essentials = ".sky, .land, .hint, .toolbox button, h1, .determinant, .signpost h2, .toast"

fn expect_a_fit_at_every_size(tab: BrowserTab) {
  for (width, height) in [(667, 375), (667, 390), (740, 380), (812, 375), (844, 375), (844, 390)] {
    tab.resize(width, height)
    boxes = tab.bounding_boxes(css(essentials))
    for i, box in boxes {
      expect is_inside(box, sized(F64(width), F64(height)))
      expect boxes[..i].filter(other => other.overlaps(box)) == []
    }

    expect tab.bounding_box(css(".land")).width >= 12.0 * 28.0
    expect not tab.overflows_horizontally(css("html, .toolbox button, .signpost, .determinant"))
  }
}

test "whatever the page has to say, it fits at every size from 667 × 375 to 844 × 390" {
  set_time_limit(120s)
  tab = open_phone(sized(667.0, 375.0))
  tab.set_reduced_motion(true)
  for slot in Slot.all {
    tab.click(slot.label)
    expect_a_fit_at_every_size(tab)
  }

  // These have the most roads, a knot's name and the largest number. The knot adds two toasts.
  rings = "{"╭╮".repeat(6)}\n{"╰╯".repeat(6)}\n".repeat(3)
  for i, sketch in [rings, trefoil.sketch(), largest.sketch()] {
    build(tab, sketch)
    expect tab.count(css(".toast")) == [1, 3, 3][i]
    expect_a_fit_at_every_size(tab)
  }
}

test "the longest name fits with its toasts, and a goal moves nothing out of view" {
  set_time_limit(120s)
  window = sized(667.0, 375.0)
  tab = open_phone(window)
  tab.set_reduced_motion(true)
  for label in ["Atlas", "Try it: the stevedore"] { tab.tap(label) }
  for box in tab.bounding_boxes(css(".toolbox, .signpost, .panel > .row, .goal h3")) {
    expect is_inside(box, window)
  }

  tab.tap("Undo")
  close_gap(tab)
  store_map(tab, pictured(:trefoil_and_eight).sketch())
  for _ in 0..2 { tap(tab, 7, 1) }
  expect headline(tab) == "You tied the trefoil joined to a figure-eight!"
  expect tab.count(css(".toast")) == 3 and tab.is_visible(css(".goal"))
  expect_a_fit_at_every_size(tab)
}

test "an upright phone has the tools under the map, and a desktop has them on its left" {
  tab = open_page()
  for (width, height, map_width) in [
    (390, 800, 374.0), (768, 1024, 704.0), (1280, 480, 512.0), (1280, 800, 788.0),
  ] {
    tab.resize(width, height)
    [tools, map, sign] =
      tab.bounding_boxes(css(".toolbox, .land, .signpost")) else panic("a part is missing")
    expect map.width == map_width
    if width < 1000 {
      expect map.y + map.height < tools.y and tools.y + tools.height < sign.y
    } else {
      expect tools.x + tools.width < map.x and map.x + map.width < sign.x
    }
  }
}
