// Opening the page at a size, and checking what's in view, for the page's tests.
import test_tabs { BoundingBox, BrowserTab, css, open_blank_tab }
import ./player { open_quiet_page }

pub fn sized(width: F64, height: F64) -> BoundingBox {
  BoundingBox { x: 0.0, y: 0.0, width, height }
}

fn resize_to(tab: BrowserTab, window: BoundingBox) {
  tab.resize(window.width.to_int_clamped(), window.height.to_int_clamped())
}

// A quiet page with no touch screen.
pub fn open_window(window: BoundingBox) -> BrowserTab {
  tab = open_quiet_page()
  resize_to(tab, window)
  tab
}

// A page with a touch screen, and enough frames to watch the cord.
pub fn open_phone(window: BoundingBox) -> BrowserTab {
  tab = open_blank_tab()
  tab.add_touch_screen()
  resize_to(tab, window)
  tab.visit("/")
  tab.set_frame_rate(10)
  tab
}

// Slides a finger up to the top of the window, from a point of the target.
pub fn swipe_up(tab: BrowserTab, target: Str, y: F64) {
  top = tab.bounding_box(target).y
  tab.finger_down(target, 40.0, y)
  tab.finger_move(target, 40.0, 1.0 - top)
  tab.finger_up()
}

// A plain tap would scroll to its target first.
pub fn tap_within(tab: BrowserTab, label: Str, frame: BoundingBox) {
  expect is_inside(tab.bounding_box(label), frame)
  tab.tap(label)
}

pub fn is_inside(inner: BoundingBox, outer: BoundingBox) -> Bool {
  outer.x <= inner.x <= outer.x + outer.width - inner.width
    and outer.y <= inner.y <= outer.y + outer.height - inner.height
}

pub fn expect_in_view(tab: BrowserTab, parts: Str, window: BoundingBox) {
  for box in tab.bounding_boxes(css(parts)) { expect is_inside(box, window) }
}

pub fn expect_clear_of_toasts(tab: BrowserTab, parts: Str) {
  boxes = tab.bounding_boxes(css(parts))
  for toast in tab.bounding_boxes(css(".toast")) {
    expect boxes.filter(box => box.overlaps(toast)) == []
  }
}

// A player needs these in every layout.
pub const essentials = ".land, .toolbox button, .determinant, .signpost h2"

// Resizes the window. The essentials and the other parts have to be in view, with none covering
// another, and the map's fields have to be so many pixels wide.
pub fn expect_a_fit(tab: BrowserTab, window: BoundingBox, other_parts: Str, least_field: F64) {
  resize_to(tab, window)
  boxes = tab.bounding_boxes(css("{essentials}, {other_parts}"))
  for i, box in boxes {
    expect is_inside(box, window)
    expect boxes[..i].filter(other => other.overlaps(box)) == []
  }

  expect tab.bounding_box(css(".land")).width >= 12.0 * least_field
  expect not tab.overflows_horizontally(css("html, .toolbox button, .signpost, .determinant"))
}
