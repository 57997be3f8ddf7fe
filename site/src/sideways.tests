// The layout on a phone that's held sideways.
import test_tabs { BrowserTab, css, wait }
import ./player { build, close_gap, determinant, headline, saved_map, store_map, tap }
import ./rules/pictures { pictured }
import ./rules/tangles { largest, trefoil }
import ./rules/tours { Tour }
import ./views/toolbox { Slot }
import ./windows {
  expect_a_fit, expect_in_view, is_inside, open_phone, sized, swipe_up, tap_within,
}

with test_tabs

test "the map, the cord, the tools and the result are on the screen together" {
  set_time_limit(120s)
  window = each(sized(844.0, 390.0), sized(667.0, 375.0))
  tab = open_phone(window)
  expect is_inside(tab.bounding_box(css(".land")), window)
  close_gap(tab)
  wait(11s)
  expect tab.is_visible("Taut. Drag to turn it.") and tab.count(css(".toolbox button")) == 11
  expect determinant(tab) == "3" and headline(tab) == "You tied the trefoil!"
  expect_in_view(tab, ".land, .rope, .toolbox button, .determinant, .signpost h2", window)
}

test "a swipe beside the map reaches the tours, the Guidebook and the badges" {
  set_time_limit(120s)
  window = each(sized(844.0, 390.0), sized(667.0, 375.0))
  tab = open_phone(window)
  tab.set_reduced_motion(true)
  close_gap(tab)
  wait(6s)
  swipe_up(tab, css(".signpost"), 100.0)
  tap_within(tab, "Roads to finish", window)
  menu = tab.bounding_box(css(".floating-panel"))
  expect is_inside(menu, window)
  tap_within(tab, "The Grand Tour", menu)
  expect saved_map(tab) == Tour.grand.map()
  tap_within(tab, "Guidebook", window)

  // The end is 900 px down, and on a busy machine a swipe may scroll only 250.
  for _ in 0..4 { swipe_up(tab, css("dialog"), 280.0) }
  expect is_inside(tab.bounding_box(css("dialog .keys")), window)
  tap_within(tab, "Close", window)
  tap_within(tab, "Revisit badge 3, Trefoil", window)
  expect tab.count(css("dialog")) == 0 and determinant(tab) == "3"
}

const phones = [
  sized(667.0, 375.0), sized(667.0, 390.0), sized(740.0, 380.0), sized(812.0, 375.0),
  sized(844.0, 375.0), sized(844.0, 390.0),
]

fn expect_a_fit_on_every_phone(tab: BrowserTab) {
  for window in phones { expect_a_fit(tab, window, ".sky, .hint, h1, .toast", 28.0) }
}

test "whatever the page has to say, it fits at every size from 667 × 375 to 844 × 390" {
  set_time_limit(120s)
  tab = open_phone(sized(667.0, 375.0))
  tab.set_reduced_motion(true)
  for slot in Slot.all {
    tab.click(slot.label)
    expect_a_fit_on_every_phone(tab)
  }

  // These have the most roads, a knot's name and the largest number. The knot adds two toasts.
  rings = "{"╭╮".repeat(6)}\n{"╰╯".repeat(6)}\n".repeat(3)
  for i, sketch in [rings, trefoil.sketch(), largest.sketch()] {
    build(tab, sketch)
    expect tab.count(css(".toast")) == [1, 3, 3][i]
    expect_a_fit_on_every_phone(tab)
  }
}

test "the longest name fits with its toasts, and a goal moves nothing out of view" {
  set_time_limit(120s)
  window = sized(667.0, 375.0)
  tab = open_phone(window)
  tab.set_reduced_motion(true)
  for label in ["Atlas", "Try it: the stevedore"] { tab.tap(label) }
  expect_in_view(tab, ".toolbox, .signpost, .panel > .row, .goal h3", window)

  tab.tap("Undo")
  close_gap(tab)
  store_map(tab, pictured(:trefoil_and_eight).sketch())
  for _ in 0..2 { tap(tab, 7, 1) }
  expect headline(tab) == "You tied the trefoil joined to a figure-eight!"
  expect tab.count(css(".toast")) == 3 and tab.is_visible(css(".goal"))
  expect_a_fit_on_every_phone(tab)
}
