// The stylesheets' queries, and what's in view in each layout. A sideways phone has sideways.tests.
import test_tabs { BoundingBox, BrowserTab, css, wait }
import ./player { build, close_gap, determinant, headline, open_quiet_page, try_it }
import ./rules/pictures { pictured }
import ./rules/tangles { largest, ring_sketch }
import ./views/toolbox { Slot }
import ./windows {
  essentials, expect_a_fit, expect_clear_of_toasts, expect_in_view, is_inside, open_phone,
  open_window, sized, swipe_up, tap_within,
}

with test_tabs

const app_sheet: Str = embed "app.css"
const view_files: [(Str, Str)] = embed "views/"

// Each query in a stylesheet about the window, as "/* name */ query".
fn window_queries(sheet: Str) -> List<Text> {
  preludes = sheet.split_text("@media").list()[1..].map(rest => "{rest.cut('{').0}")
  queries = preludes.flat_map(prelude => prelude.split(',').list().map(query => "{query.trim()}"))
  queries.filter(query => not query.starts_with("(prefers-reduced-motion"))
}

test "each stylesheet repeats just the layouts that list it, word for word" {
  var repeated = List<(Text, Text)>(), listed = List<(Text, Text)>()
  for (path, text) in view_files + [("app.css", app_sheet)] {
    sheet = path.strip_suffix(".css") else continue
    for query in window_queries(text) { repeated.push((sheet, query)) }
  }

  for layout in Layout.all {
    for sheet in layout.repeated_in.words() {
      listed.push((sheet, "/* {layout.name} */ {layout.query}"))
    }
  }

  expect repeated.filter(pair => not listed.has(pair)) == []
  expect listed.filter(pair => not repeated.has(pair)) == []
}

const first_screen = ".land, .rope, .toolbox button, .determinant, .signpost h2"

test "at 390 × 800 the trefoil is 140 px across, with the map, the tools and the result in view" {
  set_time_limit(120s)
  window = sized(390.0, 800.0)
  tab = open_phone(window)
  tab.set_reduced_motion(each(false, true))
  close_gap(tab)
  wait(1s)
  expect_clear_of_toasts(tab, first_screen)
  wait(10s)
  expect tab.is_visible("Taut. Drag to turn it.")
  expect determinant(tab) == "3" and headline(tab) == "You tied the trefoil!"
  rope = tab.bounding_box(css(".rope"))
  expect rope.width >= 140.0 and is_inside(rope, tab.bounding_box(css(".sky")))
  expect is_inside(rope, tab.bounding_box(css(".grip")))
  for slot in Slot.all {
    tab.tap(slot.label)
    expect_in_view(tab, first_screen, window)
  }
}

test "the cord follows a phone that's turned, and a shorter phone keeps its headline in view" {
  set_time_limit(120s)
  tab = open_phone(sized(667.0, 375.0))
  tab.set_reduced_motion(true)
  close_gap(tab)
  wait(2s)
  for (width, height, least) in [
    (375, 667, 95.0), (360, 740, 90.0), (360, 800, 130.0), (667, 375, 65.0),
  ] {
    tab.resize(width, height)
    wait(500ms)
    rope = tab.bounding_box(css(".rope"))
    expect rope.width >= least and is_inside(rope, tab.bounding_box(css(".sky")))
    expect_in_view(tab, first_screen, sized(F64(width), F64(height)))
  }
}

test "in each layout, a finger can open the atlas, read to its last card, close it and try a knot" {
  set_time_limit(120s)
  window = each(sized(1280.0, 800.0), sized(390.0, 800.0), sized(667.0, 375.0))
  tab = open_phone(window)
  tab.set_reduced_motion(true)
  [guidebook, atlas] =
    ["Guidebook", "Atlas"].map(label => tab.bounding_box(label)) else panic("a button is missing")
  expect guidebook.y == atlas.y and guidebook.x < atlas.x
  tab.tap("Atlas")
  for _ in 0..7 { swipe_up(tab, css("dialog"), window.height - 100.0) }
  expect is_inside(tab.bounding_box(css(".knot:last-child")), tab.bounding_box(css("dialog")))
  expect is_inside(tab.bounding_box(css("dialog")), window)
  expect not tab.overflows_horizontally(css("html, dialog, .knot"))
  tap_within(tab, "Close", window)
  for label in ["Atlas", "Try it: the knot 7₇"] { tab.tap(label) }
  expect_in_view(tab, ".land, .goal h3", window)
  expect not tab.overflows_horizontally(css("html, .goal"))
}

test "in half a laptop's screen, the cord, the map, the tools and the result are in view" {
  set_time_limit(120s)
  window = each(sized(960.0, 540.0), sized(800.0, 600.0), sized(768.0, 730.0), sized(683.0, 650.0))
  tab = open_window(window)
  tab.set_reduced_motion(true)
  close_gap(tab)
  expect tab.count(css(".toast")) == 2
  expect_clear_of_toasts(tab, ".toolbox button")
  wait(20s)
  expect tab.is_visible("Taut. Drag to turn it.")
  expect determinant(tab) == "3" and headline(tab) == "You tied the trefoil!"
  expect_in_view(tab, first_screen, window)
  expect not tab.overflows_horizontally(css("html"))
}

test "at 375 × 553 the toasts are clear of the tools" {
  tab = open_phone(sized(375.0, 553.0))
  tab.set_reduced_motion(true)
  close_gap(tab)
  expect tab.count(css(".toast")) == 2
  expect_clear_of_toasts(tab, ".toolbox button, .land")
}

test "whatever the page has to say, it fits any window 601 to 960 px wide and over 480 px high" {
  set_time_limit(120s)
  tab = if each(false, true) { open_phone(sized(800.0, 600.0)) } else { open_quiet_page() }
  tab.set_reduced_motion(true)

  // These have the longest hint, and the longest name or the largest number.
  tab.click("Bridge")
  for sketch in [ring_sketch, each(pictured(:trefoil_and_eight), largest).sketch()] {
    build(tab, sketch)
  }

  expect tab.count(css(".toast")) >= 2

  // These take in the corners of the range, and both sides of each width and shape that matters.
  for width in [601, 720, 960] {
    for height in [481, 600, 671, width * 10 / 9, width * 10 / 9 + 1, 1100] {
      expect_a_fit(tab, sized(F64(width), F64(height)), ".sky", 27.0)
      expect_clear_of_toasts(tab, essentials)
    }
  }
}

test "an upright phone has the tools under the map, and a desktop has them on its left" {
  tab = open_quiet_page()
  for (width, height, map_width) in [
    (390, 800, 374.0), (768, 1024, 704.0), (1280, 480, 512.0), (1280, 800, 788.0),
  ] {
    tab.resize(width, height)
    [tools, map, sign] =
      tab.bounding_boxes(css(".toolbox, .land, .signpost")) else panic("a part is missing")
    expect map.width == map_width
    if width < 1000 {
      expect map.y + map.height < tools.y and tools.y + tools.height < sign.y
    } else {
      expect tools.x + tools.width < map.x and map.x + map.width < sign.x
    }
  }
}

fn place_of_tools(tab: BrowserTab) -> Text {
  (tools, map) = (tab.bounding_box(css(".toolbox")), tab.bounding_box(css(".land")))
  if tools.x + tools.width <= map.x { return "left" }
  if map.x + map.width <= tools.x { return "right" }
  if map.y + map.height <= tools.y { "under" } else { "elsewhere" }
}

test "the tools change sides just at each layout's boundary" {
  tab = open_quiet_page()
  for (width, height, place) in [
    (559, 375, "under"), (600, 600, "under"), (720, 801, "under"),
    (560, 375, "right"), (601, 600, "right"), (720, 800, "right"), (960, 700, "right"),
    (961, 700, "left"),
  ] {
    tab.resize(width, height)
    expect (width, height, place_of_tools(tab)) == (width, height, place)
  }
}

test "the toasts go to the top just at the boundaries of a slim phone and a tall window" {
  tab = open_window(sized(430.0, 600.0))
  tab.set_reduced_motion(true)
  close_gap(tab)
  for (width, height, is_at_top) in [
    (430, 600, true), (720, 801, true), (431, 600, false), (720, 800, false),
  ] {
    tab.resize(width, height)
    top = if is_at_top { 0.0 } else { F64(height) - 160.0 }
    strip = BoundingBox { x: 0.0, y: top, width: F64(width), height: 160.0 }
    expect tab.bounding_boxes(css(".toast")).map(toast => is_inside(toast, strip)) == [true, true]
  }
}

// How far the page has scrolled is read from the title, which moves with it.
fn scroll_for_granny(tab: BrowserTab) -> F64 {
  before = tab.bounding_box(css("h1")).y
  try_it(tab, :granny)
  before - tab.bounding_box(css("h1")).y
}

test "in a squat window, a goal is in view with the tools and the map, without scrolling" {
  window = sized(960.0, 540.0)
  tab = open_window(window)
  tab.set_reduced_motion(true)
  expect scroll_for_granny(tab) == 0.0
  expect_in_view(tab, ".toolbox, .land, .goal", window)
}

test "in a tall window, the page scrolls just far enough to show a goal, and keeps the map in view" {
  window = sized(683.0, 900.0)
  tab = open_window(window)
  tab.set_reduced_motion(true)
  expect scroll_for_granny(tab) > 0.0
  expect is_inside(tab.bounding_box(css(".land")), window)

  // A page scrolls by whole pixels.
  goal = tab.bounding_box(css(".goal"))
  expect (goal.y + goal.height).round() == window.height
}
