// "Try it", and the goal that it leaves under the signpost.
import test_tabs { BrowserTab, css }
import ./player {
  badges, build, close_gap, determinant, drag, found_knots, headline, knot_toasts, open_quiet_page,
  saved_map, tap, try_it,
}
import ./rules/board { cells }
import ./rules/knot_table { Knot }
import ./rules/pictures { exercise, pictured }
import ./rules/tangles { cinquefoil_sketch, reef_sketch }

with test_tabs

fn close_gap_of(tab: BrowserTab, knot: Knot) {
  for cell in cells.filter(place => exercise(knot).is_gap(place)) {
    tap(tab, cell.column, cell.row)
  }
}

fn goal(tab: BrowserTab) -> Text { tab.texts(css(".goal h3")).join(" ").lower_ascii() }

test "each knot can be tied from its card, by closing the gap and then matching the picture" {
  set_time_limit(120s)
  knot = each(Knot.all)
  tab = open_quiet_page()
  try_it(tab, knot)
  expect goal(tab) == knot.title.lower_ascii() and tab.count(css("dialog, .toast")) == 0
  expect determinant(tab) == "?" and badges(tab) == []
  close_gap_of(tab, knot)
  expect determinant(tab) != "?" and headline(tab) != "You tied the {knot.title}!"
  expect goal(tab) == knot.title.lower_ascii()
  closed = saved_map(tab)
  for cell in cells.filter(place => closed.at(place) != pictured(knot).at(place)) {
    tap(tab, cell.column, cell.row)
  }

  expect headline(tab) == "You tied the {knot.title}!" and goal(tab) == ""
  expect knot_toasts(tab)[0] == "Found: the {knot.title}!"
  expect found_knots(tab).any(title => title.equals_no_case_ascii(knot.title))
}

test "trying is one step of Undo, takes up Draw, and a drag over the gap doesn't weave the knot" {
  set_time_limit(120s)
  tab = open_quiet_page()
  build(tab, reef_sketch)
  before = saved_map(tab)
  tab.click("Erase")
  try_it(tab, :trefoil)
  tab.click("Undo")
  expect saved_map(tab) == before and goal(tab) == "trefoil"
  tab.click("Redo")
  drag(tab, [(6, 4), (7, 4), (7, 3)])
  expect headline(tab) == "A plain ring" and goal(tab) == "trefoil"
}

test "the goal goes when it's dismissed, or the player starts on another map" {
  set_time_limit(120s)
  tab = open_quiet_page()
  close_gap(tab)
  ways: List<List<Text>> = [
    ["Dismiss the goal"],
    ["Clear", "Undo"],
    ["Revisit badge 3, Trefoil"],
    ["Atlas", "Revisit the trefoil"],
    ["Roads to finish", "Clover Pass"],
  ]

  for labels in ways {
    try_it(tab, :cinquefoil)
    expect goal(tab) == "cinquefoil"
    for label in labels { tab.click(label) }
    expect goal(tab) == ""
  }

  for knot in [Knot.cinquefoil, :reef] { try_it(tab, knot) }
  expect goal(tab) == "reef knot"
  tab.reload()
  expect goal(tab) == "" and saved_map(tab) == exercise(:reef)
}

test "the goal outlasts another knot, and goes when any tab finds its own" {
  set_time_limit(120s)
  (here, there) = (open_quiet_page(), open_quiet_page())
  try_it(here, :cinquefoil)
  close_gap_of(here, :cinquefoil)
  expect headline(here) == "You tied the trefoil!"
    and goal(here) == "cinquefoil"
    and goal(there) == ""
  build(there, cinquefoil_sketch)
  expect goal(here) == ""
}

test "a knot can be tried, tied and revisited by keyboard alone" {
  set_time_limit(120s)
  tab = open_quiet_page()
  tab.press_in("Guidebook", "tab")
  for key in ["enter", "tab", "enter"] { tab.press(key) }
  expect goal(tab) == "trefoil" and tab.is_focused("Atlas")
  tab.focus(css(".land"))
  for key in ["right", "down", "enter", "left", "left", "up", "up", "enter"] { tab.press(key) }
  expect headline(tab) == "You tied the trefoil!"
  tab.press_in("Atlas", "enter")
  for key in ["tab", "tab", "enter"] { tab.press(key) }
  tab.press_in("Dismiss the goal", "enter")
  expect goal(tab) == "" and tab.is_focused("Atlas")
  for key in ["enter", "tab", "enter"] { tab.press(key) }
  expect saved_map(tab) == pictured(:trefoil)
  for key in ["enter", "escape"] { tab.press(key) }
  expect tab.count(css("dialog")) == 0 and tab.is_focused("Atlas")
}
