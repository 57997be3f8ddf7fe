// The page opens with badges or finds that can't be read in full.
import test_tabs { css }
import ./player { badges, close_gap, close_tour, found_knots, knot_toasts, saved_map, try_it }
import ./rules/pictures { exercise }
import ./rules/tours { Tour }
import ./saves { open_with_saved }

with test_tabs

test "badges and finds that can't be read at all are set aside, and both begin again" {
  tab = open_with_saved([("badges", "scribble"), ("atlas", "scribble")])
  close_gap(tab)
  expect tab.is_visible("A new souvenir, for the number 3!")
  expect knot_toasts(tab) == ["Found: the trefoil!"]
  tab.reload()
  expect badges(tab) == ["3"] and found_knots(tab) == ["Trefoil"]
  for name in ["badges.unread", "atlas.unread"] { expect tab.stored(:local, name) == "scribble" }
}

test "an atlas that's cut short keeps its whole finds, and the next save sets its text aside" {
  set_time_limit(120s)
  damaged = `{"finds":[{"knot":"trefoil"},{"knot":"re`
  tab = open_with_saved([("atlas", damaged)])
  expect found_knots(tab) == ["Trefoil"]
  close_gap(tab)
  expect tab.is_visible("A new souvenir, for the number 3!") and knot_toasts(tab) == []
  close_tour(tab, "Climber's Circuit", 3, 5)
  tab.reload()
  expect found_knots(tab) == ["Trefoil", "Figure-eight"]
  expect tab.stored(:local, "atlas.replaced") == damaged
}

test "a badge or a card that has lost its map leaves the map, the goal and Undo alone" {
  tab = open_with_saved([
    ("badges", `{"badges":[{"determinant":5}]}`),
    ("atlas", `{"finds":[{"knot":"reef"}]}`),
  ])

  try_it(tab, :granny)
  ways: List<List<Text>> = [["Revisit badge 5, Unnamed"], ["Atlas", "Revisit the reef knot"]]
  for labels in ways {
    for label in labels { tab.click(label) }
    expect saved_map(tab) == exercise(:granny) and tab.texts(css(".goal h3")) == ["Granny"]
  }

  tab.click("Undo")
  expect saved_map(tab) == Tour.clover.map()
}
