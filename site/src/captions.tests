// The names under the badges.
import json
import test_tabs { BrowserTab, css, open_blank_tab }
import ./player {
  badges, build, captions, close_gap, close_tour, determinant, headline, lanes, open_quiet_page,
  saved_map, tap,
}
import ./rules/board { Cell }
import ./rules/souvenirs { Badge }
import ./rules/tangles { sketch_a, sketch_d, three_roads }
import ./rules/tools { tapped }
import ./rules/tours { Tour }
import ./state/logbook { old_badges }

with test_tabs

test "each badge gets a caption as it's won, and the empty places get none" {
  tab = open_quiet_page()
  expect tab.count(css(".wanted")) == 8 and captions(tab) == []
  close_gap(tab)
  expect captions(tab) == ["Trefoil"] and tab.is_visible("A new souvenir, for the number 3!")
  tap(tab, 6, 2)
  expect badges(tab) == ["1", "3"] and captions(tab) == ["Plain ring", "Trefoil"]
}

fn expect_three_tours(tab: BrowserTab) {
  expect badges(tab) == ["5", "15", "459"]
  expect captions(tab) == ["Figure-eight", "Endless knot", "Unnamed"]
}

test "the captions are the same after Clear, after a reload and in a second tab" {
  set_time_limit(120s)
  (tab, watching) = (open_quiet_page(), open_quiet_page())
  close_tour(tab, "The Grand Tour", 9, 5)
  close_tour(tab, "Pilgrim's Way", 6, 5)
  close_tour(tab, "Climber's Circuit", 3, 5)
  expect_three_tours(tab)
  tab.click("Clear")
  expect_three_tours(tab)
  tab.reload()
  for shown in [tab, watching, open_quiet_page()] { expect_three_tours(shown) }
}

test "a screen reader hears the caption after the number, and a tap on it revisits the badge" {
  tab = open_quiet_page()
  close_tour(tab, "Climber's Circuit", 3, 5)
  tab.click("Clear")
  expect tab.name_of(css("button:has(.enamel)")) == "Revisit badge 5, Figure-eight"
  tab.tap(css(".knot-name", text: "Figure-eight"))
  expect saved_map(tab) == tapped(Tour.climber.map(), Cell(3, 5), :draw) and determinant(tab) == "5"
  tab.click("Undo")
  expect saved_map(tab).is_empty() and lanes(tab) == 0
}

fn store_badges(tab: BrowserTab, won: [Badge]) {
  tab.store(:local, "badges", "\{\"badges\":{json.encode(won)}}")
}

test "badges from before the captions get theirs, unannounced, and their save is left alone" {
  tab = open_blank_tab()
  store_badges(tab, old_badges)
  saved = tab.stored(:local, "badges")
  tab.visit("/")
  expect badges(tab) == ["3", "5"] and captions(tab) == ["Trefoil", "Figure-eight"]
  expect tab.count(css(".toast")) == 0 and tab.stored(:local, "badges") == saved
}

test "a later road with the same number leaves a caption alone" {
  set_time_limit(120s)
  tab = open_quiet_page()
  for sketch in [sketch_d, sketch_a, "╭╮\n╰╯"] { build(tab, sketch) }
  expect headline(tab) == "A plain ring"
  close_tour(tab, "Climber's Circuit", 3, 5)
  expect badges(tab) == ["1", "5"] and captions(tab) == ["Unnamed", "Cinquefoil"]
}

test "on a map with several roads, each caption names the road that a tap on it shows" {
  tab = open_quiet_page()
  build(tab, three_roads)
  expect badges(tab) == ["1", "5"] and captions(tab) == ["Plain ring", "Cinquefoil"]
  tab.click("Revisit badge 1, Plain ring")
  expect headline(tab) == "A plain ring"
  tab.click("Revisit badge 5, Cinquefoil")
  expect headline(tab) == "You tied the cinquefoil!"
}

test "a caption follows its badge's map, if another tab's save replaces that" {
  tab = open_quiet_page()
  close_tour(tab, "Climber's Circuit", 3, 5)
  store_badges(tab, [Badge { determinant: 5, sketch: sketch_a }])
  expect captions(tab) == ["Cinquefoil"]
  tab.click("Revisit badge 5, Cinquefoil")
  expect headline(tab) == "You tied the cinquefoil!"
}
