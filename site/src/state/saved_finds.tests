import json
import test_tabs { BrowserTab, css }
import ../player {
  badges, build, close_gap, close_tour, found_knots, knot_toasts, open_quiet_page, saved_map,
  store_map, tap,
}
import ../rules/board { sketched }
import ../rules/tangles {
  cinquefoil_sketch, closed_clover, false_trefoil_sketch, slack_trefoil_sketch,
}
import ../saves { old_badges, store_badges }

with test_tabs

test "a knot is announced once, even after Undo and a reload" {
  set_time_limit(120s)
  tab = open_quiet_page()
  close_tour(tab, "Pilgrim's Way", 6, 5)
  expect knot_toasts(tab) == ["Found: the endless knot!"]
  tab.click("Undo")
  expect found_knots(tab) == ["Endless knot"]
  tab.reload()
  expect found_knots(tab) == ["Endless knot"]
  tap(tab, 6, 5)
  expect knot_toasts(tab) == []
}

test "a new knot may earn no badge, and a new badge may be no knot" {
  set_time_limit(120s)
  tab = open_quiet_page()
  build(tab, false_trefoil_sketch)
  expect knot_toasts(tab) == [] and found_knots(tab) == [] and badges(tab) == ["3"]
  close_tour(tab, "Climber's Circuit", 3, 5)
  build(tab, cinquefoil_sketch)
  expect knot_toasts(tab) == ["Found: the cinquefoil!", "Found: the figure-eight!"]
  expect badges(tab) == ["3", "5"]
}

test "one piece that closes two roads finds both knots, though the signpost shows one" {
  tab = open_quiet_page()
  store_map(tab, "╭─╮\n│╭║╮\n╰║═.─╮\n.╰╯│╭║╮\n...╰║═║╮\n....╰║═╯\n.....╰╯")
  tab.click("Two bends")
  tap(tab, 3, 2)
  expect knot_toasts(tab) == ["Found: the trefoil and the Miller Institute knot!"]
}

test "a knot that another tab has just saved isn't announced again" {
  tab = open_quiet_page()
  tab.store(:local, "atlas", `{"finds":[{"knot":"trefoil","sketch":""}]}`, is_heard: false)
  close_gap(tab)
  expect knot_toasts(tab) == []
}

test "two tabs add to one atlas" {
  set_time_limit(120s)
  (here, there) = (open_quiet_page(), open_quiet_page())
  close_gap(here)
  close_tour(there, "Climber's Circuit", 3, 5)
  for _ in 0..2 { there.click("Undo") }
  expect found_knots(here) == ["Trefoil", "Figure-eight"]
    and found_knots(there) == found_knots(here)
  expect knot_toasts(there) == ["Found: the figure-eight!"]
}

type Mishap = killed | overwritten | no_room

// The figure-eight has the badge for 5, so no badge's map has the cinquefoil.
test "a find and its first map outlast a killed browser, a stale tab's save and a full store" {
  set_time_limit(120s)
  mishap = each(Mishap.all)
  tab = open_quiet_page()
  close_tour(tab, "Climber's Circuit", 3, 5)
  store_map(tab, cinquefoil_sketch.replace("╰╯", "╰."))
  tab.set_storage_full(mishap == :no_room)
  tap(tab, 2, 4)
  tab.set_storage_full(false)
  tap(tab, 11, 6)
  match mishap {
    :killed => for name in tab.stored_keys(:local) {
      tab.store(:local, name, none, is_heard: false)
    }
    :overwritten => tab.store(:local, "atlas", `{"finds":[]}`)
    :no_room => {}
  }

  tab.reload()
  for label in ["Clear", "Undo", "Atlas", "Revisit the cinquefoil"] { tab.click(label) }
  expect saved_map(tab) == sketched(cinquefoil_sketch) and knot_toasts(tab) == []
}

fn expect_old_knots(tab: BrowserTab) {
  expect found_knots(tab) == ["Trefoil", "Figure-eight", "Cinquefoil"]
  expect tab.count(css(".toast")) == 0
}

test "in a save from before the atlas, the knots on the map and the badges' maps are found" {
  tab = open_quiet_page()
  store_badges(tab, old_badges)

  // The first version saved the map by itself.
  if each(true, false) {
    store_map(tab, cinquefoil_sketch)
  } else {
    tab.store(:local, "map", json.encode(cinquefoil_sketch))
  }

  tab.reload()
  expect_old_knots(tab)
  tab.click("Clear")
  tab.reload()
  expect_old_knots(tab)
  for label in ["Atlas", "Revisit the cinquefoil"] { tab.click(label) }
  expect saved_map(tab) == sketched(cinquefoil_sketch) and tab.count(css(".toast")) == 0
}

test "an old badge counts even if only its record is left, and its map comes before a later one" {
  tab = open_quiet_page()
  for badge in old_badges {
    tab.store_file("won/{badge.determinant}", json.encode(badge).bytes)
  }

  store_map(tab, slack_trefoil_sketch)
  tab.reload()
  expect found_knots(tab) == ["Trefoil", "Figure-eight"] and tab.count(css(".toast")) == 0
  for label in ["Atlas", "Revisit the trefoil"] { tab.click(label) }
  expect saved_map(tab) == closed_clover
}
