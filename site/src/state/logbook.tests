import test_tabs
import ../player { badges, build, close_gap, close_tour, knot_toasts, open_page, store_map, tap }
import ../rules/tangles { sketch_a, sketch_e }

with test_tabs

test "a knot is announced once, even after Undo and a reload" {
  tab = open_page()
  close_tour(tab, "Pilgrim's Way", 6, 5)
  expect knot_toasts(tab) == ["Found: the endless knot!"]
  tab.click("Undo")
  tab.reload()
  tap(tab, 6, 5)
  expect knot_toasts(tab) == []
}

test "a new knot may earn no badge, and a new badge may be no knot" {
  tab = open_page()
  build(tab, sketch_e)
  expect knot_toasts(tab) == [] and badges(tab) == ["3"]
  close_tour(tab, "Climber's Circuit", 3, 5)
  build(tab, sketch_a)
  expect knot_toasts(tab) == ["Found: the cinquefoil!", "Found: the figure-eight!"]
  expect badges(tab) == ["3", "5"]
}

test "one piece that closes two roads finds both knots, though the signpost shows one" {
  tab = open_page()
  store_map(tab, "╭─╮\n│╭║╮\n╰║═.─╮\n.╰╯│╭║╮\n...╰║═║╮\n....╰║═╯\n.....╰╯")
  tab.click("Two bends")
  tap(tab, 3, 2)
  expect knot_toasts(tab) == ["Found: the trefoil and the Miller Institute knot!"]
}

test "a knot that another tab has just saved isn't announced again" {
  tab = open_page()
  tab.store(:local, "atlas", `{"finds":[{"knot":"trefoil","sketch":""}]}`, is_heard: false)
  close_gap(tab)
  expect knot_toasts(tab) == []
}
