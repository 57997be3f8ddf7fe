import test_tabs { BrowserTab, css }
import ../player {
  badges, build, close_gap, close_tour, determinant, explanation, figures, headline, open_page,
  reading, tap,
}
import ../rules/tangles {
  cinquefoil_sketch, false_trefoil_sketch, reef_sketch, ring_sketch, slack_trefoil_sketch,
  undecided_sketch,
}

with test_tabs

test "a road with seven crossings, apart from its twists, is named" {
  tab = open_page()
  build(tab, ".╭╮╭╮\n╭║║║╯\n╰║═║╮\n╭║║║╯\n╰╯╰╯")
  expect figures(tab) == "32 km, 9 crossings, 2 simple twists, 3 left"
  expect determinant(tab) == "3" and headline(tab) == "You tied the trefoil!"
  expect tab.texts(css(".explanation"))
    == ["No other knot gives this number with so few crossings."]
}

test "a road with eight crossings isn't named, though it has the trefoil's number" {
  tab = open_page()
  build(tab, "...╭─╮\n.╭─▞─▚╮\n╭▞─━─║║╮\n╰║─║─━═╯\n.╰─▚─═╯\n...╰─╯")
  expect figures(tab) == "46 km, 8 crossings, 0 simple twists, 8 left"
  expect determinant(tab) == "3" and headline(tab) == "Properly knotted!"
  screen = tab.screen()
  expect screen.lines().filter(line => line.contains("trefoil"))
    == ["The trefoil gives this number, but so may a larger knot."]
}

const unsettled = "This number alone didn't settle the name, but the Jones polynomial did."

test "where the number didn't settle the name, the words say so" {
  tab = open_page()
  close_tour(tab, "Pilgrim's Way", 6, 5)
  expect reading(tab) == "15: You tied the endless knot!"
  expect figures(tab) == "32 km, 7 crossings, 0 simple twists, 7 left"
  expect explanation(tab) == unsettled
  build(tab, cinquefoil_sketch)
  expect reading(tab) == "5: You tied the cinquefoil!"
  expect figures(tab) == "24 km, 6 crossings, 0 simple twists, 6 left"
  expect explanation(tab) == unsettled
}

test "three swaps turn a reef into a trefoil, and that into a granny" {
  tab = open_page()
  build(tab, reef_sketch)
  expect reading(tab) == "9: You tied the reef knot!"
  expect figures(tab) == "26 km, 6 crossings, 0 simple twists, 6 left"
  tap(tab, 3, 1)
  expect reading(tab) == "3: You tied the trefoil!"
  expect figures(tab) == "26 km, 6 crossings, 0 simple twists, 3 left"
  for row in [1, 2] { tap(tab, 4, row) }
  expect reading(tab) == "9: You tied the granny!"
  expect figures(tab) == "26 km, 6 crossings, 0 simple twists, 6 left"
  expect badges(tab) == ["3", "9"]
}

test "spare crossings don't hide a trefoil, and a larger knot isn't taken for one" {
  tab = open_page()
  build(tab, slack_trefoil_sketch)
  expect reading(tab) == "3: You tied the trefoil!"
  expect figures(tab) == "46 km, 8 crossings, 0 simple twists, 3 left"
  tab.click("Twist")
  tap(tab, 9, 1)
  expect reading(tab) == "3: You tied the trefoil!"
  expect figures(tab) == "50 km, 9 crossings, 1 simple twist, 3 left"
  build(tab, false_trefoil_sketch)
  expect reading(tab) == "3: Properly knotted!"
  expect figures(tab) == "70 km, 13 crossings, 2 simple twists, 9 left"
}

test "a 1 is a plain ring only when no crossing is left" {
  tab = open_page()
  close_gap(tab)
  tap(tab, 6, 2)
  expect reading(tab) == "1: A plain ring"
  expect figures(tab) == "26 km, 3 crossings, 0 simple twists, 0 left"
  expect badges(tab) == ["1", "3"]
  build(tab, ring_sketch)
  expect headline(tab) == "A plain ring"
  expect explanation(tab) == "It never crosses itself. A 1 alone wouldn't show that it's a ring."
  build(tab, undecided_sketch)
  expect reading(tab) == "1: Knotted? It could go either way"
  expect figures(tab) == "24 km, 6 crossings, 0 simple twists, 6 left"
  close_tour(tab, "Impostor's Gorge", 4, 4)
  expect reading(tab) == "1: Knotted? It could go either way"
  expect figures(tab) == "46 km, 10 crossings, 0 simple twists, 10 left"
}
