import test_tabs { css }
import ../player { build, determinant, figures, headline, open_page }

with test_tabs

test "a road with seven crossings, apart from its twists, is named" {
  tab = open_page()
  build(tab, ".╭╮╭╮\n╭║║║╯\n╰║═║╮\n╭║║║╯\n╰╯╰╯")
  expect figures(tab) == "32 km, 9 crossings, 2 simple twists, 3 left"
  expect determinant(tab) == "3" and headline(tab) == "You tied the trefoil!"
  expect tab.texts(css(".explanation"))
    == ["No other knot gives this number with so few crossings."]
}

test "a road with eight crossings isn't named, though it has the trefoil's number" {
  tab = open_page()
  build(tab, "...╭─╮\n.╭─▞─▚╮\n╭▞─━─║║╮\n╰║─║─━═╯\n.╰─▚─═╯\n...╰─╯")
  expect figures(tab) == "46 km, 8 crossings, 0 simple twists, 8 left"
  expect determinant(tab) == "3" and headline(tab) == "Properly knotted!"
  screen = tab.screen()
  expect screen.lines().filter(line => line.contains("trefoil"))
    == ["The trefoil gives this number, but so may a larger knot."]
}
