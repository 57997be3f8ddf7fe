import test_tabs { css }
import ../player { determinant, headline, open_page, tap }

with test_tabs

test "each ready-made road closes with a tap on its gap" {
  tab = open_page()
  for (title, column, row, number, verdict) in [
    ("Climber's Circuit", 3, 5, "5", "You tied the figure-eight!"),
    ("Pilgrim's Way", 6, 5, "15", "You tied the endless knot!"),
    ("Impostor's Gorge", 4, 4, "1", "Knotted? It could go either way"),
    ("The Grand Tour", 9, 5, "459", "Properly knotted!"),
  ] {
    tab.click("Roads to finish")
    tab.click(title)
    expect determinant(tab) == "?" and tab.count(css(".gap")) == 1
    tap(tab, column, row)
    expect determinant(tab) == number and headline(tab) == verdict
  }
}
