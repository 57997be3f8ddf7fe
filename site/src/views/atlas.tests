import test_tabs { css }
import ../player {
  badges, build, close_gap, close_tour, found_knots, headline, open_quiet_page, saved_map, tap,
}
import ../rules/board { cells, sketched }
import ../rules/geometry { move_to }
import ../rules/pictures { pictured }
import ../rules/tangles { cinquefoil_sketch, reef_sketch }

with test_tabs

test "the atlas has seventeen cards, simplest first, and says which are found" {
  tab = open_quiet_page()
  expect found_knots(tab) == []
  close_gap(tab)
  tab.click("Atlas")
  cards = tab.texts(css(".knot"))
  expect cards.size == 17
  expect cards[0] == "Trefoil 3 crossings Determinant 3 Found Revisit"
  expect cards[1] == "Figure-eight 4 crossings Determinant 5 Not found yet Try it"
  expect cards[16] == "Knot 7₇ 7 crossings Determinant 21 Not found yet Try it"
  sizes = tab.texts(css(".facts")).map(facts => facts.first_bytes(1).to_int() else 0)
  expect sizes == [3, 4, 5, 5, 6, 6, 6, 6, 6, 7, 7, 7, 7, 7, 7, 7, 7]
}

test "each picture breaks the lower strand of each crossing, and no other" {
  tab = open_quiet_page()
  tab.click("Atlas")
  for i, knot in Knot.all {
    broken = ".knot:nth-child({i + 1}) .under"
    expect tab.count(css(broken)) == knot.crossings
    for cell in cells.filter(place => pictured(knot).at(place).is_crossing()) {
      line = tab.attribute(css("{broken}[transform='{move_to(cell)}']"), "d") else panic("no line")
      start_x = line[1..].cut(' ').0.to_float()
      expect (start_x == 0.0) == (pictured(knot).at(cell).symbol == '═')
    }
  }
}

test "a found card brings back the map that first tied it, as one step" {
  set_time_limit(120s)
  tab = open_quiet_page()
  close_tour(tab, "Climber's Circuit", 3, 5)
  circuit = saved_map(tab)
  tab.click("Twist")
  tap(tab, 8, 1)
  expect saved_map(tab) != circuit
  build(tab, cinquefoil_sketch)
  expect found_knots(tab) == ["Figure-eight", "Cinquefoil"] and badges(tab) == ["5"]
  for label in ["Atlas", "Revisit the figure-eight"] { tab.click(label) }
  expect tab.count(css("dialog")) == 0 and saved_map(tab) == circuit
  tab.click("Undo")
  expect saved_map(tab) == sketched(cinquefoil_sketch)
}

test "of two roads with one number, a card shows its own" {
  tab = open_quiet_page()
  build(tab, ".╭╮╭╮..╭╮╭╮\n╭║══║╮╭═║═║╮\n╰═╯╰═╯╰║╯╰═╯\n.╰──╯..╰──╯")
  for title in ["granny", "reef knot"] {
    for label in ["Atlas", "Revisit the {title}"] { tab.click(label) }
    expect headline(tab) == "You tied the {title}!"
  }
}

test "each knot on the way from a reef to a granny is found" {
  set_time_limit(120s)
  tab = open_quiet_page()
  build(tab, reef_sketch)
  for (column, row) in [(3, 1), (4, 1), (4, 2)] { tap(tab, column, row) }
  expect found_knots(tab) == ["Trefoil", "Granny", "Reef knot"]
}

test "a find that has lost its map still counts, and leaves the player's map alone" {
  tab = open_quiet_page()
  tab.store(:local, "atlas", `{"finds":[{"knot":"reef"}`)
  close_gap(tab)
  expect found_knots(tab) == ["Trefoil", "Reef knot"]
  for label in ["Atlas", "Revisit the reef knot"] { tab.click(label) }
  expect headline(tab) == "You tied the trefoil!"
}
