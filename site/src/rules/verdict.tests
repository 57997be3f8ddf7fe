import ./board { cells, sketched }
import ./road { closed_roads }
import ./tangles {
  Junction, cinquefoil_sketch, false_trefoil_sketch, reef_sketch, ring_sketch, slack_tangle, tangle,
  trefoil, undecided_sketch, undone_trefoil_sketch,
}
import ./tools { can_twist, tapped }

fn verdict_on(sketch: Str) -> Verdict { closed_roads(sketched(sketch))[0].verdict() }

test "a knot has no rivals when nothing else fits its number and its crossings" {
  expect verdict_on(trefoil.sketch()) == :named(:trefoil, [])
  expect verdict_on(".╭─╮\n╭═╮│\n│╰═║╮\n╰─║╯│\n..╰─╯") == :named(:figure_eight, [])
}

test "knots that share a number are told apart" {
  expect verdict_on(cinquefoil_sketch) == :named(:cinquefoil, [:figure_eight])
  expect verdict_on(reef_sketch) == :named(:reef, [:stevedore, :granny])
}

test "past the end of the table, no knot is named for sure" {
  left = closed_roads(sketched(false_trefoil_sketch))[0].passes_left()
  expect judge(3, left) == :knotted(:trefoil)
  expect judge(3, left).explanation(13)
    == "The trefoil gives this number, but so may a larger knot."
  expect judge(45, left) == :knotted(none)
}

test "a one is undecided, unless no crossing is left" {
  expect verdict_on(undecided_sketch) == :undecided
  expect verdict_on(each(ring_sketch, undone_trefoil_sketch)) == :plain_ring
}

test "a large road is named just when it gives more than 1 with at most seven left" (seed: u32) {
  set_time_limit(120s)
  road = closed_roads(slack_tangle(seed))[0]
  expect (road.verdict().knot() is not none) == (road.determinant() > 1 and road.left_count() <= 7)
}

test "twisting any bend leaves every road's verdict as it was" (junctions: [Junction; 9]) {
  set_time_limit(120s)
  land = tangle(junctions)
  verdicts = closed_roads(land).map(road => road.verdict())
  for cell in cells.filter(place => can_twist(land, place)) {
    twisted = closed_roads(tapped(land, cell, :twist)).map(road => road.verdict())
    expect twisted.size == verdicts.size
    for verdict in verdicts {
      expect twisted.count(other => other == verdict) == verdicts.count(other => other == verdict)
    }
  }
}

test "the table has the known number of knots of each size" {
  expect List.filled_by(8, size => Knot.all.count(knot => knot.crossings == size))
    == [0, 0, 0, 1, 1, 2, 5, 8]
}
