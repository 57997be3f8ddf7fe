import ./board { Cell, sketched }
import ./pictures { pictured }
import ./souvenirs { Collection }
import ./tangles {
  Junction, cinquefoil_sketch, false_trefoil_sketch, largest, ring_sketch, slack_trefoil_sketch,
  tangle, three_roads_sketch, twisted_ring_sketch, undecided_sketch,
}
import ./tools { tapped }
import ./tours { Tour }

fn words_for(determinant: Int, sketch: Str) -> Text {
  caption(Badge { determinant, sketch }).words()
}

test "each of the seventeen knots gives its badge its own name" {
  expect Knot.all.map(knot => words_for(knot.determinant, pictured(knot).sketch())) == [
    "Trefoil", "Figure-eight", "Cinquefoil", "Three-twist knot", "Stevedore", "Granny", "Reef knot",
    "Miller Institute knot", "Knot 6₃", "Septafoil", "Five-twist knot", "Knot 7₃", "Endless knot",
    "Trefoil joined to a figure-eight", "Knot 7₅", "Knot 7₆", "Knot 7₇",
  ]
}

test "a 1 is only a plain ring if its road slides out" {
  expect words_for(1, each(ring_sketch, twisted_ring_sketch)) == "Plain ring"
  impostor = tapped(Tour.impostor.map(), Cell(4, 4), :draw)
  expect words_for(1, undecided_sketch) == "Unnamed"
    and words_for(1, impostor.sketch()) == "Unnamed"
}

test "a road with more than seven crossings left is unnamed, even with a small knot's number" {
  expect words_for(3, slack_trefoil_sketch) == "Trefoil"
    and words_for(3, false_trefoil_sketch) == "Unnamed"
  expect words_for(1606806171, largest.sketch()) == "Unnamed"
}

test "a badge is unnamed if its map is lost, or has no road with its number" {
  expect words_for(each(-3, 0, 1, 3, 21), each("", "scribble", "─", cinquefoil_sketch)) == "Unnamed"
}

test "of several roads on a map, the first that has the badge's number is named" {
  expect words_for(1, three_roads_sketch) == "Plain ring"
    and words_for(5, three_roads_sketch) == "Cinquefoil"
  expect closed_roads(sketched(three_roads_sketch)).map(road => road.knot())
    == [none, some(Knot.cinquefoil), some(Knot.figure_eight)]
}

test "a badge gets the name that the signpost gave its road" (junctions: [Junction; 9]) {
  land = tangle(junctions)
  var collection = Collection()
  for road in closed_roads(land) {
    badge = Badge { determinant: road.determinant(), sketch: land.sketch() }
    if not collection.award(badge) { continue }
    expect road.verdict().headline() == match caption(badge) {
      :plain_ring => "A plain ring"
      :named(knot) => "You tied the {knot.title}!"
      :unnamed if badge.determinant == 1 => "Knotted? It could go either way"
      :unnamed => "Properly knotted!"
    }
  }
}
