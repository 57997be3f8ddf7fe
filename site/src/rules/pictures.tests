import ./road { closed_roads }

test "each picture ties its knot, with the crossings and the number that its card gives" {
  knot = each(Knot.all)
  [road] = closed_roads(pictured(knot)) else panic("a picture should have one road")
  expect road.knot() == knot
  expect (road.crossing_count(), road.determinant()) == (knot.crossings, knot.determinant)
}
