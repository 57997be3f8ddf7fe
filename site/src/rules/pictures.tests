import ./road { closed_roads }
import ./tools { tapped }

test "each picture ties its knot, with the crossings and the number that its card gives" {
  knot = each(Knot.all)
  [road] = closed_roads(pictured(knot)) else panic("a picture should have one road")
  expect road.knot() == knot
  expect (road.crossing_count(), road.determinant()) == (knot.crossings, knot.determinant)
}

test "closing an exercise's gap doesn't tie its knot, and one swap then makes the picture" {
  knot = each(Knot.all)
  [gap] = cells.filter(cell => exercise(knot).is_gap(cell)) else panic("there should be one gap")
  closed = tapped(exercise(knot), gap, :draw)
  [road] = closed_roads(closed) else panic("there should be one road")
  expect closed_roads(exercise(knot)).is_empty() and road.knot() != knot
  [wrong] = cells.filter(cell => closed.at(cell) != pictured(knot).at(cell))
    else panic("there should be one wrong crossing")
  expect closed.at(wrong).is_crossing() and tapped(closed, wrong, :draw) == pictured(knot)
}
