import ./board { Cell }
import ./cord { Cord }
import ./road { closed_roads }
import ./tools { tapped }

// It's the torus knot 10₁₂₄. A ring ends up with 28 beads, and a trefoil with about 31.
test "the impostor gives 1, and yet stays tangled when it's pulled" {
  road = closed_roads(tapped(Tour.impostor.map(), Cell(4, 4), :draw))[0]
  var cord = Cord(road)
  while not cord.is_taut() { cord.pull() }
  expect road.determinant() == 1 and cord.points().size > 60
}
