import ./board { Board, sketched }
import ./road { closed_roads }
import ./tangles {
  Junction, largest, ring_sketch, seen_determinant, tangle, trefoil, twisted_ring_sketch,
  undone_trefoil_sketch,
}

fn pulled_taut(road: Road) -> Cord {
  var cord = Cord(road)
  while not cord.is_taut() {
    cord.pull()
    expect cord.pulls < 10_000
  }

  cord
}

// The shortest trefoil that anyone has found is 16.4 thicknesses long. This cord gives a little.
test "a trefoil is pulled about as tight as a trefoil can be" {
  cord = pulled_taut(closed_roads(trefoil)[0])
  expect 14.5 < length(cord.beads) < 17.0 and seen_determinant(cord.points()) == 3
}

test "a twisted loop opens into a flat, round ring" {
  cord = pulled_taut(
    closed_roads(sketched(each(ring_sketch, twisted_ring_sketch, undone_trefoil_sketch)))[0]
  )
  radius = length(cord.beads) / (2.0 * math.pi)
  for point in cord.points() {
    offset = point - cord.center()
    expect (offset.length() - radius).abs() < 0.1 and offset.z.abs() < 0.2
  }
}

test "the largest road keeps its knot" {
  expect seen_determinant(pulled_taut(closed_roads(largest)[0]).points()) == 1_606_806_171
}

test "pulling never changes the knot" (junctions: [Junction; 9]) {
  set_time_limit(120s)
  for road in closed_roads(tangle(junctions)) {
    expect seen_determinant(pulled_taut(road).points()) == road.determinant()
  }
}
