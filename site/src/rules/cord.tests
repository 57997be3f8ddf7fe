import ./board { Board, sketched }
import ./determinant { determinant }
import ./road { closed_roads }
import ./tangles { Junction, largest, tangle, trefoil }
import ./twists { Pass }

fn tightened(road: Road) -> Cord {
  var cord = Cord(road), pulls = 0
  while not cord.is_taut() {
    cord.pull()
    pulls += 1
    expect pulls < 2000
  }

  cord
}

// Reads the crossings off the cord as it's seen from above, without looking at its road.
fn seen_determinant(cord: Cord) -> Int {
  beads = cord.beads
  var passes = List<(F64, Pass)>()
  for i in 0..beads.size {
    for j in i + 2..min(beads.size, beads.size + i - 1) {
      (first, second, gap) = (link(beads, i), link(beads, j), beads[j].place - beads[i].place)
      along_first = gap.cross(second).z / first.cross(second).z
      along_second = gap.cross(first).z / first.cross(second).z
      if 0.0 <= along_first < 1.0 and 0.0 <= along_second < 1.0 {
        is_over = first.z * along_first > gap.z + second.z * along_second
        pass = Pass { crossing: passes.size, is_over }
        passes.push((F64(i) + along_first, pass))
        passes.push((F64(j) + along_second, pass.partner()))
      }
    }
  }

  determinant(passes.sorted_by(pair => pair.0.ordered_bits()).map(pair => pair.1))
}

// The shortest trefoil that anyone has found is 16.4 thicknesses long. This cord gives a little.
test "a trefoil is pulled about as tight as a trefoil can be" {
  cord = tightened(closed_roads(trefoil)[0])
  expect 14.5 < length(cord.beads) < 17.0 and seen_determinant(cord) == 3
}

test "a twisted loop opens into a flat, round ring" {
  cord =
    tightened(closed_roads(sketched(each("╭╮\n╰╯", "╭╮\n╰═╮\n.╰╯", ".╭╮\n╭══╮\n╰═╯│\n.╰─╯")))[0])
  radius = length(cord.beads) / (2.0 * math.pi)
  for point in cord.points() {
    offset = point - cord.center()
    expect (offset.length() - radius).abs() < 0.1 and offset.z.abs() < 0.2
  }
}

test "the largest road keeps its knot" {
  expect seen_determinant(tightened(closed_roads(largest)[0])) == 1_606_806_171
}

test "pulling never changes the knot" (junctions: [Junction; 9]) {
  set_time_limit(120s)
  for road in closed_roads(tangle(junctions)) {
    expect seen_determinant(tightened(road)) == road.determinant()
  }
}
