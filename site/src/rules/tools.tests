import ./board { cells, sketched }
import ./road { closed_roads }
import ./tangles { Junction, ring_sketch, tangle, twisted_ring_sketch }

test "a piece is placed to fit its neighbors, and a second tap turns it" {
  once = tapped(sketched("─.\n.│"), Cell(1, 0), :place(:bend))
  expect once == sketched("─╮\n.│")
  expect tapped(once, Cell(1, 0), :place(:bend)) == sketched("─╯\n.│")
}

test "the drawing tool fills a gap, and swaps a crossing" {
  expect tapped(sketched("─.\n.│"), Cell(1, 0), :draw) == sketched("─╮\n.│")
  expect tapped(Board(), Cell(0, 0), :draw) == sketched("─")
  expect tapped(sketched("═━"), Cell(0, 0), :draw) == sketched("║━")
  expect tapped(sketched("═━"), Cell(1, 0), :draw) == sketched("═┃")
}

test "a gap of two fields can be filled from its corner first" {
  corner_first = tapped(sketched("..│\n─.."), Cell(2, 1), :draw)
  expect tapped(corner_first, Cell(1, 1), :draw) == sketched("..│\n──╯")
}

test "a bridge that becomes a tunnel keeps the same strand on top" {
  expect tapped(sketched("║"), Cell(0, 0), :place(:tunnel)) == sketched("┃")
}

test "a twist needs a bend, and three free cells outside it" {
  expect tapped(sketched(ring_sketch), Cell(1, 1), :twist) == sketched(twisted_ring_sketch)
  crowded = sketched("{ring_sketch}\n..─")
  expect tapped(crowded, each(Cell(0, 0), Cell(1, 1), Cell(2, 2), Cell(5, 5)), :twist) == crowded
}

fn determinants(land: Board) -> List<Int> {
  closed_roads(land).map(road => road.determinant()).sorted()
}

fn crossings(land: Board) -> Int { closed_roads(land).sum(road => road.crossing_count()) }

test "each twist adds a crossing, and changes no determinant" (
  junctions: [Junction; 9],
  picks: [u8; 4],
) {
  var land = tangle(junctions)
  for pick in picks {
    spots = cells.filter(cell => can_twist(land, cell))
    twisted = tapped(land, spots[pick % spots.size], :twist)
    expect crossings(twisted) == crossings(land) + 1
    expect determinants(twisted) == determinants(land)
    land = twisted
  }
}
