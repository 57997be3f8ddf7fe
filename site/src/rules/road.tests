import random
import ./board { sketched }
import ./tile { Tile }
import ./tangles {
  Junction, largest, linked_rings_sketch, ring_sketch, tangle, trefoil, twisted_ring_sketch,
}

fn determinants(board: Board) -> List<Int> { closed_roads(board).map(road => road.determinant()) }

test "a road isn't closed if it has a gap, or runs over the border" {
  expect closed_roads(sketched(each("", "╭╮\n╰.", "────────────", "╭╮\n╰╮"))).is_empty()
}

test "a ring and a trefoil are found, and measured" {
  expect determinants(sketched(ring_sketch)) == [1]
  expect determinants(trefoil) == [3]
  expect closed_roads(trefoil)[0].steps.size == 16
}

test "a figure of eight has one crossing, which is a twist" {
  road = closed_roads(sketched(twisted_ring_sketch))[0]
  expect (road.crossing_count(), road.twist_count(), road.determinant()) == (1, 1, 1)
  expect not road.crosses_another()
}

test "crossings with another road don't count" {
  roads = closed_roads(sketched(linked_rings_sketch))
  expect roads.map(road => (road.crossing_count(), road.crosses_another()))
    == [(0, true), (0, true)]
}

// Takes up each strand that has a loose end, until only the closed roads' sides are left.
fn sides_of_loops(board: Board) -> Set<(Cell, Side)> {
  var left = Set.of(cells.flat_map(cell => Side.all.map(side => (cell, side))))
  loop {
    var kept = Set<(Cell, Side)>()
    for (cell, side) in left {
      exit = board.at(cell).exit(side) else continue
      is_joined = [side, exit].all(
        end => cell.neighbor(end) is some(next) and left.has((next, opposite(end)))
      )
      if is_joined { kept.add((cell, side)) }
    }

    if kept.size == left.size { return kept }
    left = kept
  }
}

test "among open roads and closed ones, every closed one is found, and only once" (seed: u32) {
  set_time_limit(120s)
  var rng = random.new(seed), board = largest
  junctions = Tile.all.filter(tile => tile.second is not none)
  for cell in cells.filter(place => largest.at(place).second is not none) {
    board.put(cell, junctions[rng.below(junctions.size)])
  }

  for _ in 0..rng.below(4) {
    board.put(cells[rng.below(cells.size)], Tile.all[rng.below(Tile.all.size)])
  }

  steps = closed_roads(board).flat_map(road => road.steps)
  driven = steps.flat_map(step => [(step.cell, step.entry), (step.cell, step.exit)])
  expected = sides_of_loops(board)
  expect Set.of(driven) == expected and driven.size == expected.size
}

// The answer was worked out separately, with exact fractions.
test "a road that fills the country has an exact determinant" {
  expect determinants(largest) == [1_606_806_171]
}

// Kauffman's bracket, which needs no matrix and takes out no twists. Each crossing is opened into
// two bends, in both ways, and the choices that leave the road in one piece are counted with signs.
fn slow_determinant(board: Board, road: Road) -> Int {
  crossings = cells.filter(cell => {
    board.at(cell).is_crossing() and road.steps.count(step => step.cell == cell) == 2
  })

  road_count = closed_roads(board).size
  var total = 0
  for choice in 0..(1 << crossings.size) {
    var opened = copy board, left_turns = 0
    for i, cell in crossings {
      is_rising = ((choice >> i) & 1) == 1
      opened.put(cell, if is_rising { :rising_bends } else { :falling_bends })
      if is_rising == (board.at(cell).level(:west) == :over) { left_turns += 1 }
    }

    if closed_roads(opened).size == road_count {
      total += if left_turns % 4 < 2 { 1 } else { -1 }
    }
  }

  total.abs()
}

test "the determinant agrees with Kauffman's bracket" (junctions: [Junction; 9]) {
  set_time_limit(120s)
  board = tangle(junctions)
  expect closed_roads(board).sum(road => road.steps.size) == 32
  for road in closed_roads(board) { expect road.determinant() == slow_determinant(board, road) }
}
