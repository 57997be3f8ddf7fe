// Drags that pass across a road on a slant. Points are measured in cells.
import math
import random
import ./board { Board, Cell, cells, sketched }
import ./doodles { Doodle, between, dragged, line_through, oval, polar, sole_road }
import ./geometry { Point, middle_in_cells }
import ./tile { Side, Tile }

test "a large, smooth figure of eight or trefoil comes out as drawn, however it's turned" {
  set_time_limit(120s)
  doodle = Doodle.all[each(0..Doodle.all.size)]
  var rng = random.new(1), as_drawn = 0
  for i in 0..200 {
    laps = if i % 2 == 0 { 1.0 } else { between(edit rng, 1.0, 1.1) }
    land = dragged(Board(), doodle.trail(edit rng, laps, between(edit rng, 0.0, 0.04)))
    if sole_road(land) == (doodle.crossings, doodle.determinant) { as_drawn += 1 }
  }

  expect as_drawn >= 196
}

// Every road is still there, and every crossing has the same strand on top.
fn is_whole(after: Board, before: Board) -> Bool {
  cells.all(cell => {
    (was, now) = (before.at(cell), after.at(cell))
    was.strands().all(strand => now.exit(strand.from) == strand.to)
      and (now == was or not was.is_crossing())
  })
}

fn loose_ends(land: Board) -> Int { cells.sum(cell => land.loose_ends(cell).size) }

fn is_on_map(point: Point) -> Bool { 0.0 < point.x < 12.0 and 0.0 < point.y < 7.0 }

// The part of a trail from where it's first on the map until it leaves.
fn clipped(trail: [Point]) -> List<Point> {
  rest = trail[(trail.find_where(is_on_map) else panic("it misses the map"))..]
  rest[..(rest.find_where(point => not is_on_map(point)) else rest.size)].list()
}

const long_road = sketched(".\n.\n.\n────────────")
const tall_road = sketched(".....│\n".repeat(7))

test "a drag across a straight road, on any slant, goes over it nearby and leaves both whole" (
  seed: u32,
) {
  var rng = random.new(seed)
  is_tall = rng.chance(0.5)
  (before, along) = if is_tall { (tall_road, math.pi / 2.0) } else { (long_road, 0.0) }
  (spot, least) = if is_tall {
    (Point { x: 5.5, y: between(edit rng, 3.0, 4.0) }, 0.3)
  } else {
    (Point { x: between(edit rng, 5.0, 7.0), y: 3.5 }, 0.16)
  }

  slant = between(edit rng, least, math.pi - least)
  bend = if slant.sin() > 0.7 { between(edit rng, -0.2, 0.2) } else { 0.0 }
  line = clipped(line_through(spot, along + slant, bend, 3.0 / slant.sin()))
  after = dragged(before, if rng.chance(0.5) { line } else { line.reversed() })
  expect is_whole(after, before) and loose_ends(after) == 4
  [crossing] = cells.filter(cell => after.at(cell).is_crossing()) else panic("not one crossing")
  expect (middle_in_cells(crossing) - spot).length() < 1.5
  expect after.at(crossing).level(if is_tall { :west } else { :north }) == :over
}

test "a drag that only just gets past a road crosses it too" {
  for (from, to) in [
    ((11.1, 2.4), (0.4, 4.06)), ((5.8, 0.8), (11.2, 4.1)), ((2.2, 3.1), (6.4, 5.0)),
  ] {
    after = dragged(long_road, [Point { x: from.0, y: from.1 }, Point { x: to.0, y: to.1 }])
    expect is_whole(after, long_road) and loose_ends(after) == 4
    expect cells.count(cell => after.at(cell).is_crossing()) == 1
  }
}

test "an oval that's drawn over a straight road, or touches it, leaves both whole" {
  var rng = random.new(1)
  for _ in 0..200 {
    after = dragged(long_road, oval(edit rng))
    expect is_whole(after, long_road) and loose_ends(after) == 2
  }
}

test "however crowded the map is, a slanting line between free fields cuts no road" (
  placed: List<(Cell, Tile)>,
  seed: u32,
) {
  var rng = random.new(seed), before = Board()
  for (cell, tile) in placed { before.put(cell, tile) }
  spot = Point { x: between(edit rng, 3.0, 9.0), y: between(edit rng, 2.0, 5.0) }
  angle = between(edit rng, 0.45, 1.1) + F64(rng.below(4)) * math.pi / 2.0
  line = clipped(line_through(spot, angle, 0.0, 14.0))
  ends = [line[0], line[line.size - 1]]

  // With these bends, there could be stairs that the line follows, and it would reroute those.
  stair = if angle.tan() > 0.0 { Side.north } else { :south }
  for cell in cells {
    is_at_end = ends.any(end => (middle_in_cells(cell) - end).length() < 2.0)
    if is_at_end or before.at(cell).exit(:east) == stair { before.put(cell, :meadow) }
  }

  expect is_whole(dragged(before, line), before)
}

const ring = sketched(".\n..╭─────╮\n..│.....│\n..│.....│\n..│.....│\n..╰─────╯")

// Goes in straight lines between the middles of cells.
fn through(corners: [(Int, Int)]) -> List<Point> {
  corners.map(((column, row)) => middle_in_cells(Cell(column, row)))
}

test "an unsteady drag along a road and off it reroutes it, just as a steady one does" (seed: u32) {
  var rng = random.new(seed)
  corners = through(
    each(
      [(3, 1), (6, 1), (6, 3)].list(),
      [(3, 0), (3, 1), (6, 1), (6, 3)].list(),
      [(4, 3), (4, 1), (6, 1), (6, 3)].list(),
      [(0, 1), (5, 1), (5, 0)].list(),
      [(0, 1), (10, 1)].list(),
      [(6, 0), (6, 1), (8, 1), (8, 3), (10, 3)].list(),
    )
  )

  // Any farther off, and it could turn in another cell.
  shift = polar(between(edit rng, 0.1, 0.22), rng.float() * math.tau)
  unsteady = corners.map(point => point + shift + polar(0.15, rng.float() * math.tau))
  rerouted = dragged(ring, corners)
  expect dragged(ring, unsteady) == rerouted and not is_whole(rerouted, ring)
}

test "a drag reroutes a road that it follows, even if it comes or goes on a slant" {
  leaving = dragged(ring, through([(3, 1), (5, 1), (7, 3)]))
  expect leaving.at(Cell(4, 1)) == :across and leaving.at(Cell(5, 1)) == :south_west
  passing = dragged(ring, through([(2, 0), (3, 1), (6, 1), (7, 2)]))
  expect passing.at(Cell(3, 1)) == :across and passing.at(Cell(6, 1)) == :south_west
}

test "a drag that follows a slanting road and turns off it reroutes it" {
  stairs = dragged(Board(), through([(2, 0), (8, 6)]))
  after = dragged(stairs, through(each([(3, 1), (5, 3), (8, 3)], [(0, 1), (3, 1), (7, 5)])))
  expect not is_whole(after, stairs) and loose_ends(after) == 4
}

test "where a road is all bends, there's no room to cross it, and the new one breaks off" {
  stairs = dragged(Board(), through([(2, 0), (8, 6)]))
  after = dragged(stairs, through([(8, 0), (2, 6)]))
  expect is_whole(after, stairs) and loose_ends(after) == 6
}

fn scribble(edit rng: random.Rng, corners: Int) -> List<Point> {
  List.filled_by(corners, _ => Point { x: rng.float() * 11.9, y: rng.float() * 6.9 })
}

test "a scribble on any map changes only the fields near it" (
  placed: List<(Cell, Tile)>,
  seed: u32,
) {
  var rng = random.new(seed), before = Board()
  for (cell, tile) in placed { before.put(cell, tile) }
  corners = scribble(edit rng, 2 + rng.below(5))
  trail = if rng.chance(0.5) { corners + [corners[0]] } else { corners }
  after = dragged(before, trail)
  for cell in cells.filter(cell => after.at(cell) != before.at(cell)) {
    spot = middle_in_cells(cell)
    expect List
      .filled_by(trail.size - 1, i => distance(spot, trail[i], trail[i + 1]))
      .any(gap => gap < 1.7)
  }
}

fn distance(point: Point, from: Point, to: Point) -> F64 {
  fraction = (point - from).dot(to - from) / (to - from).length_squared()
  (from.mix(to, fraction.clamp(0.0, 1.0)) - point).length()
}

// Without a bound on the search for room, this takes minutes.
test "a scribble through thousands of fields is laid in good time" {
  var rng = random.new(1)
  expect not dragged(Board(), scribble(edit rng, 500)).is_empty()
}
