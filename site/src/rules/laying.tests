import ./board { cells, sketched }
import ./road { closed_roads }
import ./tangles { ring_sketch }

// Drags from a cell, by a letter for each step.
fn drawn(land: Board, start: Cell, letters: Str) -> Board {
  var stroke = Stroke(start)
  for letter in letters.bytes {
    _ = stroke.step(Side.all.first_where(side => side.name[0] == letter) else panic("not a side"))
  }

  laid(stroke, land, land)
}

test "a stroke lays straights and bends" {
  expect drawn(Board(), Cell(0, 0), "ees") == sketched("──╮\n..│")
}

test "coming back to the start closes a loop, and going past it does no harm" {
  expect drawn(Board(), Cell(0, 0), each("eswn", "eswne", "eswnes")) == sketched(ring_sketch)
}

test "backing up takes the road up again" {
  expect drawn(Board(), Cell(0, 0), "eesnw") == sketched("──")
  expect drawn(Board(), Cell(0, 0), "ew") == Board()
}

test "a stroke goes on from a loose end, whether it starts on it or beside it" {
  expect drawn(sketched("──"), Cell(1, 0), "s") == sketched("─╮\n.│")
  expect drawn(sketched("──"), Cell(2, 0), "s") == sketched("──╮\n..│")
}

test "a stroke crosses over a road, and shares a tile with a bend" {
  expect drawn(sketched(".│"), Cell(0, 0), "ee") == sketched("─═─")
  expect drawn(sketched(".╰"), Cell(0, 0), "es") == sketched("─▚\n.│")
}

test "a stroke that stops on a good road doesn't cut it" {
  expect drawn(sketched("───"), Cell(1, 1), "n") == sketched("─║─\n.│")
}

test "a trefoil that's drawn in one stroke is woven" {
  land = drawn(Board(), Cell(1, 0), "sssee" + "nnwww" + "seennw")
  expect closed_roads(land).map(road => road.determinant()) == [3]
}

test "closing a road leaves the older crossings as they were chosen" {
  land = drawn(sketched(".╭╮.\n╭══╮\n╰═╯.\n.╰─╯"), Cell(3, 1), "ss")
  expect land == sketched(".╭╮.\n╭══╮\n╰═╯│\n.╰─╯")
}

test "a stroke catches up with a quick pointer, and slides along the border" {
  var stroke = Stroke(Cell(0, 0))
  stroke.chase(1.05, 0.5)
  expect not stroke.has_moved()
  stroke.chase(3.5, -40.0)
  expect laid(stroke, Board(), Board()) == sketched("────")
}

test "a stroke changes only the cells that it goes through" (
  placed: List<(Cell, Tile)>,
  start: Cell,
  sides: List<Side>,
) {
  var before = Board(), stroke = Stroke(start)
  for (cell, tile) in placed { before.put(cell, tile) }
  for side in sides { _ = stroke.step(side) }
  after = laid(stroke, before, before)
  visited = stroke.visits.map(visit => visit.cell)
  expect cells.all(cell => visited.has(cell) or after.at(cell) == before.at(cell))
}
