import codec
import math
import random
import sha256
import ./board { cells, sketched }
import ./doodles { between, dragged, oval, polar, sole_road }
import ./geometry { middle_in_cells }
import ./tile { Tile }

test "an oval closes if it's let go within a tap's slip of where it was pressed" (seed: u32) {
  var rng = random.new(seed)
  for pixels in [26.0, 65.0] {
    lap = oval(edit rng)
    slip = polar(between(edit rng, 0.0, 9.9) / pixels, rng.float() * math.tau)
    expect sole_road(dragged(Board(), lap, pixels)) == (0, 1)
    expect sole_road(dragged(Board(), lap + [lap[0] + slip], pixels)) == (0, 1)
  }
}

fn points(pairs: [(F64, F64)]) -> List<Point> { pairs.map(((x, y)) => Point { x, y }) }

test "a loop closes on itself beside a loose end, and if it comes back by the side that it left" {
  ring = points([(1.2, 0.5), (2.5, 0.5), (2.5, 1.5), (1.5, 1.5), (1.2, 0.5)])
  expect dragged(sketched("─"), ring) == sketched("─╭╮\n.╰╯")
  on_a_stem = points([(0.8, 0.5), (2.5, 0.5), (2.5, 1.5), (1.5, 1.5), (1.5, 0.5), (0.8, 0.5)])
  expect dragged(Board(), on_a_stem) == sketched(".╭╮\n.╰╯")
}

test "an oval that's carried less than a field past its start closes without a curl" {
  var rng = random.new(1)
  for _ in 0..300 {
    lap = oval(edit rng)
    expect sole_road(dragged(Board(), lap + lap[1..=rng.below(5)])) == (0, 1)
  }
}

test "a drag that stops short of where it was pressed, in another field, stays open" {
  trail = points([(4.05, 3.5), (4.5, 1.5), (1.5, 1.5), (1.5, 3.5), (3.85, 3.5)])
  expect sole_road(dragged(Board(), trail)) is none
}

// The digest is of the maps that were laid before any drag was shifted or closed for the player.
test "drags from middle to middle of fields, along rows and columns, lay what they always have" {
  var rng = random.new(1), maps = ""
  for _ in 0..600 {
    var land = Board()
    for _ in 0..rng.below(60) {
      land.put(cells[rng.below(cells.size)], Tile.all[rng.below(13)])
    }

    start = cells[rng.below(cells.size)]
    var corners: List<Cell> = [start], at = start
    for _ in 0..=rng.below(10) {
      at = if rng.chance(0.5) { Cell(rng.below(12), at.row) } else { Cell(at.column, rng.below(7)) }
      corners.push(at)
    }

    if rng.chance(0.5) { corners.extend([Cell(start.column, at.row), start]) }
    maps.add(dragged(land, corners.map(middle_in_cells)).sketch())
  }

  expect codec.hex(sha256.sha256(maps))[..16] == "a50c34ccbe421132"
}
