// Goeritz's way to the determinant, which is quick enough for the largest maps. It goes by the
// regions between the stretches of road, so it shares neither the list of crossings nor the
// arithmetic with the real code.
import ./board { Board, Cell, cells, columns, rows }
import ./road { closed_roads }
import ./tangles { large_tangle, largest, trefoil }
import ./tile { Side }

test "Goeritz's matrix gives the known numbers" {
  expect goeritz_determinant(trefoil) == 3 and goeritz_determinant(largest) == 1_606_806_171
}

test "the determinant agrees with Goeritz's on roads that fill the country" (seed: u32) {
  set_time_limit(120s)
  board = large_tangle(seed)
  expect closed_roads(board).map(road => road.determinant()) == [goeritz_determinant(board)]
}

// The board has to hold one closed road, and nothing else. Its regions are shaded like a
// checkerboard, and each crossing joins two shaded ones, with a sign for the way that it twists.
fn goeritz_determinant(board: Board) -> Int {
  region = regions(board)
  var joins = List<(Int, Int, Int)>(), numbers = Map<Int, Int>()
  for cell in cells.filter(place => board.at(place).is_crossing()) {
    roads_to_west = cells.count(other => {
      other.row == cell.row and other.column < cell.column and board.at(other).is_open(:north)
    })

    (north_west, north_east) = corners(cell, :north)
    (south_west, south_east) = corners(cell, :south)
    is_falling = roads_to_west % 2 == 1
    (from, to) = if is_falling { (north_west, south_east) } else { (south_west, north_east) }
    for corner in [from, to] {
      if not numbers.has(region[corner]) { numbers[region[corner]] = numbers.size }
    }

    sign = if is_falling == (board.at(cell).level(:west) == :over) { 1 } else { -1 }
    joins.push((numbers[region[from]], numbers[region[to]], sign))
  }

  var matrix = List.filled(numbers.size, List.filled(numbers.size, i128(0)))
  for (from, to, sign) in joins {
    for (here, there) in [(from, to), (to, from)] {
      matrix[here][here] += sign
      matrix[here][there] -= sign
    }
  }

  modular_minor(matrix, max(numbers.size - 1, 0))
}

// The ends of one side of a cell, among all the corners of the grid in reading order.
fn corners(cell: Cell, side: Side) -> (Int, Int) {
  top = cell.row * (columns + 1) + cell.column
  bottom = top + columns + 1
  match side {
    :north => (top, top + 1)
    :east => (top + 1, bottom + 1)
    :south => (bottom, bottom + 1)
    :west => (top, bottom)
  }
}

// Corners that no road separates get the same number.
fn regions(board: Board) -> List<Int> {
  var region = List.filled_by((columns + 1) * (rows + 1), corner => corner)
  for cell in cells {
    (tile, top, bottom) = (board.at(cell), corners(cell, :north), corners(cell, :south))
    var paths = Side.all.filter(side => not tile.is_open(side)).map(side => corners(cell, side))
    if tile == :rising_bends { paths.push((bottom.0, top.1)) }
    if tile == :falling_bends { paths.push((top.0, bottom.1)) }
    for (first, second) in paths {
      (kept, merged) = (region[first], region[second])
      region = region.map(number => if number == merged { kept } else { number })
    }
  }

  region
}

// This is more than twice any road's determinant, so a remainder gives the number itself.
const modulus: i128 = 1 << 61

// Clears each column by Euclid's algorithm, which only swaps rows and subtracts them.
fn modular_minor(take matrix: List<List<i128>>, size: Int) -> Int {
  var product: i128 = 1
  for step in 0..size {
    for row in step + 1..size {
      while matrix[row][step] != 0 {
        times = matrix[step][step] / matrix[row][step]
        for column in step..size {
          matrix[step][column] = (matrix[step][column] - times * matrix[row][column]) % modulus
        }

        matrix.swap(step, row)
      }
    }

    product = (product * matrix[step][step]).abs() % modulus
  }

  Int(min(product, modulus - product))
}
