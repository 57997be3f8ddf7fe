// The determinant of a knot, worked out exactly in whole numbers.
import ./twists { Pass, is_new_to, untwist, with_twist }

type Matrix = List<List<i128>>

pub fn determinant(drive: [Pass]) -> Int { diagram_determinant(untwist(drive)) }

// Adding a simple twist never changes the determinant, wherever it goes and whichever way it turns.
pub proof fn twist_changes_nothing(drive: [Pass], twisted: [Pass], at: Int, pass: Pass) {
  require 0 <= at <= drive.size and is_new_to(drive, pass)
  require twisted == with_twist(drive, at, pass) or twisted == [pass] + drive + [pass.partner()]
  claim determinant(twisted) == determinant(drive)

  twists.twist_comes_out(drive, at, pass)
  twists.twist_at_start_comes_out(drive, pass)
}

// Strikes one row and one column from the crossings' matrix, and takes the determinant of the rest.
fn diagram_determinant(drive: [Pass]) -> Int {
  if drive.is_empty() { return 1 }
  matrix = crossing_matrix(drive)
  Int(absolute_minor(matrix, matrix.size - 1))
}

// The underpasses cut the road into arcs, and each arc has a column. Each crossing has a row, with
// 2 for the arc on top, and -1 for each of the two arcs that end beneath it.
fn crossing_matrix(drive: [Pass]) -> Matrix {
  underpasses = drive.filter(pass => not pass.is_over).map(pass => pass.crossing)
  size = underpasses.size
  var matrix = List.filled(size, List.filled(size, i128(0))), arc = 0
  for pass in drive {
    row = underpasses.find(pass.crossing) else panic("a crossing has no underpass")
    if pass.is_over {
      matrix[row][arc] += 2
    } else {
      matrix[row][arc] -= 1
      arc = (arc + 1) % size
      matrix[row][arc] -= 1
    }
  }

  matrix
}

// The determinant of the first `size` rows and columns, without its sign. This is Bareiss's
// elimination, in which every division is exact. Each entry along the way is a minor of the matrix,
// and those are at most 2^size, so an i128 holds the products for up to 63 crossings.
fn absolute_minor(take matrix: Matrix, size: Int) -> i128 {
  var last_pivot: i128 = 1
  for step in 0..size {
    offset = matrix[step..size].find_where(row => row[step] != 0) else return 0
    matrix.swap(step, step + offset)
    pivot = matrix[step][step]
    for row in step + 1..size {
      factor = matrix[row][step]
      for column in step + 1..size {
        scaled = matrix[row][column] * pivot - matrix[step][column] * factor
        matrix[row][column] = scaled / last_pivot
      }
    }

    last_pivot = pivot
  }

  last_pivot.abs()
}
