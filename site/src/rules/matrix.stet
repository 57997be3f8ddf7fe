// The matrix of a road's crossings, and its determinant in whole numbers.
part proofs/rows, proofs/bound, proofs/bareiss, proofs/striking

// The underpasses cut a road into arcs. At each crossing, one arc goes over the ends of two others.
pub spec data Crossing { over: Int, before: Int, after: Int }

// Each crossing has a row, and each arc a column.
pub spec fn entry(row: Crossing, arc: Int) -> Int {
  2 * Int(arc == row.over) - Int(arc == row.before) - Int(arc == row.after)
}

// The determinant of some rows and columns, as a textbook defines it, by Laplace's expansion.
pub spec fn minor(rows: [Crossing], columns: [Int]) -> Int {
  require rows.size == columns.size
  decreases (columns.size, columns.size + 1)

  if rows.size == 0 { return 1 }
  expansion(rows[..rows.size - 1], rows[rows.size - 1], columns, columns.size)
}

// Each entry in the last row is multiplied by the minor that leaves out its row and its column, and
// those terms are added and subtracted by turns.
spec fn expansion(above: [Crossing], row: Crossing, columns: [Int], terms: Int) -> Int {
  require columns.size == above.size + 1 and 0 <= terms <= columns.size
  decreases (columns.size, terms)

  if terms == 0 { return 0 }
  entry(row, columns[terms - 1]) * minor(above, columns.without(terms - 1))
    - expansion(above, row, columns, terms - 1)
}

// The determinant of these rows, in as many of the first columns.
pub spec fn leading_minor(rows: [Crossing]) -> Int { minor(rows, range_list(0, rows.size)) }

// Each row at most doubles a minor, which is why the numbers stay small enough to calculate with.
pub proof fn minors_are_small(rows: [Crossing], columns: [Int]) {
  require rows.size == columns.size
  claim minor(rows, columns).abs() <= 1 << rows.size

  each_row_doubles(rows, columns)
}

pub type Matrix = List<List<i128>>

// With this many rows, an i128 still holds the product of two minors.
pub const most_rows = 62

spec fn is_small(number: Int) -> Bool { number.abs() <= 1 << most_rows }

pub spec fn has_room(matrix: Matrix, size: Int) -> Bool {
  size <= matrix.size and every row in 0..size { size <= matrix[row].size }
}

pub spec fn holds(matrix: Matrix, rows: [Crossing]) -> Bool {
  has_room(matrix, rows.size) and every row in 0..rows.size {
    every column in 0..rows.size { matrix[row][column] == entry(rows[row], column) }
  }
}

// The determinant of the first `size` rows and columns, without its sign, by Bareiss's elimination.
pub fn absolute_minor(take matrix: Matrix, size: Int, crossings: ProofOnly<List<Crossing>>) -> Int {
  proved require size == crossings.size and size <= most_rows and holds(matrix, crossings)
  claim result == leading_minor(crossings).abs()
  claim never panics

  spec var rows: List<Crossing> = crossings
  var last_pivot: i128 = 1
  for step in 0..size {
    invariant rows.size == size and is_reduced(matrix, rows, step) and has_pivots(rows[..step])
    invariant last_pivot == leading_minor(rows[..step]) and is_small(last_pivot)
    invariant leading_minor(rows).abs() == leading_minor(crossings).abs()

    offset = matrix[step..size].find_where(row => row[step] != 0) else {
      proof an_empty_column_ends_it(rows, step, range_list(0, size))
      return 0
    }

    matrix.swap(step, step + offset)
    proof if offset > 0 {
      a_swap_negates(rows, step, step + offset, range_list(0, size))
    }

    prove swapped(rows, step, step + offset)[..step] == rows[..step]
    spec rows = swapped(rows, step, step + offset)

    proof a_step_is_sound(matrix, rows, step)
    pivot = matrix[step][step]
    eliminate(edit matrix, size, step, last_pivot)
    last_pivot = pivot
  }

  Int(last_pivot.abs())
}

spec fn scaled_entry(matrix: Matrix, step: Int, row: Int, column: Int) -> Int {
  require 0 <= step <= row and step <= column and has_room(matrix, max(row, column) + 1)

  matrix[row][column] * matrix[step][step] - matrix[step][column] * matrix[row][step]
}

fn eliminate(edit matrix: Matrix, size: Int, step: Int, last_pivot: i128) {
  proved require 0 <= step < size and has_room(matrix, size) and last_pivot != 0

  // No product overflows, and every division is exact.
  proved require every row in step..size {
    every column in step..size { is_small(matrix[row][column]) }
  }

  proved require every row in step + 1..size {
    every column in step + 1..size { scaled_entry(matrix, step, row, column) % last_pivot == 0 }
  }

  claim has_room(matrix, size) and every row in step + 1..size {
    every column in step + 1..size {
      matrix[row][column] == scaled_entry(old matrix, step, row, column) / last_pivot
    }
  }

  claim never panics

  spec before = matrix
  pivot = matrix[step][step]
  for row in step + 1..size {
    invariant has_room(matrix, size) and matrix[step] == before[step]
    invariant every i in row..size { matrix[i] == before[i] }

    factor = matrix[row][step]
    for column in step + 1..size {
      invariant every j in column..size { matrix[row][j] == before[row][j] }
      invariant every j in step + 1..column {
        matrix[row][j] == scaled_entry(before, step, row, j) / last_pivot
      }

      proof a_product_fits(matrix[row][column], pivot)
      proof a_product_fits(matrix[step][column], factor)
      scaled = matrix[row][column] * pivot - matrix[step][column] * factor
      matrix[row][column] = scaled / last_pivot
    }
  }
}
