// The matrix of a road's crossings, and its determinant in whole numbers.
part proofs/rows, proofs/bound

// The underpasses cut a road into arcs. At each crossing, one arc goes over the ends of two others.
pub spec data Crossing { over: Int, before: Int, after: Int }

// Each crossing has a row, and each arc a column.
spec fn entry(row: Crossing, arc: Int) -> Int {
  2 * Int(arc == row.over) - Int(arc == row.before) - Int(arc == row.after)
}

// The determinant of some rows and columns, as a textbook defines it, by Laplace's expansion.
pub spec fn minor(rows: [Crossing], columns: [Int]) -> Int {
  require rows.size == columns.size
  decreases (columns.size, columns.size + 1)

  if rows.size == 0 { return 1 }
  expansion(rows[..rows.size - 1], rows[rows.size - 1], columns, columns.size)
}

// Each entry in the last row is multiplied by the minor that leaves out its row and its column, and
// those terms are added and subtracted by turns.
spec fn expansion(above: [Crossing], row: Crossing, columns: [Int], terms: Int) -> Int {
  require columns.size == above.size + 1 and 0 <= terms <= columns.size
  decreases (columns.size, terms)

  if terms == 0 { return 0 }
  entry(row, columns[terms - 1]) * minor(above, columns.without(terms - 1))
    - expansion(above, row, columns, terms - 1)
}

// The determinant of these rows, in as many of the first columns.
pub spec fn leading_minor(rows: [Crossing]) -> Int { minor(rows, range_list(0, rows.size)) }

// Each row at most doubles a minor, which is why the numbers stay small enough to calculate with.
pub proof fn minors_are_small(rows: [Crossing], columns: [Int]) {
  require rows.size == columns.size
  claim minor(rows, columns).abs() <= 1 << rows.size

  each_row_doubles(rows, columns)
}
