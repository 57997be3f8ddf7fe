// Why Bareiss's elimination works. Once some rows are done, each entry of another row is a minor:
// that of the rows and columns that are done, bordered by the entry's own row and column.
part of matrix

spec fn bordered(done: [Crossing], row: Crossing, column: Int) -> Int {
  stacked(done, row, range_list(0, done.size) + [column])
}

// No pivot so far was zero.
spec fn has_pivots(done: [Crossing]) -> Bool {
  leading_minor(done) != 0 and (done.size == 0 or has_pivots(done[..done.size - 1]))
}

// What the elimination keeps true of the rows and columns from `step` on.
spec fn is_reduced(matrix: Matrix, rows: [Crossing], step: Int) -> Bool {
  require 0 <= step <= rows.size

  has_room(matrix, rows.size) and every row in step..rows.size {
    every column in step..rows.size {
      matrix[row][column] == bordered(rows[..step], rows[row], column)
    }
  }
}

// An expansion along a row as the elimination has left it.
spec fn reduced_expansion(
  above: [Crossing],
  done: [Crossing],
  row: Crossing,
  columns: [Int],
  terms: Int,
) -> Int {
  require columns.size == above.size + 1 and 0 <= terms <= columns.size

  if terms == 0 { return 0 }
  bordered(done, row, columns[terms - 1]) * minor(above, columns.without(terms - 1))
    - reduced_expansion(above, done, row, columns, terms - 1)
}

spec fn cross_product(done: [Crossing], top: Crossing, row: Crossing, column: Int) -> Int {
  bordered(done, row, column) * bordered(done, top, done.size)
    - bordered(done, top, column) * bordered(done, row, done.size)
}

// Sylvester's identity, which makes each division exact.
proof fn sylvester(done: [Crossing], top: Crossing, row: Crossing, column: Int) {
  require has_pivots(done)
  decreases (done.size, 1, 0)
  claim cross_product(done, top, row, column)
    == leading_minor(done) * bordered(done + [top], row, column)

  (above, step) = (done + [top], done.size)
  columns = range_list(0, step + 1) + [column]
  reducing_only_scales(above, done, row, columns)
  prove every at in 0..step { bordered(done, row, at) == 0 } by {
    done_columns_are_clear(done, row, at)
  }

  prove every terms in 0..=step { reduced_expansion(above, done, row, columns, terms) == 0 }
  prove columns.without(step + 1) == range_list(0, step) + [step]
  prove minor(above, columns.without(step)) == bordered(done, top, column)
  prove reduced_expansion(above, done, row, columns, step + 1)
    == bordered(done, row, step) * bordered(done, top, column)
}

proof fn done_columns_are_clear(done: [Crossing], row: Crossing, column: Int) {
  require has_pivots(done) and 0 <= column < done.size
  decreases (done.size, 0, 0)
  claim bordered(done, row, column) == 0

  (earlier, top) = (done[..done.size - 1], done[done.size - 1])
  sylvester(earlier, top, row, column)
  if column < earlier.size {
    done_columns_are_clear(earlier, row, column)
    done_columns_are_clear(earlier, top, column)
  }
}

// Beneath the rows that are done, a reduced row counts as a multiple of the row that it came from.
proof fn reducing_only_scales(above: [Crossing], done: [Crossing], row: Crossing, columns: [Int]) {
  require has_pivots(done) and done.is_prefix_of(above) and columns.size == above.size + 1
  decreases (done.size, 0, columns.size + 1)
  claim reduced_expansion(above, done, row, columns, columns.size)
    == leading_minor(done) * stacked(above, row, columns)

  if done.size == 0 {
    prove every column in columns { bordered(done, row, column) == entry(row, column) }

    prove every terms in 0..=columns.size {
      reduced_expansion(above, done, row, columns, terms) == expansion(above, row, columns, terms)
    }
  } else {
    (earlier, top) = (done[..done.size - 1], done[done.size - 1])
    reduced_rows_combine(above, earlier, top, row, columns, columns.size)
    reducing_only_scales(above, earlier, row, columns)
    reducing_only_scales(above, earlier, top, columns)
    a_repeat_gives_zero(above, earlier.size, columns)
    cancels(
      leading_minor(earlier),
      reduced_expansion(above, done, row, columns, columns.size),
      leading_minor(done) * stacked(above, row, columns),
    )
  }
}

proof fn cancels(factor: Int, a: Int, b: Int) {
  require factor != 0 and factor * a == factor * b
  claim a == b
}

proof fn reduced_rows_combine(
  above: [Crossing],
  done: [Crossing],
  top: Crossing,
  row: Crossing,
  columns: [Int],
  terms: Int,
) {
  require has_pivots(done) and columns.size == above.size + 1 and 0 <= terms <= columns.size
  decreases (done.size + 1, 0, terms)
  claim leading_minor(done) * reduced_expansion(above, done + [top], row, columns, terms)
    == bordered(done, top, done.size) * reduced_expansion(above, done, row, columns, terms)
      - bordered(done, row, done.size) * reduced_expansion(above, done, top, columns, terms)

  if terms > 0 {
    reduced_rows_combine(above, done, top, row, columns, terms - 1)
    sylvester(done, top, row, columns[terms - 1])
  }
}

proof fn an_empty_column_ends_it(rows: [Crossing], step: Int, columns: [Int]) {
  require 0 <= step < rows.size and rows.size == columns.size and has_pivots(rows[..step])
  require every row in step..rows.size { bordered(rows[..step], rows[row], step) == 0 }
  require every at in 0..=step { columns[at] == at }
  decreases rows.size
  claim minor(rows, columns) == 0

  (done, above, row) = (rows[..step], rows[..rows.size - 1], rows[rows.size - 1])
  prove every at in 0..step { bordered(done, row, at) == 0 } by {
    done_columns_are_clear(done, row, at)
  }

  prove every at in step + 1..columns.size { minor(above, columns.without(at)) == 0 } by {
    an_empty_column_ends_it(above, step, columns.without(at))
  }

  prove every terms in 0..=columns.size { reduced_expansion(above, done, row, columns, terms) == 0 }
  reducing_only_scales(above, done, row, columns)
}

proof fn a_bordered_minor_is_small(done: [Crossing], row: Crossing, column: Int) {
  require done.size < most_rows
  claim is_small(bordered(done, row, column))

  each_row_doubles(done + [row], range_list(0, done.size) + [column])
}

// All that the code needs to know about one step.
proof fn a_step_is_sound(matrix: Matrix, rows: [Crossing], step: Int) {
  require 0 <= step < rows.size <= most_rows
    and has_pivots(rows[..step])
    and is_reduced(matrix, rows, step)

  spec last_pivot = leading_minor(rows[..step])
  claim matrix[step][step] == leading_minor(rows[..step + 1])
  claim every row in step..rows.size {
    every column in step..rows.size { is_small(matrix[row][column]) }
  }

  claim every row in step + 1..rows.size {
    every column in step + 1..rows.size {
      scaled_entry(matrix, step, row, column) % last_pivot == 0
        and scaled_entry(matrix, step, row, column) / last_pivot
          == bordered(rows[..step + 1], rows[row], column)
    }
  }

  done = rows[..step]
  prove every row in step..rows.size {
    every column in step..rows.size { is_small(matrix[row][column]) }
  } by {
    a_bordered_minor_is_small(done, rows[row], column)
  }

  prove every row in step + 1..rows.size {
    every column in step + 1..rows.size {
      scaled_entry(matrix, step, row, column) % last_pivot == 0
        and scaled_entry(matrix, step, row, column) / last_pivot
          == bordered(rows[..step + 1], rows[row], column)
    }
  } by {
    sylvester(done, rows[step], rows[row], column)
  }
}

proof fn a_product_fits(a: Int, b: Int) {
  require is_small(a) and is_small(b)
  claim (a * b).abs() <= 1 << (2 * most_rows)
}
