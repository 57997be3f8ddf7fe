// What combining, swapping and repeating rows does to a determinant.
part of matrix

// The minor that has one more row beneath the others.
spec fn stacked(above: [Crossing], row: Crossing, columns: [Int]) -> Int {
  require columns.size == above.size + 1

  expansion(above, row, columns, columns.size)
}

proof fn rows_add(
  above: [Crossing],
  sum: Crossing,
  a: Crossing,
  b: Crossing,
  columns: [Int],
  terms: Int,
) {
  require columns.size == above.size + 1 and 0 <= terms <= columns.size
  require every arc in columns { entry(sum, arc) == entry(a, arc) + entry(b, arc) }
  claim expansion(above, sum, columns, terms)
    == expansion(above, a, columns, terms) + expansion(above, b, columns, terms)

  if terms > 0 { rows_add(above, sum, a, b, columns, terms - 1) }
}

proof fn minors_scale(
  a: [Crossing],
  b: [Crossing],
  times: Int,
  row: Crossing,
  columns: [Int],
  terms: Int,
) {
  require columns.size == a.size + 1 and a.size == b.size and 0 <= terms <= columns.size
  require every at in 0..terms {
    minor(a, columns.without(at)) == times * minor(b, columns.without(at))
  }

  claim expansion(a, row, columns, terms) == times * expansion(b, row, columns, terms)

  if terms > 0 { minors_scale(a, b, times, row, columns, terms - 1) }
}

// Some of the terms of an expansion along the last two rows.
spec fn double_expansion(
  above: [Crossing],
  a: Crossing,
  b: Crossing,
  columns: [Int],
  a_terms: Int,
  b_terms: Int,
) -> Int {
  require columns.size == above.size + 2
    and 0 <= a_terms < columns.size
    and 0 <= b_terms <= columns.size

  if b_terms == 0 { return 0 }
  entry(b, columns[b_terms - 1]) * expansion(above, a, columns.without(b_terms - 1), a_terms)
    - double_expansion(above, a, b, columns, a_terms, b_terms - 1)
}

proof fn expands_twice(above: [Crossing], a: Crossing, b: Crossing, columns: [Int], terms: Int) {
  require columns.size == above.size + 2 and 0 <= terms <= columns.size
  claim expansion(above + [a], b, columns, terms)
    == double_expansion(above, a, b, columns, columns.size - 1, terms)

  if terms > 0 { expands_twice(above, a, b, columns, terms - 1) }
}

proof fn one_more_term(
  above: [Crossing],
  a: Crossing,
  b: Crossing,
  columns: [Int],
  at: Int,
  terms: Int,
) {
  require columns.size == above.size + 2 and 0 <= terms <= at + 1 < columns.size and at >= 0
  claim double_expansion(above, a, b, columns, at + 1, terms)
    == entry(a, columns[at + 1]) * expansion(above, b, columns.without(at + 1), terms)
      - double_expansion(above, a, b, columns, at, terms)

  if terms > 0 {
    one_more_term(above, a, b, columns, at, terms - 1)
    prove columns.without(terms - 1).without(at) == columns.without(at + 1).without(terms - 1)
  }
}

proof fn terms_pair_off(above: [Crossing], a: Crossing, b: Crossing, columns: [Int], at: Int) {
  require columns.size == above.size + 2 and 0 <= at < columns.size
  claim double_expansion(above, a, b, columns, at, at + 1)
    == -double_expansion(above, b, a, columns, at, at + 1)

  if at > 0 {
    terms_pair_off(above, a, b, columns, at - 1)
    one_more_term(above, a, b, columns, at - 1, at)
    one_more_term(above, b, a, columns, at - 1, at)
  }
}

proof fn last_two_swap(above: [Crossing], a: Crossing, b: Crossing, columns: [Int]) {
  require columns.size == above.size + 2
  claim stacked(above + [a], b, columns) == -stacked(above + [b], a, columns)

  expands_twice(above, a, b, columns, columns.size)

  // The other order expands into the same terms, with the opposite signs.
  expands_twice(above, b, a, columns, columns.size)
  terms_pair_off(above, a, b, columns, columns.size - 1)
}

spec fn swapped(rows: [Crossing], i: Int, j: Int) -> [Crossing] {
  require 0 <= i <= j < rows.size

  rows.with_item_at(i, rows[j]).with_item_at(j, rows[i])
}

proof fn a_swap_negates(rows: [Crossing], i: Int, j: Int, columns: [Int]) {
  require 0 <= i < j < rows.size and rows.size == columns.size
  decreases (rows.size, j - i)
  claim minor(swapped(rows, i, j), columns) == -minor(rows, columns)

  last = rows.size - 1
  above = rows[..last]
  if j < last {
    prove every at in 0..columns.size {
      minor(swapped(above, i, j), columns.without(at)) == -minor(above, columns.without(at))
    } by {
      a_swap_negates(above, i, j, columns.without(at))
    }

    minors_scale(swapped(above, i, j), above, -1, rows[last], columns, columns.size)
  } else if i == j - 1 {
    last_two_swap(rows[..i], rows[i], rows[j], columns)
  } else {
    // A long swap is three shorter ones.
    once = swapped(rows, i, j - 1)
    twice = swapped(once, j - 1, j)
    a_swap_negates(rows, i, j - 1, columns)
    a_swap_negates(once, j - 1, j, columns)
    a_swap_negates(twice, i, j - 1, columns)
    prove swapped(twice, i, j - 1) == swapped(rows, i, j)
  }
}

proof fn a_repeat_gives_zero(above: [Crossing], at: Int, columns: [Int]) {
  require 0 <= at < above.size and columns.size == above.size + 1
  claim stacked(above, above[at], columns) == 0

  rows = above + [above[at]]
  a_swap_negates(rows, at, above.size, columns)
}
