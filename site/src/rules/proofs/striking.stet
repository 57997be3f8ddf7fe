// Striking out the first row and column gives the same number as striking out the last.
part of matrix

pub proof fn only_entries_matter(a: [Crossing], a_columns: [Int], b: [Crossing], b_columns: [Int]) {
  require a.size == a_columns.size and b.size == b_columns.size and a.size == b.size
  require every i in 0..a.size {
    every j in 0..a.size { entry(a[i], a_columns[j]) == entry(b[i], b_columns[j]) }
  }

  decreases a.size
  claim minor(a, a_columns) == minor(b, b_columns)

  if a.size > 0 {
    last = a.size - 1
    prove every at in 0..a.size {
      minor(a[..last], a_columns.without(at)) == minor(b[..last], b_columns.without(at))
    } by {
      only_entries_matter(a[..last], a_columns.without(at), b[..last], b_columns.without(at))
    }

    prove every terms in 0..=a.size {
      expansion(a[..last], a[last], a_columns, terms)
        == expansion(b[..last], b[last], b_columns, terms)
    }
  }
}

proof fn a_row_may_go_last(rows: [Crossing], at: Int, columns: [Int]) {
  require 0 <= at < rows.size and rows.size == columns.size
  decreases rows.size - at
  claim minor(rows, columns).abs() == stacked(rows.without(at), rows[at], columns).abs()

  if at + 1 < rows.size {
    a_swap_negates(rows, at, at + 1, columns)
    a_row_may_go_last(swapped(rows, at, at + 1), at + 1, columns)
  }
}

// At a twist, the arc on top is one of the two beneath, so its row is a link.
pub proof fn a_twists_row_comes_out(rows: [Crossing]) {
  require rows.size > 0 and 0 <= rows[0].over <= 1 and rows[0].before == 0 and rows[0].after == 1
  claim leading_minor(rows).abs()
    == minor(rows[1..].map(row => row.merged(0, 1)), range_list(1, rows.size)).abs()

  (rest, columns) = (rows[1..], range_list(0, rows.size))
  a_row_may_go_last(rows, 0, columns)
  rows_add(rest, rows[0], link(rows[0].over, 0), link(rows[0].over, 1), columns, columns.size)
  terms_vanish(rest, link(rows[0].over, rows[0].over), columns, 0, columns.size)
  a_link_comes_out(rest, 0, 1, columns, 0)
}

pub spec fn Crossing.is_among(self, arcs: [Int]) -> Bool {
  arcs.has(@over) and arcs.has(@before) and arcs.has(@after)
}

// With no column struck out, each row adds up to zero.
proof fn the_whole_matrix_gives_zero(rows: [Crossing], columns: [Int]) {
  require 0 < rows.size == columns.size and every row in rows { row.is_among(columns) }
  decreases (columns.size, 1)
  claim minor(rows, columns) == 0

  (above, row) = (rows[..rows.size - 1], rows[rows.size - 1])
  rows_add(above, row, link(row.over, row.before), link(row.over, row.after), columns, columns.size)
  a_link_gives_zero(above, row.over, row.before, columns)
  a_link_gives_zero(above, row.over, row.after, columns)
}

proof fn a_link_gives_zero(above: [Crossing], from: Int, to: Int, columns: [Int]) {
  require columns.size == above.size + 1 and columns.has(from) and columns.has(to)
  require every row in above { row.is_among(columns) }
  decreases (columns.size, 0)
  claim stacked(above, link(from, to), columns) == 0

  if from == to {
    terms_vanish(above, link(from, to), columns, 0, columns.size)
  } else {
    place = columns.find(from) else never
    a_link_comes_out(above, from, to, columns, place)
    the_whole_matrix_gives_zero(all_merged(above, from, to), columns.without(place))
  }
}

pub proof fn either_column_may_go(rows: [Crossing]) {
  require every row in rows { row.is_among(range_list(0, rows.size + 1)) }
  claim minor(rows, range_list(1, rows.size + 1)).abs() == leading_minor(rows).abs()

  if rows.size > 0 {
    columns = range_list(0, rows.size + 1)
    a_link_gives_zero(rows, 0, rows.size, columns)
    terms_vanish(rows, link(0, rows.size), columns, 1, rows.size)
    prove columns.without(0) == range_list(1, rows.size + 1)
    prove columns.without(rows.size) == range_list(0, rows.size)
    prove expansion(rows, link(0, rows.size), columns, 1) == minor(rows, columns.without(0))
  }
}

pub spec fn signed_total(rows: [Crossing], signs: [Int], arc: Int, count: Int) -> Int {
  require 0 <= count <= rows.size == signs.size

  if count == 0 { return 0 }
  signed_total(rows, signs, arc, count - 1) + signs[count - 1] * entry(rows[count - 1], arc)
}

spec fn signed_expansions(
  above: [Crossing],
  rows: [Crossing],
  signs: [Int],
  columns: [Int],
  terms: Int,
  count: Int,
) -> Int {
  require 0 <= count <= rows.size == signs.size and 0 <= terms <= columns.size == above.size + 1

  if count == 0 { return 0 }
  signed_expansions(above, rows, signs, columns, terms, count - 1)
    + signs[count - 1] * expansion(above, rows[count - 1], columns, terms)
}

proof fn expansions_cancel(
  above: [Crossing],
  rows: [Crossing],
  signs: [Int],
  columns: [Int],
  terms: Int,
) {
  require rows.size == signs.size and 0 <= terms <= columns.size == above.size + 1
  require every arc in columns { signed_total(rows, signs, arc, rows.size) == 0 }
  claim signed_expansions(above, rows, signs, columns, terms, rows.size) == 0

  if terms > 0 {
    expansions_cancel(above, rows, signs, columns, terms - 1)
    weight = minor(above, columns.without(terms - 1))
    prove every count in 0..=rows.size {
      signed_expansions(above, rows, signs, columns, terms, count)
        == signed_total(rows, signs, columns[terms - 1], count) * weight
          - signed_expansions(above, rows, signs, columns, terms - 1, count)
    }
  }
}

// This needs rows that cancel out when some are added and the rest subtracted.
pub proof fn either_row_may_go(rows: [Crossing], signs: [Int], columns: [Int]) {
  require rows.size == signs.size == columns.size + 1
    and every sign in signs { sign == 1 or sign == -1 }
  require every arc in columns { signed_total(rows, signs, arc, rows.size) == 0 }
  claim minor(rows[1..], columns).abs() == minor(rows[..columns.size], columns).abs()

  last = columns.size
  if last > 0 {
    middle = rows[1..last]
    expansions_cancel(middle, rows, signs, columns, last)
    prove every at in 1..last { stacked(middle, rows[at], columns) == 0 } by {
      a_repeat_gives_zero(middle, at - 1, columns)
    }

    prove every count in 1..=last {
      signed_expansions(middle, rows, signs, columns, last, count)
        == signs[0] * stacked(middle, rows[0], columns)
    }

    a_row_may_go_last(rows[..last], 0, columns)
  }
}
