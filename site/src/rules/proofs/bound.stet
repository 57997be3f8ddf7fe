// How large a minor can be. A crossing's row is the sum of two links, and a minor whose last row is
// a link equals a smaller minor, in which the two linked arcs have been merged.
part of matrix

// A row that has 1 for one arc, and -1 for another.
spec fn link(from: Int, to: Int) -> Crossing { Crossing { over: from, before: from, after: to } }

pub spec fn Crossing.merged(self, from: Int, to: Int) -> Crossing {
  Crossing {
    over: if @over == from { to } else { @over },
    before: if @before == from { to } else { @before },
    after: if @after == from { to } else { @after },
  }
}

spec fn all_merged(rows: [Crossing], from: Int, to: Int) -> [Crossing] {
  rows.map(row => row.merged(from, to))
}

proof fn merging_subtracts_the_link(
  above: [Crossing],
  row: Crossing,
  from: Int,
  to: Int,
  columns: [Int],
  terms: Int,
) {
  require columns.size == above.size + 1 and 0 <= terms <= columns.size
  claim expansion(above, row.merged(from, to), columns, terms)
    == expansion(above, row, columns, terms)
      - entry(row, from) * expansion(above, link(from, to), columns, terms)

  if terms > 0 {
    merging_subtracts_the_link(above, row, from, to, columns, terms - 1)
    arc = columns[terms - 1]
    prove entry(row.merged(from, to), arc)
      == entry(row, arc) - entry(row, from) * entry(link(from, to), arc)
  }
}

proof fn merging_changes_nothing(above: [Crossing], from: Int, to: Int, columns: [Int]) {
  require columns.size == above.size + 1
  decreases above.size
  claim stacked(all_merged(above, from, to), link(from, to), columns)
    == stacked(above, link(from, to), columns)

  if above.size > 0 {
    (rest, row, joint) = (above[..above.size - 1], above[above.size - 1], link(from, to))
    merged = all_merged(rest, from, to)
    prove all_merged(above, from, to) == merged + [row.merged(from, to)]
    last_two_swap(merged, row.merged(from, to), joint, columns)
    last_two_swap(rest, row, joint, columns)
    prove every at in 0..columns.size {
      minor(merged + [joint], columns.without(at)) == minor(rest + [joint], columns.without(at))
    } by {
      merging_changes_nothing(rest, from, to, columns.without(at))
    }

    minors_scale(merged + [joint], rest + [joint], 1, row.merged(from, to), columns, columns.size)
    merging_subtracts_the_link(rest + [joint], row, from, to, columns, columns.size)
    a_repeat_gives_zero(rest + [joint], rest.size, columns)
  }
}

proof fn terms_vanish(above: [Crossing], row: Crossing, columns: [Int], start: Int, terms: Int) {
  require columns.size == above.size + 1 and 0 <= start <= terms <= columns.size
  require every at in start..terms {
    entry(row, columns[at]) == 0 or minor(above, columns.without(at)) == 0
  }

  claim expansion(above, row, columns, terms).abs() == expansion(above, row, columns, start).abs()

  if terms > start { terms_vanish(above, row, columns, start, terms - 1) }
}

proof fn an_empty_column_gives_zero(rows: [Crossing], columns: [Int], empty: Int) {
  require rows.size == columns.size and 0 <= empty < columns.size
  require every row in rows { entry(row, columns[empty]) == 0 }
  decreases rows.size
  claim minor(rows, columns) == 0

  above = rows[..rows.size - 1]
  prove every at in 0..columns.size {
    if at != empty { minor(above, columns.without(at)) == 0 }
  } by {
    an_empty_column_gives_zero(above, columns.without(at), empty - Int(at < empty))
  }

  terms_vanish(above, rows[above.size], columns, 0, columns.size)
}

proof fn a_link_comes_out(above: [Crossing], from: Int, to: Int, columns: [Int], place: Int) {
  require columns.size == above.size + 1 and 0 <= place < columns.size
  require columns[place] == from and from != to
  claim stacked(above, link(from, to), columns).abs()
    == minor(all_merged(above, from, to), columns.without(place)).abs()
  claim stacked(above, link(to, from), columns) == -stacked(above, link(from, to), columns)

  merged = all_merged(above, from, to)
  merging_changes_nothing(above, from, to, columns)
  prove every at in 0..columns.size {
    if at != place { minor(merged, columns.without(at)) == 0 }
  } by {
    an_empty_column_gives_zero(merged, columns.without(at), place - Int(at < place))
  }

  terms_vanish(merged, link(from, to), columns, 0, place)
  terms_vanish(merged, link(from, to), columns, place + 1, columns.size)
  rows_add(above, link(to, to), link(from, to), link(to, from), columns, columns.size)
  terms_vanish(above, link(to, to), columns, 0, columns.size)
}

proof fn each_row_doubles(rows: [Crossing], columns: [Int]) {
  require rows.size == columns.size
  decreases (columns.size, 1)
  claim minor(rows, columns).abs() <= 1 << rows.size

  if rows.size > 0 {
    (above, row) = (rows[..rows.size - 1], rows[rows.size - 1])
    rows_add(
      above,
      row,
      link(row.over, row.before),
      link(row.over, row.after),
      columns,
      columns.size,
    )
    a_link_adds_nothing(above, row.over, row.before, columns)
    a_link_adds_nothing(above, row.over, row.after, columns)
  }
}

proof fn a_link_adds_nothing(above: [Crossing], from: Int, to: Int, columns: [Int]) {
  require columns.size == above.size + 1
  decreases (columns.size, 0)
  claim stacked(above, link(from, to), columns).abs() <= 1 << above.size

  if from != to and columns.find_where(arc => arc == from or arc == to) is some(place) {
    (found, other) = if columns[place] == from { (from, to) } else { (to, from) }
    a_link_comes_out(above, found, other, columns, place)
    each_row_doubles(all_merged(above, found, other), columns.without(place))
  } else {
    terms_vanish(above, link(from, to), columns, 0, columns.size)
  }
}
