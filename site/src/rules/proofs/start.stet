// Why a lap may start anywhere. Starting past an underpass strikes out another row and column.
part of determinant

spec fn sign_at(at: Int) -> Int {
  if at % 2 == 0 { 1 } else { -1 }
}

spec fn sign_of(drive: [Pass], pass: Pass) -> Int { sign_at(drive.find(pass) else 0) }

spec fn total_so_far(drive: [Pass], unders: [Pass], driven: Int, arc: Int) -> Int {
  unders.sum(under => sign_of(drive, under) * entry_so_far(drive, driven, under, arc))
}

// With these signs, what each pass adds to a column is taken away by the passes on either side.
proof fn passes_cancel(drive: [Pass], driven: Int, arc: Int) {
  require is_paired(drive) and is_evenly_spaced(drive) and 0 <= driven <= drive.size

  spec unders = drive.filter(pass => not pass.is_over)
  claim total_so_far(drive, unders, driven, arc)
    == sign_at(driven) * Int(arc == arc_after(drive, driven)) - Int(arc == 0)

  if driven == 0 {
    sum_bounds(
      unders,
      under => sign_of(drive, under) * entry_so_far(drive, driven, under, arc),
      0,
      0,
    )
  } else {
    at = driven - 1
    passes_cancel(drive, at, arc)
    underpasses_are_distinct(drive)
    own = Pass { ..drive[at], is_over: false }
    row = unders.find(own) else never

    sum_differs_at(
      unders,
      row,
      under => sign_of(drive, under) * entry_so_far(drive, driven, under, arc),
      under => sign_of(drive, under) * entry_so_far(drive, at, under, arc),
    )
    prove sign_of(drive, own) == if drive[at].is_over { -sign_at(at) } else { sign_at(at) }
    a_pass_adds_to_its_row(drive, at, own, arc)
  }
}

spec fn row_signs(drive: [Pass]) -> [Int] {
  drive.filter(pass => not pass.is_over).map(under => sign_of(drive, under))
}

proof fn rows_cancel(drive: [Pass], arc: Int) {
  require is_paired(drive) and is_evenly_spaced(drive)
  claim matrix.signed_total(crossings(drive), row_signs(drive), arc, crossings(drive).size) == 0

  unders = drive.filter(pass => not pass.is_over)
  passes_cancel(drive, drive.size, arc)
  half_are_underpasses(drive)
  prove every under in unders {
    entry_so_far(drive, drive.size, under, arc) == entry(crossing_at(drive, under), arc)
  }

  prove every count in 0..=unders.size {
    matrix.signed_total(crossings(drive), row_signs(drive), arc, count)
      == total_so_far(drive, unders[..count], drive.size, arc)
  }
}

proof fn counts_in_a_joined_lap(first: [Pass], second: [Pass], pass: Pass) {
  require (first + second).has(pass)
  claim underpasses_before(first + second, pass)
    == if first.has(pass) {
      underpasses_before(first, pass)
    } else {
      underpass_count(first) + underpasses_before(second, pass)
    }
}

proof fn counts_stay_in_range(drive: [Pass], pass: Pass) {
  require drive.has(pass)
  claim 0 <= underpasses_before(drive, pass) <= underpass_count(drive) - Int(not pass.is_over)
}

spec fn is_next_arc(next: Int, arc: Int, arcs: Int) -> Bool {
  0 <= arc < arcs and next == if arc + 1 == arcs { 0 } else { arc + 1 }
}

proof fn the_arcs_are_renumbered(first: Pass, rest: [Pass], under: Pass) {
  require ([first] + rest).has(under)
    and ([first] + rest).has(under.partner())
    and not under.is_over
  require not rest.has(first)

  spec was = crossing_at([first] + rest, under)
  spec now = crossing_at(rest + [first], under)
  spec arcs = underpass_count(rest) + 1
  claim if first.is_over {
    now == was
  } else {
    is_next_arc(was.over, now.over, arcs)
      and is_next_arc(was.before, now.before, arcs)
      and is_next_arc(was.after, now.after, arcs)
  }

  counts_in_a_joined_lap([first], rest, under)
  counts_in_a_joined_lap(rest, [first], under)
  counts_in_a_joined_lap([first], rest, under.partner())
  counts_in_a_joined_lap(rest, [first], under.partner())
  if rest.has(under) { counts_stay_in_range(rest, under) }
  if rest.has(under.partner()) { counts_stay_in_range(rest, under.partner()) }
}

proof fn the_first_pass_may_go_last(first: Pass, rest: [Pass]) {
  require is_paired([first] + rest) and is_evenly_spaced([first] + rest)
  claim knot_determinant(rest + [first]) == knot_determinant([first] + rest)

  (drive, unders) = ([first] + rest, rest.filter(pass => not pass.is_over))
  (was, now, size) = (crossings(drive), crossings(rest + [first]), unders.size)
  prove not rest.has(first)
  if first.is_over {
    prove every i in 0..size { now[i] == was[i] } by {
      the_arcs_are_renumbered(first, rest, unders[i])
    }

    prove now == was
  } else {
    prove every arc in 0..=size { range_list(0, size + 1).has(arc) }

    prove every i in 0..size {
      was[i + 1] == crossing_at(drive, unders[i])
        and now[i] == crossing_at(rest + [first], unders[i])
    }

    prove every i in 0..size {
      was[i + 1].is_among(range_list(0, size + 1))
        and every j in 0..size { entry(now[i], j) == entry(was[i + 1], j + 1) }
    } by {
      the_arcs_are_renumbered(first, rest, unders[i])
    }

    matrix.only_entries_matter(now[..size], range_list(0, size), was[1..], range_list(1, size + 1))
    matrix.either_column_may_go(was[1..])
    prove every arc in 0..size {
      matrix.signed_total(was, row_signs(drive), arc, was.size) == 0
    } by {
      rows_cancel(drive, arc)
    }

    matrix.either_row_may_go(was, row_signs(drive), range_list(0, size))
  }
}

proof fn moving_keeps_the_spacing(first: Pass, rest: [Pass]) {
  require is_paired([first] + rest) and is_evenly_spaced([first] + rest)
  claim is_paired(rest + [first]) and is_evenly_spaced(rest + [first])

  half_are_underpasses([first] + rest)
}

proof fn the_start_moves(drive: [Pass], start: Int) {
  require is_paired(drive) and is_evenly_spaced(drive) and 0 <= start <= drive.size

  spec moved = drive[start..] + drive[..start]
  claim is_paired(moved) and is_evenly_spaced(moved)
  claim knot_determinant(moved) == knot_determinant(drive)

  if start > 0 {
    (first, rest) = (drive[start - 1], drive[start..] + drive[..start - 1])
    the_start_moves(drive, start - 1)
    the_first_pass_may_go_last(first, rest)
    moving_keeps_the_spacing(first, rest)
  }
}
