// Why the matrix gives the same number with a twist left in. The lap is moved to start at the
// twist, whose row then just links two arcs.
part of determinant

proof fn a_twist_splits_arc_zero(pass: Pass, drive: [Pass], under: Pass, arc: Int) {
  require is_new_to(drive, pass)
    and drive.has(under)
    and drive.has(under.partner())
    and not under.is_over
  claim entry(crossing_at([pass, pass.partner()] + drive, under).merged(0, 1), arc + 1)
    == entry(crossing_at(drive, under), arc)

  twist: [Pass] = [pass, pass.partner()]
  counts_in_a_joined_lap(twist, drive, under)
  counts_in_a_joined_lap(twist, drive, under.partner())
}

proof fn a_twist_may_come_first(pass: Pass, drive: [Pass]) {
  require is_paired(drive) and is_new_to(drive, pass)
  claim knot_determinant([pass, pass.partner()] + drive) == knot_determinant(drive)

  twist: [Pass] = [pass, pass.partner()]
  (own, unders) = (Pass { ..pass, is_over: false }, drive.filter(other => not other.is_over))
  (was, now, size) = (crossings(drive), crossings(twist + drive), unders.size)
  prove (twist + drive).filter(other => not other.is_over) == [own] + unders
  if size > 0 {
    counts_in_a_joined_lap(twist, drive, own)
    counts_in_a_joined_lap(twist, drive, own.partner())
    counts_stay_in_range(twist, own)
    matrix.a_twists_row_comes_out(now[..size])
    merged = now[..size][1..].map(row => row.merged(0, 1))
    prove every i in 0..size - 1 {
      merged[i] == crossing_at(twist + drive, unders[i]).merged(0, 1)
    }

    prove every i in 0..size - 1 {
      every j in 0..size - 1 { entry(merged[i], j + 1) == entry(was[i], j) }
    } by {
      a_twist_splits_arc_zero(pass, drive, unders[i], j)
    }

    matrix.only_entries_matter(
      merged,
      range_list(1, size),
      was[..size - 1],
      range_list(0, size - 1),
    )
  }
}

proof fn a_twist_may_go(before: [Pass], pass: Pass, after: [Pass]) {
  spec twisted = before + [pass, pass.partner()] + after

  require is_paired(twisted) and is_evenly_spaced(twisted)

  claim is_paired(before + after) and is_evenly_spaced(before + after)
  claim knot_determinant(before + after) == knot_determinant(twisted)

  plain = before + after

  // The later passes all move by two places, so they stay evenly spaced.
  prove every i in 0..plain.size {
    plain[i] == twisted[if i < before.size { i } else { i + 2 }]
  }

  the_start_moves(plain, before.size)
  the_start_moves(twisted, before.size)
  a_twist_may_come_first(pass, after + before)
}

proof fn pairs_may_go(drive: [Pass], rest: [Pass]) {
  require is_paired(drive + rest) and is_evenly_spaced(drive + rest)
  decreases drive.size

  spec left = twists.without_pairs(drive) + rest
  claim is_paired(left)
    and is_evenly_spaced(left)
    and knot_determinant(left) == knot_determinant(drive + rest)

  if drive.last() is some(last) {
    earlier = drive[..drive.size - 1]
    kept = twists.without_pairs(earlier)
    pairs_may_go(earlier, [last] + rest)
    if kept.last() == last.partner() { a_twist_may_go(kept[..kept.size - 1], last.partner(), rest) }
  }
}

proof fn ends_may_go(drive: [Pass]) {
  require is_paired(drive) and is_evenly_spaced(drive)
  claim knot_determinant(twists.without_ends(drive)) == knot_determinant(drive)

  last = drive.size - 1
  if drive.size >= 2 and drive[last] == drive[0].partner() {
    the_start_moves(drive, last)
    a_twist_may_go([], drive[last], drive[1..last])
    ends_may_go(drive[1..last])
  }
}
