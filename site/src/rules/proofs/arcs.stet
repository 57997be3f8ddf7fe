// Why one lap fills in the crossings' matrix.
part of determinant

// An entry of the matrix, once the first `driven` passes have been written in.
spec fn entry_so_far(drive: [Pass], driven: Int, under: Pass, arc: Int) -> Int {
  opaque

  claim -2 <= result <= 2

  row = crossing_at(drive, under)
  from_above = if (drive.find(under.partner()) else 0) < driven {
    2 * Int(arc == row.over)
  } else {
    0
  }

  from_below = if (drive.find(under) else 0) < driven {
    Int(arc == row.before) + Int(arc == row.after)
  } else {
    0
  }

  from_above - from_below
}

proof fn underpasses_are_distinct(drive: [Pass]) {
  require drive.all_distinct(pass => pass)
  claim drive.filter(pass => not pass.is_over).all_distinct(pass => pass)
}

spec fn arc_after(drive: [Pass], driven: Int) -> Int {
  opaque

  require 0 <= driven <= drive.size

  count = underpass_count(drive[..driven])
  if count == underpass_count(drive) { 0 } else { count }
}

proof fn one_more_pass(drive: [Pass], at: Int) {
  require is_paired(drive) and 0 <= at < drive.size

  spec arc = arc_after(drive, at)
  claim 0 <= arc < underpass_count(drive)
  claim arc_after(drive, at + 1)
    == if drive[at].is_over { arc } else { (arc + 1) % underpass_count(drive) }
}

proof fn a_pass_adds_to_its_row(drive: [Pass], at: Int, under: Pass, arc: Int) {
  require is_paired(drive) and 0 <= at < drive.size and drive.has(under) and not under.is_over

  spec was_on = Int(arc == arc_after(drive, at))
  spec is_on = Int(arc == arc_after(drive, at + 1))
  claim entry_so_far(drive, at + 1, under, arc) - entry_so_far(drive, at, under, arc)
    == if drive[at] == under {
      -was_on - is_on
    } else if drive[at] == under.partner() {
      2 * was_on
    } else {
      0
    }
}

spec fn is_filled_up_to(matrix: Matrix, drive: [Pass], driven: Int) -> Bool {
  unders = drive.filter(pass => not pass.is_over)
  matrix.size == unders.size and every i in 0..unders.size {
    matrix[i].size == unders.size
      and every j in 0..unders.size { matrix[i][j] == entry_so_far(drive, driven, unders[i], j) }
  }
}

proof fn one_more_is_filled(matrix: Matrix, drive: [Pass], at: Int, row: Int, written: List<i128>) {
  spec unders = drive.filter(pass => not pass.is_over)

  require is_paired(drive) and 0 <= at < drive.size and is_filled_up_to(matrix, drive, at)
  require 0 <= row < unders.size and unders[row].crossing == drive[at].crossing
  require written.size == unders.size and every j in 0..written.size {
    (was_on, is_on) = (Int(j == arc_after(drive, at)), Int(j == arc_after(drive, at + 1)))
    written[j] - matrix[row][j] == if drive[at].is_over { 2 * was_on } else { -was_on - is_on }
  }

  claim is_filled_up_to(matrix.with_item_at(row, written), drive, at + 1)

  underpasses_are_distinct(drive)
  prove every under in unders { drive.has(under) and not under.is_over }
  prove every i in 0..unders.size { (unders[i].crossing == drive[at].crossing) == (i == row) }
  prove every j in 0..unders.size { written[j] == entry_so_far(drive, at + 1, unders[row], j) } by {
    a_pass_adds_to_its_row(drive, at, unders[row], j)
  }

  prove every i in 0..unders.size {
    every j in 0..unders.size {
      i == row or matrix[i][j] == entry_so_far(drive, at + 1, unders[i], j)
    }
  } by {
    a_pass_adds_to_its_row(drive, at, unders[i], j)
  }
}

proof fn half_are_underpasses(drive: [Pass]) {
  require is_paired(drive)
  claim 2 * underpass_count(drive) == drive.size

  (unders, overs) = (drive.filter(pass => not pass.is_over), drive.filter(pass => pass.is_over))
  pigeonhole(unders, pass => pass.partner(), overs)
  pigeonhole(overs, pass => pass.partner(), unders)
}
