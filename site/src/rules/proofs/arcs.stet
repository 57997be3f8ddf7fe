// Why one lap fills in the crossings' matrix.
part of determinant

// An entry of the matrix, once the first `driven` passes have been written in.
spec fn entry_so_far(drive: [Pass], driven: Int, under: Pass, arc: Int) -> Int {
  opaque

  row = crossing_at(drive, under)
  from_above = if (drive.find(under.partner()) else 0) < driven {
    2 * Int(arc == row.over)
  } else {
    0
  }

  from_below = if (drive.find(under) else 0) < driven {
    Int(arc == row.before) + Int(arc == row.after)
  } else {
    0
  }

  from_above - from_below
}

proof fn underpasses_are_distinct(drive: [Pass]) {
  require drive.all_distinct(pass => pass)
  claim drive.filter(pass => not pass.is_over).all_distinct(pass => pass)
}

spec fn arc_after(drive: [Pass], driven: Int) -> Int {
  opaque

  require 0 <= driven <= drive.size

  count = underpass_count(drive[..driven])
  if count == underpass_count(drive) { 0 } else { count }
}

proof fn one_more_pass(drive: [Pass], at: Int) {
  require is_paired(drive) and 0 <= at < drive.size

  spec arc = arc_after(drive, at)
  claim 0 <= arc < underpass_count(drive)
  claim arc_after(drive, at + 1)
    == if drive[at].is_over { arc } else { (arc + 1) % underpass_count(drive) }
}

proof fn a_pass_adds_to_its_row(drive: [Pass], at: Int, under: Pass, arc: Int) {
  require is_paired(drive) and 0 <= at < drive.size and drive.has(under) and not under.is_over

  spec was_on = Int(arc == arc_after(drive, at))
  spec is_on = Int(arc == arc_after(drive, at + 1))
  claim entry_so_far(drive, at + 1, under, arc) - entry_so_far(drive, at, under, arc)
    == if drive[at] == under {
      -was_on - is_on
    } else if drive[at] == under.partner() {
      2 * was_on
    } else {
      0
    }
}

proof fn half_are_underpasses(drive: [Pass]) {
  require is_paired(drive)
  claim 2 * underpass_count(drive) == drive.size

  (unders, overs) = (drive.filter(pass => not pass.is_over), drive.filter(pass => pass.is_over))
  pigeonhole(unders, pass => pass.partner(), overs)
  pigeonhole(overs, pass => pass.partner(), unders)
}
