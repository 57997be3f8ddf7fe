// The determinant of a knot, worked out exactly in whole numbers.
import ./matrix { Crossing, Matrix, absolute_minor, entry, holds, leading_minor, most_rows }
import ./twists { Pass, is_evenly_spaced, is_new_to, is_paired, untwist, untwisted, with_twist }

part proofs/arcs, proofs/start, proofs/twist

// The textbook's definition: strike one row and one column from the crossings' matrix, take the
// determinant of the rest, and drop its sign.
pub spec fn knot_determinant(drive: [Pass]) -> Int {
  rows = crossings(drive)
  if rows.size == 0 { 1 } else { leading_minor(rows[..rows.size - 1]).abs() }
}

spec fn crossings(drive: [Pass]) -> [Crossing] {
  drive.filter(pass => not pass.is_over).map(under => crossing_at(drive, under))
}

// The arcs are numbered as they're driven, and the last underpass leads back onto arc 0.
spec fn crossing_at(drive: [Pass], under: Pass) -> Crossing {
  arcs = underpass_count(drive)
  (over, before) = (underpasses_before(drive, under.partner()), underpasses_before(drive, under))
  Crossing {
    over: if over == arcs { 0 } else { over },
    before,
    after: if before + 1 == arcs { 0 } else { before + 1 },
  }
}

spec fn underpass_count(drive: [Pass]) -> Int { drive.count(pass => not pass.is_over) }

spec fn underpasses_before(drive: [Pass], pass: Pass) -> Int {
  underpass_count(drive[..drive.find(pass) else 0])
}

// Every road on the map is proved to meet this.
pub spec fn is_measurable(drive: [Pass]) -> Bool {
  is_paired(drive) and drive.size <= 2 * most_rows
}

pub fn determinant(drive: [Pass]) -> Int {
  proved require is_measurable(drive)
  claim result == knot_determinant(untwisted(drive))
  claim never panics
  claim terminates

  proof twists.untwisting_keeps_pairs(drive)
  diagram_determinant(untwist(drive))
}

// It doesn't matter where a lap starts.
pub proof fn any_start_will_do(drive: [Pass], start: Int) {
  require is_paired(drive) and is_evenly_spaced(drive) and 0 <= start <= drive.size
  claim knot_determinant(drive[start..] + drive[..start]) == knot_determinant(drive)

  the_start_moves(drive, start)
}

// Adding a simple twist never changes the determinant, wherever it goes and whichever way it turns.
pub proof fn twist_changes_nothing(drive: [Pass], twisted: [Pass], at: Int, pass: Pass) {
  require is_measurable(drive) and is_measurable(twisted)
  require 0 <= at <= drive.size and is_new_to(drive, pass)
  require twisted == with_twist(drive, at, pass) or twisted == [pass] + drive + [pass.partner()]
  claim determinant(twisted) == determinant(drive)

  twists.twist_comes_out(drive, at, pass)
  twists.twist_at_start_comes_out(drive, pass)
}

// The lemma above would hold for any arithmetic, since the twists are taken out first. These two
// say that the textbook's number doesn't change either, when they're left in.
pub proof fn the_matrix_ignores_a_twist(drive: [Pass], at: Int, pass: Pass) {
  require 0 <= at <= drive.size

  spec twisted = with_twist(drive, at, pass)

  require is_paired(twisted) and is_evenly_spaced(twisted)

  claim knot_determinant(twisted) == knot_determinant(drive)

  a_twist_may_go(drive[..at], pass, drive[at..])
}

pub proof fn untwisting_changes_nothing(drive: [Pass]) {
  require is_paired(drive) and is_evenly_spaced(drive)
  claim knot_determinant(untwisted(drive)) == knot_determinant(drive)

  pairs_may_go(drive, [])
  ends_may_go(twists.without_pairs(drive))
}

fn diagram_determinant(drive: [Pass]) -> Int {
  proved require is_measurable(drive)
  claim result == knot_determinant(drive)
  claim never panics

  if drive.is_empty() { return 1 }
  proof half_are_underpasses(drive)
  matrix = crossing_matrix(drive)
  size = matrix.size - 1
  absolute_minor(matrix, size, proof_only(crossings(drive)[..size]))
}

// The underpasses cut the road into arcs, and each arc has a column. Each crossing has a row, with
// 2 for the arc on top, and -1 for each of the two arcs that end beneath it.
fn crossing_matrix(drive: [Pass]) -> Matrix {
  proved require is_measurable(drive)
  claim result.size == crossings(drive).size and holds(result, crossings(drive))
  claim never panics

  underpasses = drive.filter(pass => not pass.is_over)
  size = underpasses.size
  var matrix = List.filled(size, List.filled(size, i128(0))), arc = 0
  for at, pass in drive {
    invariant arc == arc_after(drive, at)
    invariant is_filled_up_to(matrix, drive, at)

    proof one_more_pass(drive, at)
    row = underpasses.find(Pass { ..pass, is_over: false })
      else panic("a crossing has no underpass")
    spec before = matrix
    arc = write_pass(edit matrix[row], pass, arc)
    proof one_more_is_filled(before, drive, at, row, matrix[row])
  }

  matrix
}

// Returns the arc that the car is on afterward.
fn write_pass(edit row: List<i128>, pass: Pass, arc: Int) -> Int {
  proved require 0 <= arc < row.size and every number in row { -2 <= number <= 2 }
  claim row.size == old row.size and result == if pass.is_over { arc } else { (arc + 1) % row.size }
  claim every j in 0..row.size {
    row[j] - old row[j]
      == if pass.is_over { 2 * Int(j == arc) } else { -Int(j == arc) - Int(j == result) }
  }

  claim never panics

  if pass.is_over {
    row[arc] += 2
    return arc
  }

  next = (arc + 1) % row.size
  row[arc] -= 1
  row[next] -= 1
  next
}
