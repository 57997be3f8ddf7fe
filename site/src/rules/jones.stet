// The Jones polynomial, which tells apart the small knots that share a determinant. It's worked out
// in whole numbers, by Kauffman's bracket.
import ./twists { Pass }

// A drive alone can't tell a granny from a reef, since it doesn't say from which side the lower
// strand of a crossing comes.
pub data SignedPass { pass: Pass, is_right_handed: Bool }

pub fn signed(drive: [Pass], right_handed: [Int]) -> List<SignedPass> {
  drive.map(pass => SignedPass { pass, is_right_handed: right_handed.has(pass.crossing) })
}

// The coefficients, from the first that isn't 0 to the last. A mirror image has them in reverse.
// The work doubles with each crossing, so this is only for small knots.
pub fn jones(lap: [SignedPass]) -> List<Int> {
  crossings = crossings_of(lap)

  // These are the bracket's terms, by their power of A².
  var terms = Map<Int, Int>()
  for choice in 0..(1 << crossings.size) {
    var joins = List<(Int, Int)>(), power = 0
    for i, crossing in crossings {
      is_left_turn = ((choice >> i) & 1) == 1
      joins.extend(crossing.opened(is_left_turn))
      power += Int(is_left_turn)
    }

    add_state(edit terms, power, loop_count(lap.size, joins), 1)
  }

  coefficients(terms)
}

// The stretches between the passes are numbered. These are the four that meet at a crossing.
type Meeting { over_in: Int, over_out: Int, under_in: Int, under_out: Int, is_right_handed: Bool }

fn crossings_of(lap: [SignedPass]) -> List<Meeting> {
  var found = List<Meeting>()
  for over, here in lap {
    if not here.pass.is_over { continue }
    under = lap.find_where(other => other.pass == here.pass.partner())
      else panic("a crossing has no underpass")
    found.push(Meeting {
      over_in: over,
      over_out: (over + 1) % lap.size,
      under_in: under,
      under_out: (under + 1) % lap.size,
      is_right_handed: here.is_right_handed,
    })
  }

  found
}

// The stretches that join when a crossing is opened into two bends, in one of the two ways.
fn Meeting.opened(self, is_left_turn: Bool) -> List<(Int, Int)> {
  if is_left_turn == @is_right_handed {
    [(@over_in, @under_out), (@under_in, @over_out)]
  } else {
    [(@over_in, @under_in), (@over_out, @under_out)]
  }
}

fn loop_count(stretches: Size, joins: [(Int, Int)]) -> Int {
  var loops = List.filled_by(stretches, i => i)
  for (first, second) in joins {
    (kept, merged) = (copy loops[first], copy loops[second])
    loops = loops.map(number => if number == merged { kept } else { number })
  }

  Set.of(loops).size
}

// Each loop after the first multiplies a state's term by −A² − A⁻².
fn add_state(edit terms: Map<Int, Int>, power: Int, loops: Int, sign: Int) {
  if loops <= 1 {
    terms.get_or_insert(power, 0) += sign
    return
  }

  for step in [-1, 1] { add_state(edit terms, power + step, loops - 1, -sign) }
}

// A twist only shifts the bracket and flips its sign. So this drops the shift, and chooses the sign
// by which the coefficients add up to 1, as a knot's always do.
fn coefficients(terms: Map<Int, Int>) -> List<Int> {
  powers = terms.keys().filter(power => terms.get(power) != 0).sorted()
  [lowest, ..] = powers else panic("a knot's bracket is never 0")
  sign = terms.values().sum()
  var found = List<Int>()
  for power in lowest..=powers[powers.size - 1] by 2 {
    found.push(sign * (terms.get(power) else 0))
  }

  found
}
