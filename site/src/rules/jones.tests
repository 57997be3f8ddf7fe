import ./board { sketched }
import ./road { Road, closed_roads }
import ./slack { without_slack }
import ./tangles { Junction, reef_sketch, ring_sketch, tangle, twisted_ring_sketch }

fn polynomial(road: Road, drive: [Pass]) -> List<Int> { jones(signed(drive, road.right_handed())) }

fn polynomial_of(sketch: Str) -> List<Int> {
  road = closed_roads(sketched(sketch))[0]
  polynomial(road, road.drive())
}

test "a ring gives 1, with a twist either way or with none" {
  expect polynomial_of(each(ring_sketch, twisted_ring_sketch, "╭╮\n╰║╮\n.╰╯")) == [1]
}

test "a trefoil and its mirror image have the same coefficients in reverse" {
  expect polynomial_of(".╭╮\n╭═║╮\n╰║╯│\n.╰─╯") == [-1, 1, 0, 1]
  expect polynomial_of(".╭╮\n╭║═╮\n╰═╯│\n.╰─╯") == [1, 0, 1, -1]
}

// Joining two knots multiplies their polynomials.
test "a reef has a trefoil of each hand, and a granny has two of one" {
  expect polynomial_of(reef_sketch) == [-1, 1, -1, 3, -1, 1, -1]
  expect polynomial_of(".╭╮╭╮\n╭═║═║╮\n╰║╯╰═╯\n.╰──╯") == [1, -2, 1, -2, 2, 0, 1]
}

test "taking out slack keeps the polynomial, whose value at −1 is the determinant" (
  junctions: [Junction; 9],
) {
  set_time_limit(120s)
  for road in closed_roads(tangle(junctions)) {
    whole = polynomial(road, road.drive())
    expect polynomial(road, without_slack(road.drive())) == whole
    at_minus_one = List.filled_by(whole.size, i => if i % 2 == 0 { whole[i] } else { -whole[i] })
    expect at_minus_one.sum().abs() == road.determinant()
  }
}
