import ./tangles { from_gauss_code }

const trefoil = from_gauss_code([1, -2, 3, -1, 2, -3])
const figure_eight = from_gauss_code([1, -2, 3, -1, 4, -3, 2, -4])
const stevedore = from_gauss_code([-1, 4, -3, 1, -5, 6, -2, 3, -4, 2, -6, 5])

test "well-known knots have the determinants that the tables give" {
  expect determinant([]) == 1
  expect determinant(trefoil) == 3
  expect determinant(figure_eight) == 5
  expect determinant(stevedore) == 9
}

test "swapping one crossing of a trefoil gives 1" {
  expect determinant(from_gauss_code([-1, -2, 3, 1, 2, -3])) == 1
}

test "a lap may start anywhere, and go either way" {
  start = each(0..12)
  lap = stevedore[start..] + stevedore[..start]
  expect determinant(lap) == 9 and determinant(lap.reversed()) == 9
}

test "the matrix gives the same number even if a twist is left in" {
  at = each(0..=8)
  twisted = figure_eight[..at] + from_gauss_code(each([9, -9], [-9, 9])) + figure_eight[at..]
  expect diagram_determinant(twisted) == 5
}

test "twists within twists come out, even around the start" {
  expect untwist(from_gauss_code([7, -8, 1, -2, 4, 5, -5, -4, 3, -1, 2, -3, 8, -7])) == trefoil
}
