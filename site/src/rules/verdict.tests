test "a knot is named when nothing else fits" {
  expect judge(3, each(3..=7)).headline() == "You tied the trefoil!"
  expect judge(5, 4) == :one_of([:figure_eight])
}

test "knots that share a number are all offered" {
  expect judge(5, 5).explanation()
    == "It's the figure-eight or the cinquefoil. They share this number."
  expect judge(9, 6) == :one_of([:stevedore, :granny, :reef])
}

// The knot 8₁₉ has eight crossings, and the trefoil's determinant.
test "past the end of the table, no knot is named for sure" {
  expect judge(3, 8) == :knotted(:trefoil)
  expect judge(3, 8).explanation() == "The trefoil gives this number, but so may a larger knot."
  expect judge(45, 8) == :knotted(none)
}

test "a one is undecided, even with no crossings" { expect judge(1, each(0, 3, 10)) == :undecided }

test "the table has the known number of knots of each size" {
  expect List.filled_by(8, size => Knot.all.count(knot => knot.crossings == size))
    == [0, 0, 0, 1, 1, 2, 5, 8]
}
