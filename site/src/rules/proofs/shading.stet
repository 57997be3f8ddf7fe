// Why a road's passes are evenly spaced. A closed road shades the corners of the grid like a
// checkerboard. The shade on the driver's left changes at each crossing and nowhere else, and it
// differs on the two approaches to one crossing.
part of road

spec fn is_driven(steps: [Step], x: Int, y: Int, side: Side) -> Bool {
  any step in steps {
    step.cell.column == x and step.cell.row == y and (step.entry == side or step.exit == side)
  }
}

// A cell's north-west corner is shaded if the road passes an odd number of times to the west of it.
spec fn is_shaded(steps: [Step], x: Int, y: Int) -> Bool {
  x > 0 and is_shaded(steps, x - 1, y) != is_driven(steps, x - 1, y, :north)
}

spec fn has_shade_on_left(steps: [Step], step: Step) -> Bool {
  is_shaded(
    steps,
    step.cell.column + Int(step.entry is :north | :east),
    step.cell.row + Int(step.entry is :east | :south),
  )
}

proof fn a_side_is_shared(steps: [Step], x: Int, y: Int, side: Side) {
  require is_lap(steps)
  claim if is_driven(steps, x, y, side) {
    is_driven(steps, x + side.dx, y + side.dy, opposite(side))
  }
}

proof fn the_other_sides(steps: [Step], at: Int) {
  require is_trail(steps) and 0 <= at < steps.size

  spec step = steps[at]
  spec is_shared = any other in steps { other.cell == step.cell and other != step }
  claim every side in Side.all {
    is_driven(steps, step.cell.column, step.cell.row, side)
      == (is_shared or side == step.entry or side == step.exit)
  }

  claim is_crossed(steps, step) == (is_shared and step.exit == opposite(step.entry))

  if steps.find_where(other => other.cell == step.cell and other != step) is some(second) {
    prove are_apart(step, steps[second])
  }
}

proof fn shade_changes_to_the_south(steps: [Step], x: Int, y: Int) {
  require is_lap(steps) and x >= 0
  claim (is_shaded(steps, x, y) != is_shaded(steps, x, y + 1)) == is_driven(steps, x, y, :west)

  a_side_is_shared(steps, x, y, :west)
  if x > 0 {
    shade_changes_to_the_south(steps, x - 1, y)
    prove (is_driven(steps, x - 1, y, :north) != is_driven(steps, x - 1, y, :south))
        == (is_driven(steps, x - 1, y, :west) != is_driven(steps, x - 1, y, :east)) by {
      if steps.find_where(step => step.cell.column == x - 1 and step.cell.row == y) is some(at) {
        the_other_sides(steps, at)
      }
    }
  }
}

proof fn shade_changes_at_the_road(steps: [Step], x: Int, y: Int) {
  require is_lap(steps) and x >= 0
  claim (is_shaded(steps, x, y) != is_shaded(steps, x + 1, y)) == is_driven(steps, x, y, :north)
  claim (is_shaded(steps, x, y) != is_shaded(steps, x, y + 1)) == is_driven(steps, x, y, :west)
  claim (is_shaded(steps, x + 1, y) != is_shaded(steps, x + 1, y + 1))
    == is_driven(steps, x, y, :east)
  claim (is_shaded(steps, x, y + 1) != is_shaded(steps, x + 1, y + 1))
    == is_driven(steps, x, y, :south)

  shade_changes_to_the_south(steps, x + 1, y)
}

proof fn a_crossing_changes_the_shade(steps: [Step], at: Int) {
  require is_lap(steps) and 0 <= at < steps.size - 1
  claim (has_shade_on_left(steps, steps[at]) != has_shade_on_left(steps, steps[at + 1]))
    == is_crossed(steps, steps[at])

  the_other_sides(steps, at)
  shade_changes_at_the_road(steps, steps[at].cell.column, steps[at].cell.row)
}

proof fn approaches_differ(steps: [Step], i: Int, j: Int) {
  require is_lap(steps) and 0 <= i < steps.size and 0 <= j < steps.size
  require is_crossed(steps, steps[i]) and pass_at(steps[j]) == pass_at(steps[i]).partner()
  claim has_shade_on_left(steps, steps[i]) != has_shade_on_left(steps, steps[j])

  shade_changes_at_the_road(steps, steps[i].cell.column, steps[i].cell.row)
}

proof fn shade_counts_the_passes(steps: [Step], count: Int) {
  require is_lap(steps) and 0 <= count < steps.size
  claim (passes(steps, count).size % 2 == 0)
    == (has_shade_on_left(steps, steps[count]) == has_shade_on_left(steps, steps[0]))

  if count > 0 {
    shade_counts_the_passes(steps, count - 1)
    a_crossing_changes_the_shade(steps, count - 1)
  }
}

// Which step makes one of the passes.
spec fn step_of(steps: [Step], count: Int, at: Int) -> Int {
  require 0 <= count <= steps.size and 0 <= at < passes(steps, count).size
  claim 0 <= result < count and passes(steps, result).size == at
  claim is_crossed(steps, steps[result]) and pass_at(steps[result]) == passes(steps, count)[at]

  if at < passes(steps, count - 1).size { step_of(steps, count - 1, at) } else { count - 1 }
}

proof fn passes_are_evenly_spaced(steps: [Step]) {
  require is_lap(steps)
  claim is_evenly_spaced(passes(steps, steps.size))

  drive = passes(steps, steps.size)
  prove every i in 0..drive.size {
    every j in 0..drive.size {
      if drive[j] == drive[i].partner() { (i + j) % 2 == 1 }
    }
  } by {
    (first, second) = (step_of(steps, steps.size, i), step_of(steps, steps.size, j))
    approaches_differ(steps, first, second)
    shade_counts_the_passes(steps, first)
    shade_counts_the_passes(steps, second)
  }
}
