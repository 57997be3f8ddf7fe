// The lemmas behind road.stet's claims.
part of road

// A car that has just left its trail can only meet it again at the start.
proof fn meets_only_the_start(steps: [Step], cell: Cell, entry: Side) {
  require is_trail(steps) and steps.size > 0 and leads_to(steps[steps.size - 1], cell, entry)
  require cell != steps[0].cell or entry != steps[0].entry
  claim every step in steps { not touches(step, cell, entry) }

  // Any other step there would have a neighbor that shares a side with the last step.
  prove every i in 0..steps.size - 1 { are_apart(steps[i], steps[steps.size - 1]) }
}

proof fn a_trail_is_short(steps: [Step]) {
  require is_trail(steps)
  claim steps.size <= 4 * cells.size

  pigeonhole_in_range(steps, step => 4 * step.cell.index() + Int(step.entry), 0, 4 * cells.size)
}

// Only two steps can share a crossing, so counting to two finds the other one.
proof fn a_crossing_has_two_steps(steps: [Step], step: Step) {
  require is_trail(steps) and steps.has(step) and step.level != :ground
  claim (steps.count(other => other.cell == step.cell) == 2) == is_crossed(steps, step)

  at = steps.find(step) else never
  if steps.find_where(other => other.cell == step.cell and other != step) is some(second) {
    prove every i in 0..steps.size { (steps[i].cell == step.cell) == (i == at or i == second) }
  }
}

// The drive has a pass for each step that's crossed, and no other.
proof fn passes_match_steps(steps: [Step], count: Int) {
  require is_trail(steps) and 0 <= count <= steps.size

  spec drive = passes(steps, count)
  claim every pass in drive {
    any i in 0..count { is_crossed(steps, steps[i]) and pass == pass_at(steps[i]) }
  }

  claim every i in 0..count {
    if is_crossed(steps, steps[i]) { drive.has(pass_at(steps[i])) }
  }

  claim drive.all_distinct(pass => pass)

  if count > 0 {
    passes_match_steps(steps, count - 1)
    prove every i in 0..count - 1 {
      steps[i].level == :ground or pass_at(steps[i]) != pass_at(steps[count - 1])
    } by {
      prove are_apart(steps[i], steps[count - 1])
    }
  }
}

proof fn passes_are_paired(steps: [Step]) {
  require is_trail(steps)
  claim is_paired(passes(steps, steps.size))

  passes_match_steps(steps, steps.size)
  prove every i in 0..steps.size {
    if is_crossed(steps, steps[i]) { passes(steps, steps.size).has(pass_at(steps[i]).partner()) }
  } by {
    j = steps.find_where(other => other.cell == steps[i].cell and other != steps[i]) else never
    prove are_apart(steps[i], steps[j])
  }
}

spec fn is_inland(cell: Cell) -> Bool {
  0 < cell.column < board.columns - 1 and 0 < cell.row < board.rows - 1
}

// The road leaves a crossing on all four sides, so the border has none. That leaves 50 cells.
proof fn passes_are_few(steps: [Step]) {
  require is_lap(steps)
  claim passes(steps, steps.size).size <= 100

  passes_match_steps(steps, steps.size)
  prove every i in 0..steps.size {
    if is_crossed(steps, steps[i]) { is_inland(steps[i].cell) }
  } by {
    j = steps.find_where(other => other.cell == steps[i].cell and other != steps[i]) else never
    prove are_apart(steps[i], steps[j])
  }

  pigeonhole_in_range(passes(steps, steps.size), inland_rank, 0, 100)
}

spec fn inland_rank(pass: Pass) -> Int {
  (column, row) = (pass.crossing % board.columns, pass.crossing / board.columns)
  2 * ((row - 1) * (board.columns - 2) + column - 1) + Int(pass.is_over)
}
