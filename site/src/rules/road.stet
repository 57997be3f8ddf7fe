// Following the tiles, to find the roads that have closed into loops.
import ./board { Board, Cell, cells }
import ./determinant { determinant, knot_determinant, untwisting_changes_nothing }
import ./jones { SignedPass, jones, signed }
import ./knot_table { Knot, most_crossings_listed }
import ./slack { slides_to, without_slack }
import ./tile { Level, Side, opposite }
import ./twists { Pass, is_evenly_spaced, is_new_to, is_paired, untwist, untwisted, with_twist }
import ./verdict { Verdict, judge }

part proofs/lap, proofs/shading

// One trip through one tile.
pub data Step { cell: Cell, entry: Side, exit: Side, level: Level }

// One lap of a closed road.
pub type Road { pub readonly steps: List<Step> }
  claim is_lap(@steps)

spec fn is_lap(steps: [Step]) -> Bool {
  is_trail(steps)
    and steps.size > 0
    and leads_to(steps[steps.size - 1], steps[0].cell, steps[0].entry)
}

// Each step leads to the next, and no stretch is driven twice.
spec fn is_trail(steps: [Step]) -> Bool {
  (every step in steps {
    step.exit != step.entry and (step.level == :ground or step.exit == opposite(step.entry))
  })
    and (every i in 1..steps.size { leads_to(steps[i - 1], steps[i].cell, steps[i].entry) })
    and (every i, a in steps {
      every j, b in steps { i == j or are_apart(a, b) }
    })
}

spec fn leads_to(step: Step, cell: Cell, entry: Side) -> Bool {
  entry == opposite(step.exit)
    and cell.column == step.cell.column + step.exit.dx
    and cell.row == step.cell.row + step.exit.dy
}

spec fn touches(step: Step, cell: Cell, side: Side) -> Bool {
  step.cell == cell and (step.entry == side or step.exit == side)
}

// Two steps in one tile use different sides, and either they're bends or one is over the other.
spec fn are_apart(a: Step, b: Step) -> Bool {
  if a.cell != b.cell { return true }
  if touches(a, b.cell, b.entry) or touches(a, b.cell, b.exit) { return false }
  match a.level {
    :ground => b.level == :ground and a.exit != opposite(a.entry)
    :over => b.level == :under
    :under => b.level == :over
  }
}

spec fn lies_on(board: Board, steps: [Step]) -> Bool {
  every step in steps {
    tile = board.at(step.cell)
    tile.exit(step.entry) == step.exit and tile.level(step.entry) == step.level
  }
}

// The closed roads, in the reading order of their first tiles.
pub fn closed_roads(board: Board) -> List<Road> {
  claim every road in result { lies_on(board, road.steps) }
  claim never panics
  claim terminates

  var roads = List<Road>(), driven = Set<(Cell, Side)>()
  for cell in cells {
    for strand in board.at(cell).strands() {
      if driven.has((cell, strand.from)) { continue }
      if follow(board, cell, strand.from, edit driven) is some(road) { roads.push(road) }
    }
  }

  roads
}

// Drives until the car is back where it began, or gives none if the road runs out first.
fn follow(board: Board, start: Cell, start_side: Side, edit driven: Set<(Cell, Side)>) -> Road? {
  claim if result is some(road) { lies_on(board, road.steps) }

  var steps = List<Step>(), cell = start, entry = start_side
  loop {
    invariant is_trail(steps) and lies_on(board, steps)
    invariant every step in steps { not touches(step, cell, entry) }
    invariant if steps.last() is some(last) {
      leads_to(last, cell, entry) and steps[0].cell == start and steps[0].entry == start_side
    } else {
      cell == start and entry == start_side
    }

    decreases 4 * cells.size - steps.size

    proof a_trail_is_short(steps)
    tile = board.at(cell)
    exit = try tile.exit(entry)
    steps.push(Step { cell, entry, exit, level: tile.level(entry) })
    driven.add((cell, entry))
    driven.add((cell, exit))
    cell = try cell.neighbor(exit)
    entry = opposite(exit)
    if cell == start and entry == start_side { return Road { steps } }
    proof meets_only_the_start(steps, cell, entry)
  }
}

// A crossing is only part of a road's knot if both of its strands belong to that road.
pub fn Road.crosses_itself(self, step: Step) -> Bool {
  step.level != :ground and @steps.count(other => other.cell == step.cell) == 2
}

pub fn Road.crosses_another(self) -> Bool {
  @steps.any(step => step.level != :ground and not @crosses_itself(step))
}

spec fn is_crossed(steps: [Step], step: Step) -> Bool {
  step.level != :ground and any other in steps { other.cell == step.cell and other != step }
}

spec fn pass_at(step: Step) -> Pass {
  Pass { crossing: step.cell.index(), is_over: step.level == :over }
}

// The passes that the first `count` steps make over and under the lap's other steps.
spec fn passes(steps: [Step], count: Int) -> [Pass] {
  require 0 <= count <= steps.size

  if count == 0 { return [] }
  step = steps[count - 1]
  if is_crossed(steps, step) {
    passes(steps, count - 1) + [pass_at(step)]
  } else {
    passes(steps, count - 1)
  }
}

pub fn Road.drive(self) -> List<Pass> {
  claim result == passes(@steps, @steps.size)
  claim is_paired(result) by { passes_are_paired(@steps) }
  claim is_evenly_spaced(result) by { passes_are_evenly_spaced(@steps) }
  claim result.size <= 100 by { passes_are_few(@steps) }

  prove every step in @steps { @crosses_itself(step) == is_crossed(@steps, step) } by {
    if step.level != :ground { a_crossing_has_two_steps(@steps, step) }
  }

  prove every n in 0..=@steps.size {
    @steps[..n].filter(step => @crosses_itself(step)).map(pass_at) == passes(@steps, n)
  }

  own = @steps.filter(step => @crosses_itself(step))
  own.map(step => Pass { crossing: step.cell.index(), is_over: step.level == :over })
}

pub fn Road.determinant(self) -> Int {
  // On any road that fits the map, nothing overflows and every crossing has its underpass.
  claim never panics
  claim terminates

  // It's the textbook's number for all of the road's crossings, with the twists left in.
  claim result == knot_determinant(@drive()) by { untwisting_changes_nothing(@drive()) }

  determinant(@drive())
}

// The crossings of its own at which the lower strand comes from the right, as seen from the upper.
pub fn Road.right_handed(self) -> List<Int> {
  bridges = @steps.filter(step => step.level == :over)
  bridges
    .filter(top => @steps.any(below => below.cell == top.cell and goes_left(top, below)))
    .map(top => top.cell.index())
}

fn goes_left(top: Step, below: Step) -> Bool {
  below.exit.dx == top.exit.dy and below.exit.dy == -top.exit.dx
}

pub fn Road.crossing_count(self) -> Int { @drive().size / 2 }

// How many of the crossings are simple twists.
pub fn Road.twist_count(self) -> Int { @crossing_count() - untwist(@drive()).size / 2 }

// How many are left once all the slack is out.
pub fn Road.left_count(self) -> Int { without_slack(@drive()).size / 2 }

// The lap over those crossings, with the hand of each.
pub fn Road.passes_left(self) -> List<SignedPass> {
  signed(without_slack(@drive()), @right_handed())
}

pub fn Road.verdict(self) -> Verdict {
  spec left = without_slack(@drive())
  claim result == judge(@determinant(), signed(left, @right_handed()))

  // It's only a plain ring if every crossing can be slid out.
  claim if result == :plain_ring { slides_to(untwisted(@drive()), []) }

  // It's only named if what it slides to has at most seven crossings, and that knot's numbers.
  claim if result.knot() is some(knot) {
    slides_to(untwisted(@drive()), left)
      and left.size / 2 <= 7
      and knot.determinant == knot_determinant(@drive())
      and knot.has_polynomial(jones(signed(left, @right_handed())))
  }

  judge(@determinant(), @passes_left())
}

// Adding a simple twist never changes a road's name, or anything else in its verdict. The old
// crossings have to keep their hands, and the new one may have either.
pub proof fn twist_keeps_the_name(plain: Road, twisted: Road, at: Int, pass: Pass) {
  spec drive = plain.drive()

  require 0 <= at <= drive.size and is_new_to(drive, pass)
  require twisted.drive() == with_twist(drive, at, pass)
    or twisted.drive() == [pass] + drive + [pass.partner()]
  require every other in drive {
    twisted.right_handed().has(other.crossing) == plain.right_handed().has(other.crossing)
  }

  claim twisted.verdict() == plain.verdict()

  twists.twist_comes_out(drive, at, pass)
  twists.twist_at_start_comes_out(drive, pass)
  slack.twists_come_out_first(drive, twisted.drive())
  prove twisted.determinant() == plain.determinant()
  prove twisted.passes_left() == plain.passes_left()
}

// This spares a large road its determinant, which is slow.
pub fn Road.knot(self) -> Knot? {
  claim result == @verdict().knot()

  if @left_count() > most_crossings_listed { none } else { @verdict().knot() }
}
