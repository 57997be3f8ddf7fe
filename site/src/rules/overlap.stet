// Where a drag's cells run along a road. The player may mean to follow that road, but a drag that
// only passes across it on a slant does this too, since its cells form stairs.
import ./board { Board, Cell, cells }
import ./geometry { Point, middle_in_cells }
import ./tile { Side, opposite }

// An end of a drag that's this far to the side of a road isn't on it.
const verge = 0.35

// A drag that keeps to a road round this many bends is following it, even on a slant.
const telling_bends = 4

// A cell that a drag went through, and where in it the pointer passed.
pub data Visit { cell: Cell, point: Point }

// A step from one visit to the next.
type Leg {
  side: Side,
  // How the pointer really moved, with x in the step's direction. It's (1, 0) along a row.
  travel: Point,
  // Whether a road was already there in the cell that it leaves, and in the one that it enters.
  leaves_road: Bool,
  enters_road: Bool,
  // Whether that road came the same way as the step before.
  keeps_to_road: Bool,
}

fn Leg.is_on_road(self) -> Bool { @leaves_road or @enters_road }

fn direction(side: Side) -> Point { Point { x: F64(side.dx), y: F64(side.dy) } }

// For each step, whether it follows an older road or an earlier part of the drag. A loop's last
// visit is its first again.
pub fn followed_steps(visits: [Visit], is_loop: Bool, land: Board) -> List<Bool> {
  legs = legs_of(visits, land)
  var followed = List<Bool>()
  while followed.size < legs.size {
    from = followed.size
    to = from + 1 + (legs[from + 1..].find_where(leg => not leg.keeps_to_road) else legs.size - from - 1)
    followed.grow_to(to, legs[from].is_on_road() and is_followed(visits, legs, is_loop, from, to))
  }

  followed
}

fn legs_of(visits: [Visit], land: Board) -> List<Leg> {
  var exits = Map<(Cell, Side), Side>(), legs = List<Leg>()
  for cell in cells {
    for strand in land.at(cell).strands() { join(edit exits, cell, strand.from, strand.to) }
  }

  for i in 1..visits.size {
    (here, next) = (visits[i - 1], visits[i])
    (side, moved) = (here.cell.side_toward(next.cell), next.point - here.point)
    entry = legs.last().map(leg => opposite(leg.side))
    legs.push(Leg {
      side,
      travel: Point { x: moved.dot(direction(side)), y: moved.cross(direction(side)) },
      leaves_road: exits.has((here.cell, side)),
      enters_road: exits.has((next.cell, opposite(side))),
      keeps_to_road: entry is some(way_in) and exits.get((here.cell, way_in)) == side,
    })

    if entry is some(way_in) { join(edit exits, here.cell, way_in, side) }
  }

  legs
}

fn join(edit exits: Map<(Cell, Side), Side>, cell: Cell, one: Side, other: Side) {
  exits[(cell, one)] = other
  exits[(cell, other)] = one
}

// Judges the legs in from..to, which all keep to one road.
fn is_followed(visits: [Visit], legs: [Leg], is_loop: Bool, from: Int, to: Int) -> Bool {
  (first, last) = (legs[from], legs[to - 1])
  (is_start, is_end) = (not is_loop and from == 0, not is_loop and to == legs.size)

  // It comes and goes by the road's loose ends, so it cuts nothing.
  if (is_start or not first.leaves_road) and (is_end or not last.enters_road) { return true }
  if is_start and is_on_line(visits[from], first.side) { return true }
  if is_end and is_on_line(visits[to], last.side) { return true }
  if legs[from..to].chunks_by(leg => leg.side).size > telling_bends { return true }

  // On a steady slant, the pointer drifts across the road all the way. One that follows it holds
  // much truer than that, for how steeply it turned on or off.
  (before, after) = (legs[(from - 1).floor_mod(legs.size)], legs[to % legs.size])
  var turns = List<F64>()
  if not is_start and before.side != first.side { turns.push(before.travel.x) }
  if not is_end and after.side != last.side { turns.push(after.travel.x) }
  steepness = turns.max_by(turn => turn.ordered_bits()) else 1.0
  true_legs = legs[from..to].count(leg => (leg.travel - direction(:east)).length() < steepness / 3.0)
  2 * true_legs >= to - from
}

fn is_on_line(visit: Visit, side: Side) -> Bool {
  (visit.point - middle_in_cells(visit.cell)).cross(direction(side)).abs() < verge
}
