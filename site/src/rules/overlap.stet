// Where a drag's cells run along a road. The player may mean to follow that road, but a drag that
// only passes across it on a slant does this too, since its cells form stairs.
import ./board { Board, Cell, cells, side_between }
import ./geometry { Point }
import ./stroke { Visit }
import ./tile { Side, opposite }

// An end of a drag that's this far to the side of a road isn't on it.
const verge = 0.3

// A drag that keeps to a road round this many bends is following it, even on a slant.
const telling_bends = 4

// A drag that runs straight on where the road turns is held to about 11 degrees.
const steepness_without_a_turn = 0.5

// A step from one visit to the next.
type Leg {
  side: Side,
  // How far the pointer really moved that way. It's 1 along a row, and less on a slant.
  advance: F64,
  // How far it moved sideways, or 1 if it hardly advanced. It's the worst of the passes so far.
  skew: F64,
  // If a road is already there, this is how it goes on from the step's first cell, and its second.
  road_behind: Side?,
  road_ahead: Side?,
  // Whether that road came the same way as the step before.
  keeps_to_road: Bool,
}

fn Leg.is_on_road(self) -> Bool { @road_behind is not none or @road_ahead is not none }

fn direction(side: Side) -> Point { Point { x: F64(side.dx), y: F64(side.dy) } }

// For each step, whether it follows an older road or an earlier part of the drag. A loop's last
// visit is its first again.
pub fn followed_steps(visits: [Visit], is_loop: Bool, land: Board) -> List<Bool> {
  legs = legs_of(visits, land)
  var followed = List<Bool>()
  while followed.size < legs.size {
    from = followed.size
    var to = from + 1
    while to < legs.size and legs[to].keeps_to_road { to += 1 }
    followed.grow_to(to, legs[from].is_on_road() and is_followed(visits, legs, is_loop, from, to))
  }

  followed
}

// A drag that only passes across a road may begin or end in that road's cell, off to one side. This
// takes such an end on to the next cell, where there's room for it.
pub fn with_ends_clear(visits: [Visit], land: Board) -> List<Visit> {
  (legs, followed) = (legs_of(visits, land), followed_steps(visits, false, land))
  var cleared = visits.list()
  for (leg, end, place) in [(legs.size - 1, legs.size, visits.size), (0, 0, 0)] {
    if not legs[leg].is_on_road() or followed[leg] { continue }
    if aside(visits[end], legs[leg].side) is some(visit) { cleared.insert(place, visit) }
  }

  cleared
}

// The visit moved into the cell that the pointer was nearer to, at right angles to a step.
fn aside(visit: Visit, step: Side) -> Visit? {
  flanks = Side.all.filter(side => side != step and side != opposite(step))
  side = try flanks.first_where(flank => visit.offset().dot(direction(flank)) > 0.0)
  Visit { ..visit, cell: try visit.cell.neighbor(side) }
}

fn legs_of(visits: [Visit], land: Board) -> List<Leg> {
  var exits = Map<(Cell, Side), Side>(), skews = Map<Int, F64>(), legs = List<Leg>()
  for cell in cells {
    for strand in land.at(cell).strands() { join(edit exits, cell, strand.from, strand.to) }
  }

  for i in 1..visits.size {
    (here, next) = (visits[i - 1], visits[i])
    (side, moved) = (here.cell.side_toward(next.cell), next.point - here.point)
    entry = legs.last().map(leg => opposite(leg.side))
    edit skew = skews.get_or_insert(side_between(here.cell, next.cell), 0.0)
    advance = moved.dot(direction(side))
    skew = max(skew, if advance > 0.5 { moved.cross(direction(side)).abs() } else { 1.0 })
    legs.push(Leg {
      side,
      advance,
      skew,
      road_behind: exits.get((here.cell, side)),
      road_ahead: exits.get((next.cell, opposite(side))),
      keeps_to_road: entry is some(way_in) and exits.get((here.cell, way_in)) == side,
    })

    if entry is some(way_in) { join(edit exits, here.cell, way_in, side) }
  }

  legs
}

fn join(edit exits: Map<(Cell, Side), Side>, cell: Cell, one: Side, other: Side) {
  exits[(cell, one)] = other
  exits[(cell, other)] = one
}

// Judges the legs in from..to, which all keep to one road.
fn is_followed(visits: [Visit], legs: [Leg], is_loop: Bool, from: Int, to: Int) -> Bool {
  (first, last) = (legs[from], legs[to - 1])
  (is_start, is_end) = (not is_loop and from == 0, not is_loop and to == legs.size)

  // It comes and goes by the road's loose ends, so it cuts nothing.
  if (is_start or first.road_behind is none) and (is_end or last.road_ahead is none) { return true }
  bends = legs[from..to].chunks_by(leg => leg.side).size - 1
  if is_start and (bends > 0 or is_on_line(visits[from], first.side)) { return true }
  if is_end and (bends > 0 or is_on_line(visits[to], last.side)) { return true }
  if bends >= telling_bends { return true }

  // This is one tread of the road's own stairs, so it's the road that's on a slant.
  is_tread = first.road_behind is some(side)
    and last.road_ahead == opposite(side)
    and side != opposite(first.side)
  if is_tread and bends == 0 and to - from <= 2 { return false }

  // On a steady slant, the pointer drifts across the road all the way. One that follows it holds
  // much truer than that, for how steeply it turned on or off.
  (before, after) = (legs[(from - 1).floor_mod(legs.size)], legs[to % legs.size])
  var turns = List<F64>()
  if not is_start and before.side != first.side { turns.push(min(before.advance, first.advance)) }
  if not is_end and after.side != last.side { turns.push(min(after.advance, last.advance)) }
  steepness = turns.max_by(turn => turn.ordered_bits()) else steepness_without_a_turn
  true_legs = legs[from..to].count(leg => leg.skew < 0.4 * steepness)
  2 * true_legs >= to - from
}

fn is_on_line(visit: Visit, side: Side) -> Bool {
  visit.offset().cross(direction(side)).abs() < verge
}
