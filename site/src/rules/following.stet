// Where a drag's cells run along a road. The player may mean to follow that road, but a drag that
// only passes across it on a slant does this too, since its cells form stairs.
import ./board { Board, Cell, cells, side_between }
import ./closing { Course }
import ./geometry { Point }
import ./stroke { Visit }
import ./tile { Side, opposite }

// An end of a drag that's this far to the side of a road isn't on it.
const verge = 0.3

// A drag that keeps to a road round this many bends is following it, even on a slant.
const telling_bends = 4

// A leg is level if its skew is under this share of how steeply the drag turned onto the road or
// off it. On a steady slant the two are alike, since the pointer drifts sideways all the way.
const level_share = 0.4

// With no turn to go by, a level leg is held to this skew, which is about 11 degrees.
const level_skew = 0.2

// A step from one visit to the next.
type Leg {
  side: Side,
  // How far the pointer really moved that way. It's 1 along a row, and less on a slant.
  advance: F64,
  // How far it moved sideways, or 1 if it hardly advanced. It's the worst of the passes so far.
  skew: F64,
  // If a road is already there, this is how it goes on from the step's first cell, and its second.
  road_behind: Side?,
  road_ahead: Side?,
  // Whether that road came the same way as the step before.
  keeps_to_road: Bool,
}

// Some legs in a row that keep to one road. They follow it or pass across it all together.
type Stretch { legs: [Leg], bends: Int, first: End, last: End }

// An end of a stretch has its leg, the way that the road goes on, and what the drag does past it.
type End { leg: Leg, road: Side?, beyond: Beyond }
type Beyond = stops(Visit) | goes_on(Leg)

fn Leg.is_on_road(self) -> Bool { @road_behind is not none or @road_ahead is not none }

fn direction(side: Side) -> Point { Point { x: F64(side.dx), y: F64(side.dy) } }

// For each step, whether it follows an older road or an earlier part of the drag.
pub fn followed_steps(course: Course, land: Board) -> List<Bool> {
  legs = legs_of(course.visits, land)
  var followed = List<Bool>()
  while followed.size < legs.size {
    from = followed.size
    var to = from + 1
    while to < legs.size and legs[to].keeps_to_road { to += 1 }
    followed.grow_to(to, legs[from].is_on_road() and stretch(course, legs, from, to).follows_road())
  }

  followed
}

// A drag that only passes across a road may begin or end in that road's cell, off to one side. This
// takes such an end on to the next cell, where there's room for it.
pub fn with_ends_clear(course: Course, land: Board) -> Course {
  if course.is_loop() { return course }
  visits = course.visits
  (legs, followed) = (legs_of(visits, land), followed_steps(course, land))
  var cleared = course
  for (leg, end, place) in [(legs.size - 1, legs.size, visits.size), (0, 0, 0)] {
    if not legs[leg].is_on_road() or followed[leg] { continue }
    if aside(visits[end], legs[leg].side) is some(visit) { cleared.visits.insert(place, visit) }
  }

  cleared
}

// The visit moved into the cell that the pointer was nearer to, at right angles to a step.
fn aside(visit: Visit, step: Side) -> Visit? {
  flanks = Side.all.filter(side => side != step and side != opposite(step))
  side = try flanks.first_where(flank => visit.offset().dot(direction(flank)) > 0.0)
  Visit { ..visit, cell: try visit.cell.neighbor(side) }
}

fn legs_of(visits: [Visit], land: Board) -> List<Leg> {
  var exits = Map<(Cell, Side), Side>(), skews = Map<Int, F64>(), legs = List<Leg>()
  for cell in cells {
    for strand in land.at(cell).strands() { join(edit exits, cell, strand.from, strand.to) }
  }

  for i in 1..visits.size {
    (here, next) = (visits[i - 1], visits[i])
    (side, moved) = (here.cell.side_toward(next.cell), next.point - here.point)
    entry = legs.last().map(leg => opposite(leg.side))
    edit skew = skews.get_or_insert(side_between(here.cell, next.cell), 0.0)
    advance = moved.dot(direction(side))
    skew = max(skew, if advance > 0.5 { moved.cross(direction(side)).abs() } else { 1.0 })
    legs.push(Leg {
      side,
      advance,
      skew,
      road_behind: exits.get((here.cell, side)),
      road_ahead: exits.get((next.cell, opposite(side))),
      keeps_to_road: entry is some(way_in) and exits.get((here.cell, way_in)) == side,
    })

    if entry is some(way_in) { join(edit exits, here.cell, way_in, side) }
  }

  legs
}

fn join(edit exits: Map<(Cell, Side), Side>, cell: Cell, one: Side, other: Side) {
  exits[(cell, one)] = other
  exits[(cell, other)] = one
}

fn stretch(course: Course, legs: [Leg], from: Int, to: Int) -> Stretch {
  var before = Beyond.goes_on(legs[(from - 1).floor_mod(legs.size)])
  var after = Beyond.goes_on(legs[to % legs.size])
  if not course.is_loop() and from == 0 { before = :stops(course.visits[from]) }
  if not course.is_loop() and to == legs.size { after = :stops(course.visits[to]) }
  Stretch {
    legs: legs[from..to],
    bends: legs[from..to].chunks_by(leg => leg.side).size - 1,
    first: End { leg: legs[from], road: legs[from].road_behind, beyond: before },
    last: End { leg: legs[to - 1], road: legs[to - 1].road_ahead, beyond: after },
  }
}

fn Stretch.follows_road(self) -> Bool {
  @cuts_nothing()
    or @begins_or_ends_along_road()
    or @bends >= telling_bends
    or (@runs_level() and not @is_tread())
}

// It comes and goes by the road's loose ends, or else goes no farther.
fn Stretch.cuts_nothing(self) -> Bool {
  [@first, @last].all(end => end.beyond is :stops(_) or end.road is none)
}

fn Stretch.begins_or_ends_along_road(self) -> Bool {
  [@first, @last].any(end => {
    end.beyond is :stops(visit) and (@bends > 0 or is_on_line(visit, end.leg.side))
  })
}

fn is_on_line(visit: Visit, side: Side) -> Bool {
  visit.offset().cross(direction(side)).abs() < verge
}

// At least half of its legs are level.
fn Stretch.runs_level(self) -> Bool {
  steepest = [@first, @last].filter_map(end => end.turn()).max_by(turn => turn.ordered_bits())
  most_skew = if steepest is some(turn) { level_share * turn } else { level_skew }
  2 * @legs.count(leg => leg.skew < most_skew) >= @legs.size
}

// How steeply the drag turns here, if it does. It's 1 for a square corner, and less on a slant.
fn End.turn(self) -> F64? {
  :goes_on(other) = @beyond else return none
  if other.side == @leg.side { none } else { min(other.advance, @leg.advance) }
}

// It's one tread of the road's own stairs. Then it's the road that's on a slant, and a level drag
// passes across it.
fn Stretch.is_tread(self) -> Bool {
  side = @first.road else return false
  @bends == 0
    and @legs.size <= 2
    and @last.road == opposite(side)
    and side != opposite(@first.leg.side)
}
