// Laying a road by dragging across the country.
import ./board { Board, Cell }
import ./geometry { Point, middle_in_cells }
import ./laying { lay_road }
import ./overlap { Visit }
import ./route { Stop, fitted }
import ./tile { Side }
import ./weaving { woven }

// The pointer has to get this far from a cell's middle to leave it. That's a little past the edge,
// so an unsteady hand doesn't lay zigzags.
const reach = 0.62

// The pointer is followed in hops no longer than this, however far it jumps.
const hop = 0.02

// This close to a cell's middle counts as on it.
const leeway = 0.1

// A drag that runs on past its start may miss this many of its first cells.
const lead_in = 2

// The cells that a drag has been through. Each is next to the one before. Points are in cells.
pub type Stroke {
  pub readonly cells: List<Cell>,
  // For each of those, the nearest that the pointer came to its middle.
  passed: List<Point>,
  pub readonly pressed: Point,
  pointer: Point,
} where cells.size > 0

pub fn Stroke.new(start: Cell, at: Point? = none) -> Stroke {
  pressed = at else middle_in_cells(start)
  Stroke { cells: [start], passed: [pressed], pressed, pointer: pressed }
}

pub fn Stroke.head(self) -> Cell { @cells[@cells.size - 1] }
pub fn Stroke.has_moved(self) -> Bool { @cells.size > 1 }

pub fn Stroke.turns_back(self, side: Side) -> Bool {
  @has_moved() and @head().neighbor(side) == @cells[@cells.size - 2]
}

// Going back the way that it came takes the road up again. Returns false at the border.
pub fn Stroke.step(edit self, side: Side, at: Point? = none) -> Bool {
  next = @head().neighbor(side) else return false
  if @turns_back(side) {
    @back_up()
  } else {
    @cells.push(next)
    @passed.push(at else middle_in_cells(next))
  }

  true
}

fn Stroke.back_up(edit self) {
  _ = @cells.pop()
  _ = @passed.pop()
}

// Follows the pointer in a straight line. A quick one may be several cells ahead.
pub fn Stroke.chase(edit self, x: F64, y: F64) {
  from = copy @pointer
  @pointer = Point { x: x.clamp(0.0, F64(board.columns)), y: y.clamp(0.0, F64(board.rows)) }
  hops = ((@pointer - from).length() / hop).to_int_clamped() + 1
  for i in 1..=hops { @hop_to(from.mix(@pointer, F64(i) / F64(hops))) }
}

fn Stroke.hop_to(edit self, point: Point) {
  offset = point - middle_in_cells(@head())
  if offset.max_abs_component() > reach {
    _ = @step(heading(offset), at: point)
  } else if offset.length() < @miss(@cells.size - 1) {
    @passed[@cells.size - 1] = point
  }
}

// A tie is settled with room to spare, so a true diagonal makes even stairs despite rounding.
fn heading(offset: Point) -> Side {
  if offset.x.abs() > offset.y.abs() + 0.05 {
    return if offset.x > 0.0 { :east } else { :west }
  }

  if offset.y > 0.0 { :south } else { :north }
}

// How far the pointer was from the middle of one of the cells.
fn Stroke.miss(self, i: Int) -> F64 { (@passed[i] - middle_in_cells(@cells[i])).length() }

// Whether it went from middle to middle of its cells, as the keys do.
fn Stroke.is_ruled(self) -> Bool {
  (@pressed - middle_in_cells(@cells[0])).length() < leeway
    and List.filled_by(@cells.size, i => @miss(i)).all(miss => miss < leeway)
}

// The stroke carried on to its first cell, if that makes a loop and doesn't just take it all up.
pub fn Stroke.brought_home(self) -> Stroke {
  // If it's just past its start already, a chase back could put a curl in the road.
  if @lap() is not none { return self }
  var home = self
  if @cells.last_items(3).has(@cells[0]) {
    while home.head() != @cells[0] { home.back_up() }
  } else {
    target = middle_in_cells(@cells[0])
    home.chase(target.x, target.y)
  }

  if home.has_moved() { home } else { self }
}

// The crossings on the `older` map aren't woven.
pub fn Stroke.laid_on(self, before: Board, older: Board) -> Board {
  if not @has_moved() { return before }

  var after = before
  if @is_ruled() {
    lay_road(edit after, @cells.map(cell => Stop { cell, link: :fixed }), false)
  } else if @lap() is some((from, to)) {
    visits = List.filled_by(to - from + 1, i => @visit(from + i % (to - from)))
    lay_road(edit after, fitted(visits, true, before), true)
  } else {
    var visits = List.filled_by(@cells.size, i => @visit(i))
    (visits[0].point, visits[@cells.size - 1].point) = (@pressed, @pointer)
    lay_road(edit after, fitted(visits, false, before), false)
  }

  woven(after, older)
}

fn Stroke.visit(self, i: Int) -> Visit { Visit { cell: @cells[i], point: @passed[i] } }

// If it comes back to its start, this gives the first and last places of the loop in its cells. It
// leaves out any that run on round the loop, since they wouldn't be shifted with it.
fn Stroke.lap(self) -> (Int, Int)? {
  for first in 0..=lead_in {
    for again in first + 1..@cells.size {
      if not @goes_round_again(first, again) { continue }

      // A press near a cell's edge may leave and come back by the same side.
      var from = first, to = again
      while @cells[from + 1] == @cells[to - 1] { (from, to) = (from + 1, to - 1) }
      return (from, to)
    }
  }

  none
}

// Whether it repeats from `again` to its end what it did from `first`, but for a wobble.
fn Stroke.goes_round_again(self, first: Int, again: Int) -> Bool {
  // A small trefoil goes round twice too, so only half a lap counts as running on.
  extra = @cells.size - 1 - again
  if @cells[again] != @cells[first] or 2 * extra > again - first { return false }

  // One that stops against its own side hasn't closed, unless it has just come by its start.
  if extra == 0 { return first == 0 or @comes_near(@pressed, again - 1) }
  for i in 1..=extra {
    if not @cells[again + i].is_beside(@cells[first + i]) { return false }
  }

  @head() == @cells[first + extra] or @comes_near(@pointer, first + extra)
}

// Whether the pointer passed close to a point, in one of the cells or in those before and after it.
fn Stroke.comes_near(self, point: Point, i: Int) -> Bool {
  @passed[i - 1..=i + 1].any(other => (other - point).length() < reach)
}
