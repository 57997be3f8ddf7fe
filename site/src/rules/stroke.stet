// Following the pointer from cell to cell. Points are measured in cells.
import ./board { Cell }
import ./geometry { Point, middle_in_cells }
import ./tile { Side }

// A hand that's aiming at one spot may miss it by this many pixels.
pub const slip_pixels = 10.0

// The pointer has to get this far from a cell's middle to leave it. That's a little past the edge,
// so an unsteady hand doesn't lay zigzags.
pub const reach = 0.62

// The pointer is followed in hops no longer than this, however far it jumps.
const hop = 0.02

// This close to a cell's middle counts as on it.
const leeway = 0.1

// A cell that a drag went through, and the nearest that the pointer came to its middle.
pub data Visit { cell: Cell, point: Point }

// From the cell's middle to the point.
pub fn Visit.offset(self) -> Point { @point - middle_in_cells(@cell) }

// The way that a drag has come. Each visit's cell is next to the one before.
pub type Stroke {
  pub readonly visits: List<Visit>,
  pub readonly pressed: Point,
  pub readonly pointer: Point,
} where visits.size > 0

pub fn Stroke.new(start: Cell, at: Point? = none) -> Stroke {
  pressed = at else middle_in_cells(start)
  Stroke { visits: [Visit { cell: start, point: pressed }], pressed, pointer: pressed }
}

pub fn Stroke.start(self) -> Cell { @visits[0].cell }
pub fn Stroke.head(self) -> Cell { @visits[@visits.size - 1].cell }
pub fn Stroke.has_moved(self) -> Bool { @visits.size > 1 }

// Whether it went from middle to middle of its cells, as the keys do.
pub fn Stroke.is_ruled(self) -> Bool {
  (@pressed - middle_in_cells(@start())).length() < leeway
    and @visits.all(visit => visit.offset().length() < leeway)
}

pub fn Stroke.turns_back(self, side: Side) -> Bool {
  @has_moved() and @head().neighbor(side) == @visits[@visits.size - 2].cell
}

// Going back the way that it came takes the road up again. Returns false at the border.
pub fn Stroke.step(edit self, side: Side, at: Point? = none) -> Bool {
  next = @head().neighbor(side) else return false
  if @turns_back(side) {
    @back_up()
  } else {
    @visits.push(Visit { cell: next, point: at else middle_in_cells(next) })
  }

  true
}

pub fn Stroke.back_up(edit self) {
  require @has_moved()

  _ = @visits.pop()
}

// Follows the pointer in a straight line. A quick one may be several cells ahead.
pub fn Stroke.chase(edit self, x: F64, y: F64) {
  from = copy @pointer
  @pointer = Point { x: x.clamp(0.0, F64(board.columns)), y: y.clamp(0.0, F64(board.rows)) }
  hops = ((@pointer - from).length() / hop).to_int_clamped() + 1
  for i in 1..=hops { @hop_to(from.mix(@pointer, F64(i) / F64(hops))) }
}

fn Stroke.hop_to(edit self, point: Point) {
  offset = point - middle_in_cells(@head())
  last = @visits.size - 1
  if offset.max_abs_component() > reach {
    _ = @step(heading(offset), at: point)
  } else if offset.length() < @visits[last].offset().length() {
    @visits[last].point = point
  }
}

// A tie is settled with room to spare, so a true diagonal makes even stairs despite rounding.
fn heading(offset: Point) -> Side {
  if offset.x.abs() > offset.y.abs() + 0.05 {
    return if offset.x > 0.0 { :east } else { :west }
  }

  if offset.y > 0.0 { :south } else { :north }
}
