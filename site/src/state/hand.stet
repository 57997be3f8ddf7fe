// The tool in the player's hand, and what they're in the middle of doing with it. The map only
// changes when a gesture ends, so one that's interrupted leaves nothing behind.
import ../rules/board { Board, Cell }
import ../rules/geometry { Point, cell_size, middle }
import ../rules/gesture { Gesture }
import ../rules/tile { Side }
import ../rules/tools { Tool }
import ./country

// This stands in for a pointer's id when the keys make a gesture.
const keyboard = -1

pub var tool = Tool.draw
pub var cursor = Cell(board.columns / 2, board.rows / 2)
var gesture: Gesture? = none

// The map as it would be if the gesture ended now, unless it's still only a tap.
pub live preview: Board = match @gesture {
  some(drag) if not drag.is_tap() => drag.outcome(country.land, @tool)
  else => country.land
}

pub fn pick(next: Tool) {
  cancel()
  @tool = next
}

pub fn cancel() { @gesture = none }

// The points here are measured in cells. A second finger is ignored.
pub fn press(pointer: Int, at: Point) {
  if @gesture is some(other) and other.pointer != pointer { return }
  cell = Cell(at.x.to_int_clamped(0, board.columns - 1), at.y.to_int_clamped(0, board.rows - 1))
  @gesture = Gesture(pointer, cell)
}

pub fn move(pointer: Int, to: Point) {
  if edit @gesture is some(drag) and drag.pointer == pointer { drag.chase(to.x, to.y) }
}

pub fn release(pointer: Int) {
  ended = @gesture else return
  if ended.pointer != pointer { return }
  @cursor = ended.stroke.head()
  finish(ended)
  cancel()
}

fn finish(ended: Gesture) {
  used = @tool
  country.build(land => ended.outcome(land, used))
}

pub fn interrupt(pointer: Int) {
  if @gesture?.pointer == pointer { cancel() }
}

pub fn move_cursor(side: Side) { @cursor = @cursor.neighbor(side) else @cursor }

pub fn tap_cursor() { finish(Gesture(keyboard, @cursor)) }

// Does what a drag of one cell would.
pub fn drag_cursor(side: Side) {
  next = @cursor.neighbor(side) else return
  press(keyboard, middle(@cursor) / cell_size)
  move(keyboard, middle(next) / cell_size)
  release(keyboard)
}
