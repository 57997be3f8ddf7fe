// The tool in the player's hand, and what they're in the middle of doing with it. The map only
// changes when a gesture ends, so one that's interrupted leaves nothing behind.
import ../rules/board { Board, Cell }
import ../rules/gesture { Gesture, Position }
import ../rules/run { Run, carry_on, keyboard }
import ../rules/tile { Side }
import ../rules/tools { Tool }
import ./country

pub var tool = Tool.draw
pub var cursor = Cell(board.columns / 2, board.rows / 2)
var gesture: Gesture? = none
var key_run: Run? = none

// The map as it would be if the gesture ended now, unless it's still only a tap.
pub live preview: Board = match @gesture {
  some(drag) if not drag.is_tap() => drag.outcome(country.land, @tool, country.land)
  else => country.land
}

pub fn pick(next: Tool) {
  cancel()
  @key_run = none
  @tool = next
}

pub fn cancel() { @gesture = none }

// A second finger is ignored.
pub fn press(pointer: Int, at: Position) {
  if @gesture is some(other) and other.pointer != pointer { return }
  (x, y) = (at.in_cells.x, at.in_cells.y)
  cell = Cell(x.to_int_clamped(0, board.columns - 1), y.to_int_clamped(0, board.rows - 1))
  @gesture = Gesture(pointer, cell, origin: at.in_pixels, pressed: at.in_cells)
}

pub fn move(pointer: Int, to: Position) {
  if edit @gesture is some(drag) and drag.pointer == pointer { drag.chase(to) }
}

pub fn release(pointer: Int) {
  ended = @gesture else return
  if ended.pointer != pointer { return }
  @cursor = ended.end()
  finish(ended)
  cancel()
}

fn finish(ended: Gesture) {
  used = @tool
  country.build(land => ended.outcome(land, used, land))
}

pub fn interrupt(pointer: Int) {
  if @gesture?.pointer == pointer { cancel() }
}

pub fn move_cursor(side: Side) {
  @key_run = none
  @cursor = @cursor.neighbor(side) else @cursor
}

pub fn tap_cursor() { finish(Gesture(keyboard, @cursor)) }

// Takes the run of keys one cell farther. It's ignored during a press.
pub fn drag_cursor(side: Side) {
  if @gesture is not none { return }
  (so_far, from, used) = (@key_run, copy @cursor, @tool)
  @cursor = from.neighbor(side) else return
  @key_run = country.change(history => carry_on(edit history, so_far, from, side, used))
}
