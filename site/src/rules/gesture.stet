// What a tap or a drag does to the map, with each tool.
import ./board { Board, Cell }
import ./stroke { Stroke }
import ./tools { Tool, can_twist, is_twisted_at, tapped }

// `touched` keeps the cells that the stroke has backed out of, too.
pub type Gesture { pub readonly pointer: Int, pub readonly stroke: Stroke, touched: Set<Cell> }

pub fn Gesture.new(pointer: Int, start: Cell) -> Gesture {
  Gesture { pointer, stroke: Stroke(start), touched: Set.of([start]) }
}

pub fn Gesture.is_tap(self) -> Bool { @touched.size == 1 }

// The point is measured in cells.
pub fn Gesture.chase(edit self, x: F64, y: F64) {
  @stroke.chase(x, y)
  for cell in @stroke.cells { @touched.add(cell) }
}

pub fn Gesture.outcome(self, take land: Board, tool: Tool) -> Board {
  // Wherever the pointer goes, Twist does nothing but twist the bend that was pressed.
  spec start = @stroke.cells[0]
  claim if tool == :twist {
    if can_twist(land, start) { is_twisted_at(result, land, start) } else { result == land }
  }

  if @is_tap() or tool == :twist { return tapped(land, @stroke.cells[0], tool) }
  if tool != :erase { return @stroke.laid_on(land) }
  for cell in @touched { land.put(cell, :meadow) }
  land
}
