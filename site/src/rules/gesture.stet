// What a tap or a drag does to the map, with each tool.
import ./board { Board, Cell }
import ./closing
import ./geometry { Point }
import ./laying { laid }
import ./stroke { Stroke, slip_pixels }
import ./tile { Side }
import ./tools { Tool, can_twist, is_twisted_at, tapped }

// Where a pointer is, on the map and on the screen.
pub data Position { in_cells: Point, in_pixels: Point }

pub type Gesture {
  pub readonly pointer: Int,
  pub readonly stroke: Stroke,
  // This keeps the cells that the stroke has backed out of, too.
  touched: Set<Cell>,
  // Where on the screen it went down, and whether it has ever been `slip_pixels` from there.
  origin: Point,
  has_strayed: Bool = false,
  // Whether it's back there now, as closing.stet judges.
  is_home: Bool = false,
}

pub fn Gesture.new(
  pointer: Int,
  start: Cell,
  origin: Point = Point.zero(),
  pressed: Point? = none,
) -> Gesture {
  claim result.stroke.start() == start and identical(result.origin, origin)
  claim not result.has_strayed

  Gesture { pointer, stroke: Stroke(start, pressed), touched: Set.of([start]), origin }
}

pub fn Gesture.is_tap(self) -> Bool { not @has_strayed or @touched.size == 1 }

// Where it leaves the cursor.
pub fn Gesture.end(self) -> Cell {
  claim if not @has_strayed { result == @stroke.start() }

  if @is_tap() { @stroke.start() } else { @stroke.head() }
}

pub fn Gesture.chase(edit self, to: Position) {
  claim @stroke.start() == old @stroke.start() and identical(@origin, old @origin)
  claim @has_strayed == (old @has_strayed or (to.in_pixels - @origin).length() >= 10.0)

  pixels = (to.in_pixels - @origin).length()
  if pixels >= slip_pixels { @has_strayed = true }
  @is_home = closing.is_home(@is_home, pixels, (to.in_cells - @stroke.pressed).length())
  @stroke.chase(to.in_cells.x, to.in_cells.y)
  for visit in @stroke.visits { @touched.add(visit.cell) }
}

// A key drags by a whole cell.
pub fn Gesture.step(edit self, side: Side) {
  @has_strayed = true
  if @stroke.step(side) { @touched.add(@stroke.head()) }
}

// `older` is the map as it was before this drag, or before the run of keys that it's part of.
pub fn Gesture.outcome(self, take land: Board, tool: Tool, older: Board) -> Board {
  // Wherever the pointer goes, Twist does nothing but twist the bend that was pressed.
  spec start = @stroke.start()
  claim if tool == :twist {
    if can_twist(land, start) { is_twisted_at(result, land, start) } else { result == land }
  }

  // A press that has stayed close is a tap where it went down, whichever cells it has slipped into.
  claim if not @has_strayed { result == tapped(land, start, tool) }

  if @is_tap() or tool == :twist { return tapped(land, @stroke.start(), tool) }
  if tool != :erase { return laid(@stroke, land, older, ends_at_home: @is_home) }
  for cell in @touched { land.put(cell, :meadow) }
  land
}
