// Where things are in the picture. x runs east and y runs south.
import math
import vectors { Vec2 }
import ./board { Cell }
import ./road { Step }
import ./tile { Side, opposite }

pub type Point = Vec2<F64>

pub const cell_size = 100.0
pub const land_width = F64(board.columns) * cell_size
pub const land_height = F64(board.rows) * cell_size
pub const sky_height = 400.0

pub fn middle(cell: Cell) -> Point { middle_in_cells(cell) * cell_size }

pub fn middle_in_cells(cell: Cell) -> Point {
  Point { x: F64(cell.column) + 0.5, y: F64(cell.row) + 0.5 }
}

// From the middle of a tile to the middle of one of its sides.
pub fn edge(side: Side) -> Point {
  Point { x: F64(side.dx), y: F64(side.dy) } * (cell_size / 2.0)
}

// The SVG transform that puts a drawing in a cell.
pub fn move_to(cell: Cell) -> Text { "translate({middle(cell).x} {middle(cell).y})" }

// The point on the road's center line that's this fraction of the way through a step.
pub fn along(step: Step, fraction: F64) -> Point {
  (from, to) = (edge(step.entry), edge(step.exit))
  if step.exit == opposite(step.entry) { return middle(step.cell) + from.mix(to, fraction) }

  // A bend is a quarter of a circle around the tile's corner.
  angle = fraction * math.pi / 2.0
  middle(step.cell) + from * (1.0 - angle.sin()) + to * (1.0 - angle.cos())
}
