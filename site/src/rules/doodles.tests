// Drags as a hand would make them, for other tests to use. Points are measured in cells.
import math
import random
import ./board { Board, Cell, cells }
import ./geometry { Point }
import ./gesture { Gesture, Position }
import ./road { closed_roads }

pub fn between(edit rng: random.Rng, low: F64, high: F64) -> F64 {
  low + (high - low) * rng.float()
}

pub fn polar(radius: F64, angle: F64) -> Point { Point { x: angle.cos(), y: angle.sin() } * radius }

// Presses on the first point, and lets go on the last. A field is so many pixels wide.
pub fn dragged(land: Board, trail: [Point], pixels: F64 = 65.0) -> Board {
  start = Cell(trail[0].x.to_int_clamped(), trail[0].y.to_int_clamped())
  var drag = Gesture(0, start, origin: trail[0] * pixels, pressed: trail[0])
  for point in trail[1..] { drag.chase(Position { in_cells: point, in_pixels: point * pixels }) }
  drag.outcome(land, :draw, land)
}

// The crossings and the determinant of the map's road, if it has just one, and that's closed.
pub fn sole_road(land: Board) -> (Int, Int)? {
  [road] = closed_roads(land) else return none
  if cells.any(cell => not land.loose_ends(cell).is_empty()) { return none }
  (road.crossing_count(), road.determinant())
}

// One lap, which begins anywhere on it, runs either way, and ends where it began.
pub fn oval(edit rng: random.Rng) -> List<Point> {
  (long, short) = (between(edit rng, 2.0, 3.0), between(edit rng, 1.3, 2.0))
  center = Point { x: between(edit rng, 3.5, 8.5), y: between(edit rng, 3.0, 4.0) }
  (turn, phase) = (polar(1.0, rng.float() * math.tau), rng.float() * math.tau)
  way = if rng.chance(0.5) { 1.0 } else { -1.0 }
  List.filled_by(101, i => {
    angle = phase + way * math.tau * F64(i) / 100.0
    center + Point { x: long * angle.cos(), y: short * angle.sin() }.rotate(turn)
  })
}
