// Drags as a hand would make them, for other tests to use. Points are measured in cells.
import math
import random
import ./board { Board, Cell, cells }
import ./geometry { Point }
import ./gesture { Gesture, Position }
import ./road { closed_roads }

pub fn between(edit rng: random.Rng, low: F64, high: F64) -> F64 {
  low + (high - low) * rng.float()
}

pub fn polar(radius: F64, angle: F64) -> Point { Point { x: angle.cos(), y: angle.sin() } * radius }

// Presses on the first point, and lets go on the last. A field is so many pixels wide.
pub fn dragged(land: Board, trail: [Point], pixels: F64 = 65.0) -> Board {
  start = Cell(trail[0].x.to_int_clamped(), trail[0].y.to_int_clamped())
  var drag = Gesture(0, start, origin: trail[0] * pixels, pressed: trail[0])
  for point in trail[1..] {
    drag.chase(Position { in_cells: point, in_pixels: point * pixels })
  }

  drag.outcome(land, :draw, land)
}

// The crossings and the determinant of the map's road, if it has just one, and that's closed.
pub fn sole_road(land: Board) -> (Int, Int)? {
  [road] = closed_roads(land) else return none
  if cells.any(cell => not land.loose_ends(cell).is_empty()) { return none }
  (road.crossing_count(), road.determinant())
}

// One lap, which begins anywhere on it, runs either way, and ends where it began.
pub fn oval(edit rng: random.Rng) -> List<Point> {
  (long, short) = (between(edit rng, 2.0, 3.0), between(edit rng, 1.3, 2.0))
  center = Point { x: between(edit rng, 3.5, 8.5), y: between(edit rng, 3.0, 4.0) }
  (turn, phase) = (polar(1.0, rng.float() * math.tau), rng.float() * math.tau)
  way = if rng.chance(0.5) { 1.0 } else { -1.0 }
  List.filled_by(101, i => {
    angle = phase + way * math.tau * F64(i) / 100.0
    center + Point { x: long * angle.cos(), y: short * angle.sin() }.rotate(turn)
  })
}

pub table Doodle | crossings: Int | determinant: Int {
  eight          | 1              | 1
  slim_eight     | 1              | 1
  trefoil        | 3              | 3
  round_trefoil  | 3              | 3
}

fn Doodle.at(self, t: F64) -> Point {
  match self {
    :eight => Point { x: t.sin(), y: 0.55 * (2.0 * t).sin() }
    :slim_eight => Point { x: t.cos(), y: t.sin() * t.cos() } / (1.0 + t.sin() * t.sin())
    :trefoil => Point { x: t.sin() + 2.0 * (2.0 * t).sin(), y: t.cos() - 2.0 * (2.0 * t).cos() }
    :round_trefoil => polar(2.0 + (3.0 * t).cos(), 2.0 * t)
  }
}

// Nearly as large as the map allows, turned any way, and begun anywhere. The hand goes round so
// many laps, and sways by up to so many cells.
pub fn Doodle.trail(self, edit rng: random.Rng, laps: F64, sway: F64) -> List<Point> {
  (turn, phase) = (polar(1.0, rng.float() * math.tau), rng.float() * math.tau)
  way = if rng.chance(0.5) { 1.0 } else { -1.0 }
  shape = List.filled_by((laps * 200.0).to_int_clamped() + 1, i => {
    @at(phase + way * math.tau * F64(i) / 200.0).rotate(turn)
  })

  var low = shape[0], high = shape[0]
  for point in shape { (low, high) = (low.min(point), high.max(point)) }
  room = Point { x: 11.4, y: 6.4 }
  scale = min(room.x / (high.x - low.x), room.y / (high.y - low.y)) * between(edit rng, 0.85, 1.0)
  spare = room - (high - low) * scale
  corner = Point { x: 0.3 + spare.x * rng.float(), y: 0.3 + spare.y * rng.float() }
  List.filled_by(shape.size, i => {
    angle = phase + math.tau * F64(i) / 200.0
    swaying = Point { x: (13.0 * angle).sin(), y: (17.0 * angle).cos() } * sway
    corner + (shape[i] - low) * scale + swaying
  })
}

// A straight line, or an arc that bends by so many radians in each cell.
pub fn line_through(point: Point, angle: F64, bend: F64, length: F64) -> List<Point> {
  var trail: List<Point> = [point]
  for i in 1..=(length * 5.0).to_int_clamped() {
    turn = bend * 0.1 * F64(i)
    trail.insert(0, trail[0] - polar(0.1, angle - turn))
    trail.push(trail[trail.size - 1] + polar(0.1, angle + turn))
  }

  trail
}
