// Laying a road by dragging across the country.
import ./board { Board, Cell }
import ./road { Road, closed_roads }
import ./tile { Piece, Side, Strand, Tile, opposite }

// The pointer has to get this far from a cell's middle to leave it. That's a little past the edge,
// so an unsteady hand doesn't lay zigzags.
const reach = 0.62

// The cells that a drag has been through. Each is next to the one before.
pub type Stroke { pub readonly cells: List<Cell> } where cells.size > 0

pub fn Stroke.new(start: Cell) -> Stroke { Stroke { cells: [start] } }
pub fn Stroke.head(self) -> Cell { @cells[@cells.size - 1] }
pub fn Stroke.has_moved(self) -> Bool { @cells.size > 1 }

pub fn Stroke.turns_back(self, side: Side) -> Bool {
  @has_moved() and @head().neighbor(side) == @cells[@cells.size - 2]
}

// Going back the way that it came takes the road up again. Returns false at the border.
pub fn Stroke.step(edit self, side: Side) -> Bool {
  next = @head().neighbor(side) else return false
  if @turns_back(side) { _ = @cells.pop() } else { @cells.push(next) }

  true
}

// Steps toward a point that's measured in cells. A quick pointer may be several cells ahead.
pub fn Stroke.chase(edit self, x: F64, y: F64) {
  loop {
    dx = x.clamp(0.0, F64(board.columns)) - (F64(@head().column) + 0.5)
    dy = y.clamp(0.0, F64(board.rows)) - (F64(@head().row) + 0.5)
    is_far = dx.abs() > reach or dy.abs() > reach
    if not is_far or not @step(heading(dx, dy)) { return }
  }
}

fn heading(dx: F64, dy: F64) -> Side {
  if dx.abs() > dy.abs() {
    return if dx > 0.0 { :east } else { :west }
  }

  if dy > 0.0 { :south } else { :north }
}

// The crossings on the `older` map aren't woven.
pub fn Stroke.laid_on(self, before: Board, older: Board) -> Board {
  if not @has_moved() { return before }

  var after = before
  last = @cells.size - 1
  lay_end(edit after, @cells[0], @side_toward(0, 1))
  for i in 1..last {
    lay(edit after, @cells[i], Strand(@side_toward(i, i - 1), @side_toward(i, i + 1)))
  }

  lay_end(edit after, @cells[last], @side_toward(last, last - 1))
  woven(after, older)
}

fn Stroke.side_toward(self, from: Int, to: Int) -> Side {
  Side.all.first_where(side => @cells[from].neighbor(side) == @cells[to])
    else panic("a stroke has a gap")
}

// Adds a strand to a cell, and keeps the one that's there if it's not in the way.
fn lay(edit land: Board, cell: Cell, strand: Strand) {
  present = land.at(cell)
  if carries(present, strand) { return }

  kept = present.strands()
    .filter(other => not other.touches(strand.from) and not other.touches(strand.to))
  strands = kept + [strand]
  tile = Tile.all.first_where(tile => {
    tile.piece == piece_for(strands, cell)
      and strands.all(wanted => carries(tile, wanted))
      and tile.level(strand.from) != :under
  })

  land.put(cell, tile else panic("no tile has these strands"))
}

fn carries(tile: Tile, strand: Strand) -> Bool { tile.exit(strand.from) == strand.to }

fn piece_for(strands: [Strand], cell: Cell) -> Piece {
  is_straight = strands[0].is_straight()
  if strands.size == 1 {
    return if is_straight { :straight } else { :bend }
  }

  if not is_straight { return :double_bend }

  // A third of the crossings are tunnels, for variety.
  if (cell.column + 2 * cell.row) % 3 == 0 { :tunnel } else { :bridge }
}

// A stroke only gives one side of its first and last cells, so the other has to be guessed.
fn lay_end(edit land: Board, cell: Cell, side: Side) {
  if land.at(cell).is_open(side) { return }
  others = Side.all.filter(other => other != side)
  best = others.max_by(other => (appeal(land, cell, other), other == opposite(side)))
  lay(edit land, cell, Strand(side, best else panic("a tile has other sides")))
}

// A road's end would rather join a loose end than stop in a field, and never cuts a good road.
fn appeal(land: Board, cell: Cell, side: Side) -> Int {
  match land.at(cell).exit(side) {
    some(exit) if land.is_met(cell, exit) => 0
    _ if land.is_met(cell, side) => 3
    some(_) => 2
    none => 1
  }
}

fn woven(take land: Board, older: Board) -> Board {
  claim keeps_older_crossings(result, land, older)

  for road in closed_roads(land) { weave(edit land, road, older) }
  land
}

spec fn keeps_older_crossings(after: Board, before: Board, older: Board) -> Bool {
  every cell: Cell {
    if older.at(cell).is_crossing() { after.at(cell) == before.at(cell) }
  }
}

// A road that always goes over its own earlier stretches is never knotted. So once it closes, the
// crossings that this stroke made take turns at over and under, in time with the first older one.
fn weave(edit land: Board, road: Road, older: Board) {
  claim keeps_older_crossings(land, old land, older)

  passes = road.steps.filter(step => road.crosses_itself(step))
  first_over =
    passes.find_where(step => older.at(step.cell).is_crossing() and step.level == :over) else 0
  for i, step in passes {
    should_be_over = (i + first_over) % 2 == 0
    if should_be_over and step.level == :under and not older.at(step.cell).is_crossing() {
      land.put(step.cell, land.at(step.cell).turned())
    }
  }
}
