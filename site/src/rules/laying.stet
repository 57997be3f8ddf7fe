// Laying a stroke on the map as tiles.
import ./board { Board, Cell }
import ./closing { course_of }
import ./fitting { Stop, fitted }
import ./stroke { Stroke }
import ./tile { Piece, Side, Strand, Tile, opposite }
import ./weaving { woven }

// The crossings on the `older` map aren't woven.
pub fn laid(stroke: Stroke, take land: Board, older: Board, ends_at_home: Bool = false) -> Board {
  if not stroke.has_moved() { return land }
  course = course_of(stroke, ends_at_home)

  // Fitting guesses which cells a freehand drag meant. A ruled one has said, so it isn't shifted.
  stops = match course.shape {
    :ruled => course.visits.map(visit => Stop { cell: visit.cell, link: :fixed })
    :loop | :line => fitted(course, land)
  }

  lay_road(edit land, stops, course.is_loop())
  woven(land, older)
}

// The cells at both ends of a broken step are left as they are. A loop's last stop is its first
// again.
fn lay_road(edit land: Board, stops: [Stop], is_loop: Bool) {
  last = stops.size - 1
  if not is_loop and stops[0].link != :broken {
    lay_end(edit land, stops[0].cell, stops[0].cell.side_toward(stops[1].cell))
  }

  for i in (if is_loop { 0 } else { 1 })..last {
    (behind, here) = (stops[(i - 1).floor_mod(last)], stops[i])
    if behind.link == :broken or here.link == :broken { continue }
    cell = here.cell
    lay(edit land, cell, Strand(cell.side_toward(behind.cell), cell.side_toward(stops[i + 1].cell)))
  }

  if not is_loop and stops[last - 1].link != :broken {
    lay_end(edit land, stops[last].cell, stops[last].cell.side_toward(stops[last - 1].cell))
  }
}

// Adds a strand to a cell, and keeps the one that's there if it's not in the way.
fn lay(edit land: Board, cell: Cell, strand: Strand) {
  present = land.at(cell)
  if carries(present, strand) { return }

  kept = present.strands()
    .filter(other => not other.touches(strand.from) and not other.touches(strand.to))
  strands = kept + [strand]
  tile = Tile.all.first_where(tile => {
    tile.piece == piece_for(strands, cell)
      and strands.all(wanted => carries(tile, wanted))
      and tile.level(strand.from) != :under
  })

  land.put(cell, tile else panic("no tile has these strands"))
}

fn carries(tile: Tile, strand: Strand) -> Bool { tile.exit(strand.from) == strand.to }

fn piece_for(strands: [Strand], cell: Cell) -> Piece {
  is_straight = strands[0].is_straight()
  if strands.size == 1 {
    return if is_straight { :straight } else { :bend }
  }

  if not is_straight { return :double_bend }

  // A third of the crossings are tunnels, for variety.
  if (cell.column + 2 * cell.row) % 3 == 0 { :tunnel } else { :bridge }
}

// A stroke only gives one side of its first and last cells, so the other has to be guessed.
fn lay_end(edit land: Board, cell: Cell, side: Side) {
  if land.at(cell).is_open(side) { return }
  others = Side.all.filter(other => other != side)
  best = others.max_by(other => (appeal(land, cell, other), other == opposite(side)))
  lay(edit land, cell, Strand(side, best else panic("a tile has other sides")))
}

// A road's end would rather join a loose end than stop in a field, and never cuts a good road.
fn appeal(land: Board, cell: Cell, side: Side) -> Int {
  match land.at(cell).exit(side) {
    some(exit) if land.is_met(cell, exit) => 0
    _ if land.is_met(cell, side) => 3
    some(_) => 2
    none => 1
  }
}
