// What a tap on a cell does, with each tool.
import ./board { Board, Cell }
import ./tile { Piece, Side, Tile, opposite }

pub type Tool = draw | place(Piece) | twist | erase

pub fn tapped(take land: Board, cell: Cell, tool: Tool) -> Board {
  claim if tool == :twist {
    if can_twist(land, cell) { is_twisted_at(result, land, cell) } else { result == land }
  }

  match tool {
    :draw if land.at(cell) == :meadow => land.put(cell, best_fit(land, cell, Tile.all[1..]))
    :draw => land.put(cell, land.at(cell).turned())
    :place(piece) => land.put(cell, placed(land, cell, piece))
    :twist => add_twist(edit land, cell)
    :erase => land.put(cell, :meadow)
  }

  land
}

fn placed(land: Board, cell: Cell, piece: Piece) -> Tile {
  present = land.at(cell)
  if present.piece == piece { return present.turned() }

  // When a bridge becomes a tunnel or the reverse, the same strand stays on top.
  same_roads = piece.tiles().first_where(tile => tile.strands() == present.strands())
  same_roads else best_fit(land, cell, piece.tiles())
}

// The tile that joins the most of its neighbors' roads, with the fewest strands. An end that's
// left over points at another gap if it can, so that gaps can be filled in any order.
fn best_fit(land: Board, cell: Cell, choices: [Tile]) -> Tile {
  met = Side.all.filter(side => land.is_met(cell, side))
  gaps = Side.all.filter(side => cell.neighbor(side) is some(next) and land.is_gap(next))
  best = choices.min_by(tile => (missed(tile, met), tile.strands().size, missed(tile, gaps)))
  best else panic("there's no tile to choose")
}

fn missed(tile: Tile, sides: [Side]) -> Int { sides.count(side => not tile.is_open(side)) }

// A twist replaces a bend. The road goes straight on, loops round through the three cells on the
// outside of the bend, and crosses itself. This gives those cells' tiles, if they're all free.
fn twist_loop(land: Board, cell: Cell) -> List<(Cell, Tile)>? {
  bend = land.at(cell)
  if bend.piece != :bend { return none }

  strand = try bend.first
  (ahead, aside) = (opposite(strand.from), opposite(strand.to))
  first = try cell.neighbor(ahead)
  tiles: List<(Cell, Tile)> = [
    (first, bend_between(strand.from, aside)),
    (try first.neighbor(aside), bend),
    (try cell.neighbor(aside), bend_between(ahead, strand.to)),
  ]

  if tiles.all(((place, _)) => land.at(place) == :meadow) { tiles } else { none }
}

fn bend_between(from: Side, to: Side) -> Tile {
  claim result.piece == :bend and result.exit(from) == to

  Piece.bend.tiles().first_where(tile => tile.exit(from) == to) else panic("that isn't a bend")
}

pub fn can_twist(land: Board, cell: Cell) -> Bool { twist_loop(land, cell) is not none }

// A bend has become a crossing. A car that comes in as it used to goes round three new bends, back
// through the crossing, and out as it used to. No other field has changed.
pub spec fn is_twisted_at(after: Board, before: Board, cell: Cell) -> Bool {
  strand = before.at(cell).first else return false
  (first, second_way) = round_new_bend(after, before, cell, opposite(strand.from)) else return false
  (second, third_way) = round_new_bend(after, before, first, second_way) else return false
  (third, way_back) = round_new_bend(after, before, second, third_way) else return false
  before.at(cell).piece == :bend
    and after.at(cell).is_crossing()
    and third.neighbor(way_back) == cell
    and way_back == strand.to
    and every other: Cell {
      [cell, first, second, third].has(other) or after.at(other) == before.at(other)
    }
}

// Leaves a cell by one side, and gives the next cell and its way out, if that's a new bend.
spec fn round_new_bend(after: Board, before: Board, cell: Cell, way: Side) -> (Cell, Side)? {
  next = try cell.neighbor(way)
  if before.at(next) != :meadow or after.at(next).piece != :bend { return none }
  (next, try after.at(next).exit(opposite(way)))
}

fn add_twist(edit land: Board, cell: Cell) {
  claim if can_twist(old land, cell) {
    is_twisted_at(land, old land, cell)
  } else {
    land == old land
  }

  tiles = twist_loop(land, cell) else return
  prove tiles.size == 3 and tiles.all_distinct(pair => pair.0.index())
  for at, (place, tile) in tiles {
    invariant every i in 0..at { land.at(tiles[i].0) == tiles[i].1 }

    land.put(place, tile)
  }

  land.put(cell, :bridge_across)
  prove every i in 0..3 { land.at(tiles[i].0) == tiles[i].1 }
}
