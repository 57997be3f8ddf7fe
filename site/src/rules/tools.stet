// What a tap on a cell does, with each tool.
import ./board { Board, Cell }
import ./tile { Piece, Side, Tile, opposite }

pub type Tool = draw | place(Piece) | twist | erase

pub fn tapped(take land: Board, cell: Cell, tool: Tool) -> Board {
  match tool {
    :draw if land.at(cell) == :meadow => land.put(cell, best_fit(land, cell, Tile.all[1..]))
    :draw => land.put(cell, land.at(cell).turned())
    :place(piece) => land.put(cell, placed(land, cell, piece))
    :twist => add_twist(edit land, cell)
    :erase => land.put(cell, :meadow)
  }

  land
}

fn placed(land: Board, cell: Cell, piece: Piece) -> Tile {
  present = land.at(cell)
  if present.piece == piece { return present.turned() }

  // When a bridge becomes a tunnel or the reverse, the same strand stays on top.
  same_roads = piece.tiles().first_where(tile => tile.strands() == present.strands())
  same_roads else best_fit(land, cell, piece.tiles())
}

// The tile that joins the most of its neighbors' roads, with the fewest strands. An end that's
// left over points at another gap if it can, so that gaps can be filled in any order.
fn best_fit(land: Board, cell: Cell, choices: [Tile]) -> Tile {
  met = Side.all.filter(side => land.is_met(cell, side))
  gaps = Side.all.filter(side => cell.neighbor(side) is some(next) and land.is_gap(next))
  best = choices.min_by(tile => (missed(tile, met), tile.strands().size, missed(tile, gaps)))
  best else panic("there's no tile to choose")
}

fn missed(tile: Tile, sides: [Side]) -> Int { sides.count(side => not tile.is_open(side)) }

// A twist replaces a bend. The road goes straight on, loops round through the three cells on the
// outside of the bend, and crosses itself. This gives those cells' tiles, if they're all free.
fn twist_loop(land: Board, cell: Cell) -> List<(Cell, Tile)>? {
  bend = land.at(cell)
  if bend.piece != :bend { return none }

  strand = try bend.first
  (ahead, aside) = (opposite(strand.from), opposite(strand.to))
  first = try cell.neighbor(ahead)
  tiles: List<(Cell, Tile)> = [
    (first, bend_between(strand.from, aside)),
    (try first.neighbor(aside), bend),
    (try cell.neighbor(aside), bend_between(ahead, strand.to)),
  ]

  if tiles.all(((place, _)) => land.at(place) == :meadow) { tiles } else { none }
}

fn bend_between(from: Side, to: Side) -> Tile {
  Piece.bend.tiles().first_where(tile => tile.exit(from) == to) else panic("that isn't a bend")
}

pub fn can_twist(land: Board, cell: Cell) -> Bool { twist_loop(land, cell) is not none }

fn add_twist(edit land: Board, cell: Cell) {
  tiles = twist_loop(land, cell) else return
  for (place, tile) in tiles { land.put(place, tile) }
  land.put(cell, :bridge_across)
}
