// Following the tiles, to find the roads that have closed into loops.
import ./board { Board, Cell, cells }
import ./determinant { determinant }
import ./tile { Level, Side, opposite }
import ./twists { Pass, untwist }

// One trip through one tile.
pub data Step { cell: Cell, entry: Side, exit: Side, level: Level }

// One lap of a closed road.
pub type Road { pub readonly steps: List<Step> }

// The closed roads, in the reading order of their first tiles.
pub fn closed_roads(board: Board) -> List<Road> {
  var roads = List<Road>(), driven = Set<(Cell, Side)>()
  for cell in cells {
    for strand in board.at(cell).strands() {
      if driven.has((cell, strand.from)) { continue }
      if follow(board, cell, strand.from, edit driven) is some(road) { roads.push(road) }
    }
  }

  roads
}

// Drives until the car is back where it began, or gives none if the road runs out first.
fn follow(board: Board, start: Cell, start_side: Side, edit driven: Set<(Cell, Side)>) -> Road? {
  var steps = List<Step>(), cell = start, entry = start_side
  loop {
    tile = board.at(cell)
    exit = try tile.exit(entry)
    steps.push(Step { cell, entry, exit, level: tile.level(entry) })
    driven.add((cell, entry))
    driven.add((cell, exit))
    cell = try cell.neighbor(exit)
    entry = opposite(exit)
    if cell == start and entry == start_side { return Road { steps } }
  }
}

// A crossing is only part of a road's knot if both of its strands belong to that road.
pub fn Road.crosses_itself(self, step: Step) -> Bool {
  step.level != :ground and @steps.count(other => other.cell == step.cell) == 2
}

pub fn Road.crosses_another(self) -> Bool {
  @steps.any(step => step.level != :ground and not @crosses_itself(step))
}

pub fn Road.drive(self) -> List<Pass> {
  own = @steps.filter(step => @crosses_itself(step))
  own.map(step => Pass { crossing: step.cell.index(), is_over: step.level == :over })
}

pub fn Road.determinant(self) -> Int { determinant(@drive()) }
pub fn Road.crossing_count(self) -> Int { @drive().size / 2 }

// How many of the crossings are simple twists.
pub fn Road.twist_count(self) -> Int { @crossing_count() - untwist(@drive()).size / 2 }
