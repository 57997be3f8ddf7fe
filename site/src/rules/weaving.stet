// Weaving a road's new crossings over and under, once it has closed.
import ./board { Board, Cell }
import ./road { Road, closed_roads }

// The crossings on the `older` map are the player's own choice, so they stay as they are.
pub fn woven(take land: Board, older: Board) -> Board {
  claim keeps_older_crossings(result, land, older)

  for road in closed_roads(land) { weave(edit land, road, older) }
  land
}

spec fn keeps_older_crossings(after: Board, before: Board, older: Board) -> Bool {
  every cell: Cell {
    if older.at(cell).is_crossing() { after.at(cell) == before.at(cell) }
  }
}

// A road that always goes over its own earlier stretches is never knotted. So once it closes, the
// crossings that this stroke made take turns at over and under, in time with the first older one.
fn weave(edit land: Board, road: Road, older: Board) {
  claim keeps_older_crossings(land, old land, older)

  passes = road.steps.filter(step => road.crosses_itself(step))
  first_over =
    passes.find_where(step => older.at(step.cell).is_crossing() and step.level == :over) else 0
  for i, step in passes {
    should_be_over = (i + first_over) % 2 == 0
    if should_be_over and step.level == :under and not older.at(step.cell).is_crossing() {
      land.put(step.cell, land.at(step.cell).turned())
    }
  }
}
