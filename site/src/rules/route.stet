// Fitting a freehand drag in among the roads. Two roads can share a cell, by crossing or by bending
// apart, but not a side of one. So a road is only cut where a step *clashes* with it on a side.
import ./board { Board, Cell, cells }
import ./overlap { Visit, followed_steps }
import ./tile { Side }

// A free step may be moved. A fixed one stays, and takes over the road that it lies on. A gap isn't
// laid.
pub type Link = free | fixed | gap

// A cell of the road, and the step from there to the next.
pub data Stop { cell: Cell, link: Link }

// The sides between cells are numbered, with two numbers for each cell.
fn side_between(a: Cell, b: Cell) -> Int {
  2 * min(a.index(), b.index()) + if a.row == b.row { 0 } else { 1 }
}

fn side_after(stops: [Stop], i: Int) -> Int { side_between(stops[i].cell, stops[i + 1].cell) }

// The road to lay for a drag. No free step of it clashes. A loop's last stop is its first again.
pub fn fitted(visits: [Visit], is_loop: Bool, land: Board) -> List<Stop> {
  var stops = visits.map(visit => Stop { cell: visit.cell, link: :free })
  var is_taken = sides_in_use(land), is_followed = List.filled(is_taken.size, false)

  // Where the drag follows itself, the earlier pass has to stay put too.
  for i, follows in reverse followed_steps(visits, is_loop, land) {
    side = side_after(stops, i)
    if follows { is_followed[side] = true }
    if is_followed[side] { (stops[i].link, is_taken[side]) = (:fixed, true) }
  }

  for i in clashes(stops, is_taken) { stops[i].link = :gap }
  stops
}

fn sides_in_use(land: Board) -> List<Bool> {
  var is_used = List.filled(2 * cells.size, false)
  for cell in cells {
    for side in Side.all {
      next = cell.neighbor(side) else continue
      if land.at(cell).is_open(side) { is_used[side_between(cell, next)] = true }
    }
  }

  is_used
}

// The free steps that use a side which is taken, or which an earlier one uses.
fn clashes(stops: [Stop], take is_taken: List<Bool>) -> List<Int> {
  var found = List<Int>()
  for i in 0..stops.size - 1 {
    if stops[i].link != :free { continue }
    side = side_after(stops, i)
    if is_taken[side] { found.push(i) }
    is_taken[side] = true
  }

  found
}
