// Fitting a freehand drag in among the roads. Two roads can share a cell, by crossing or by bending
// apart, but not a side of one. So a road is only cut where a step *clashes* with it on a side.
import ./board { Board, Cell, cells, side_between }
import ./closing { Course }
import ./following { followed_steps, with_ends_clear }
import ./geometry { middle_in_cells }
import ./stroke { Visit }
import ./tile { Side }

// The road may be shifted this many cells from where the pointer passed.
const most_drift = 1.6

// A draft costs this much for each clash, and the square of each stop's drift.
const clash_cost = 2.0

// The search for room gives up on a clash once it has shifted this many drafts.
const most_tries = 40

// It runs at every move of the pointer, so in a scribble it ends once it has read this many stops.
const most_work = 150_000

// A free step may be moved. A fixed one stays, and takes over the road that it lies on. A broken
// one found no room, and isn't laid.
pub type Link = free | fixed | broken

// A cell of the road, and the step from there to the next.
pub data Stop {
  cell: Cell,
  link: Link,
  // Which of the drag's visits it stands for, and how far it is from where the pointer passed.
  visit: Int = 0,
  drift: F64 = 0.0,
}

// What stays the same while a road is fitted.
type Site { visits: [Visit], is_loop: Bool, is_taken: List<Bool> }

// Its clashes are the free steps on a side that's taken, or that an earlier one uses.
type Draft { stops: List<Stop>, clashes: List<Int>, is_used: List<Bool>, cost: F64 }

fn side_after(stops: [Stop], i: Int) -> Int { side_between(stops[i].cell, stops[i + 1].cell) }

// The road to lay for a drag. No free step of it clashes. A loop's last stop is its first again.
pub fn fitted(drawn: Course, land: Board) -> List<Stop> {
  course = with_ends_clear(drawn, land)
  visits = course.visits
  var site = Site { visits, is_loop: course.is_loop(), is_taken: sides_in_use(land) }
  var stops = List.filled_by(visits.size, i => site.stop(visits[i].cell, i))
  var stays_put = List.filled(site.is_taken.size, false)

  // Where the drag follows itself, the earlier pass has to stay put too.
  for i, follows in reverse followed_steps(course, land) {
    side = side_after(stops, i)
    if follows { stays_put[side] = true }
    if stays_put[side] { (stops[i].link, site.is_taken[side]) = (:fixed, true) }
  }

  var draft = site.draft(stops), work = 0
  while work < most_work and not draft.clashes.is_empty() {
    roomier = site.with_room(draft, edit work)
    draft = roomier else site.draft(broken_at(draft.stops, draft.clashes[..1]))
  }

  broken_at(draft.stops, draft.clashes)
}

fn Site.stop(self, cell: Cell, visit: Int) -> Stop {
  var drift = F64(board.columns)
  for i in visit - 2..=visit + 2 {
    near = @visits.get(if @is_loop { i.floor_mod(@visits.size - 1) } else { i }) else continue
    drift = min(drift, (near.point - middle_in_cells(cell)).length())
  }

  Stop { cell, link: :free, visit, drift }
}

fn Site.draft(self, take stops: List<Stop>) -> Draft {
  var clashes = List<Int>(), is_used = @is_taken
  for i in 0..stops.size - 1 {
    if stops[i].link != :free { continue }
    side = side_after(stops, i)
    if is_used[side] { clashes.push(i) }
    is_used[side] = true
  }

  cost = clash_cost * F64(clashes.size) + stops.sum(stop => stop.drift * stop.drift)
  Draft { stops, clashes, is_used, cost }
}

fn broken_at(take stops: List<Stop>, steps: [Int]) -> List<Stop> {
  for i in steps { stops[i].link = :broken }
  stops
}

// Shifts the road around its first clash, cheapest first, until it has fewer. Two flights of stairs
// both have to shift before they can cross, so a shift that only moves a clash is followed up too.
fn Site.with_room(self, start: Draft, edit work: Int) -> Draft? {
  is_near = around_first_clash(start)
  var drafts: List<Draft> = [start], seen = Set<List<Cell>>()
  for _ in 0..most_tries {
    best = drafts.swap_remove(try drafts.find_min_by(draft => draft.cost.ordered_bits()))
    if best.clashes.size < start.clashes.size { return best }
    if work >= most_work { return none }
    work += best.stops.size
    for i, stop in best.stops[..best.stops.size - 1] {
      if stop.link != :free or not is_near[stop.cell.index()] { continue }
      for side in Side.all {
        draft = @draft(@shifted(best, i, side) else continue)
        work += draft.stops.size
        if draft.clashes.size > start.clashes.size { continue }
        path = draft.stops.map(other => other.cell)
        if not seen.has(path) { drafts.push(draft) }
        seen.add(path)
      }
    }
  }

  none
}

// For each cell, whether it's in or beside the first unbroken row of steps that clash.
fn around_first_clash(draft: Draft) -> List<Bool> {
  from = draft.clashes[0]
  var to = from
  while draft.clashes.has(to) { to += 1 }
  cells.map(cell => draft.stops[from..=to].any(stop => stop.cell.is_beside(cell)))
}

// Pushes one step sideways, if there's no road there. That adds a bulge, flips a corner or takes a
// bulge out.
fn Site.shifted(self, draft: Draft, i: Int, side: Side) -> List<Stop>? {
  stops = draft.stops
  (here, next) = (stops[i], stops[i + 1])
  if (side.dy == 0) == (here.cell.row == next.cell.row) { return none }
  (from, to) = (try here.cell.neighbor(side), try next.cell.neighbor(side))
  if draft.is_used[side_between(from, to)] { return none }
  (first, second) = (@stop(from, here.visit), @stop(to, next.visit))
  if max(first.drift, second.drift) > most_drift { return none }

  var moved = stops[..=i] + [first, second] + stops[i + 1..]

  // Where it now doubles back, that's taken out.
  for tip in [i + 3, i] {
    if tip == 0 or tip == moved.size - 1 or moved[tip - 1].cell != moved[tip + 1].cell { continue }
    if moved[tip - 1].link != :free or moved[tip].link != :free { return none }
    moved.remove_range(tip - 1, tip + 1)
  }

  if @is_loop and moved[1].cell == moved[moved.size - 2].cell {
    if moved[0].link != :free or moved[moved.size - 2].link != :free { return none }
    moved = moved[1..moved.size - 1].list()
  }

  if has_hairpin(moved, @is_loop) { none } else { moved }
}

// A road can't leave a cell by the side that it came in by.
fn has_hairpin(stops: [Stop], is_loop: Bool) -> Bool {
  for i in 2..stops.size {
    if stops[i].cell == stops[i - 2].cell { return true }
  }

  is_loop and stops[1].cell == stops[stops.size - 2].cell
}

fn sides_in_use(land: Board) -> List<Bool> {
  var is_used = List.filled(2 * cells.size, false)
  for cell in cells {
    for side in Side.all {
      next = cell.neighbor(side) else continue
      if land.at(cell).is_open(side) { is_used[side_between(cell, next)] = true }
    }
  }

  is_used
}
