// When a drag closes. One that comes round to its start is a loop, even if it runs on a way
// (`find_loop`). One that's let go about where it was pressed (`is_home`) may be in the next cell,
// so it's taken to its first cell before that's judged (`brought_home`). `course_of` has the order.
import ./geometry { Point, middle_in_cells }
import ./stroke { Stroke, Visit, reach, slip_pixels }

// A drag that has come home is still there if it runs on by less than this many cells.
const overrun = 0.9

// A drag that runs on past its start may miss this many of its first cells.
const lead_in = 2

// A freehand drag is a loop or a line. A ruled one says just which cells it means, as a run of keys
// does, so none is left out to make a loop. It closes only if the tiles at its ends happen to join.
pub type Shape = loop | line | ruled

// The way that a drag is taken to have gone. A loop's last visit is its first again.
pub data Course { visits: List<Visit>, shape: Shape }

pub fn Course.is_loop(self) -> Bool { @shape == :loop }

// This is asked at each move, with how far the pointer is from where it was pressed.
pub fn is_home(was_home: Bool, pixels_away: F64, cells_away: F64) -> Bool {
  pixels_away <= slip_pixels or (was_home and cells_away < overrun)
}

pub fn course_of(stroke: Stroke, ends_at_home: Bool) -> Course {
  // If it's just past its start already, taking it back could put a curl in the road.
  ended = if ends_at_home and find_loop(stroke) is none { brought_home(stroke) } else { stroke }
  if ended.is_ruled() { return Course { visits: ended.visits, shape: :ruled } }
  if find_loop(ended) is some(visits) { return Course { visits, shape: :loop } }

  // A line's ends are where the pointer went down and where it is now.
  var visits = ended.visits
  (visits[0].point, visits[visits.size - 1].point) = (ended.pressed, ended.pointer)
  Course { visits, shape: :line }
}

// The stroke backed up or carried on to its first cell, unless that would take it all up.
fn brought_home(stroke: Stroke) -> Stroke {
  var home = stroke
  if stroke.visits.last_items(3).any(visit => visit.cell == stroke.start()) {
    while home.head() != stroke.start() { home.back_up() }
  } else {
    target = middle_in_cells(stroke.start())
    home.chase(target.x, target.y)
  }

  if home.has_moved() { home } else { stroke }
}

// It leaves out the visits that run on round the loop, since they wouldn't be shifted with it.
fn find_loop(stroke: Stroke) -> List<Visit>? {
  visits = stroke.visits
  for first in 0..=lead_in {
    for again in first + 1..visits.size {
      if not goes_round_again(stroke, first, again) { continue }

      // A press near a cell's edge may leave and come back by the same side.
      var from = first, to = again
      while visits[from + 1].cell == visits[to - 1].cell { (from, to) = (from + 1, to - 1) }
      return visits[from..to] + [visits[from]]
    }
  }

  none
}

// Whether it repeats from `again` to its end what it did from `first`, but for a wobble.
fn goes_round_again(stroke: Stroke, first: Int, again: Int) -> Bool {
  visits = stroke.visits

  // A small trefoil goes round twice too, so only half a lap counts as running on.
  extra = visits.size - 1 - again
  if visits[again].cell != visits[first].cell or 2 * extra > again - first { return false }

  // One that stops against its own side hasn't closed, unless it has just come by its start.
  if extra == 0 {
    return first == 0 or comes_near(visits, again - 1, stroke.pressed)
  }

  for i in 1..=extra {
    if not visits[again + i].cell.is_beside(visits[first + i].cell) { return false }
  }

  stroke.head() == visits[first + extra].cell or comes_near(visits, first + extra, stroke.pointer)
}

// Whether the pointer passed close to a point, on one visit or on those before and after it.
fn comes_near(visits: [Visit], i: Int, point: Point) -> Bool {
  visits[i - 1..=i + 1].any(visit => (visit.point - point).length() < reach)
}
