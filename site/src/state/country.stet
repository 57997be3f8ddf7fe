// The map as it stands, its history, and the road on it that's being looked at.
import storage
import extra/undo
import ../rules/tours { Tour }
import ./glovebox
import ../rules/board { Board }
import ../rules/road { Road, closed_roads }

const first_map = Tour.clover.map()

var history = undo.History<Board>.new()
var chosen: Road? = none

// Undo mustn't wipe out what another tab has built.
live saved = storage.slot("map", first_map, on.outside_change: @history.clear())

pub live land = @saved.value
pub live roads = closed_roads(@land)
pub live featured: Road? = @roads.first_where(road => road == @chosen) else @roads.first()
pub live can_undo = @history.can_undo()
pub live can_redo = @history.can_redo()

pub fn feature(road: Road) { @chosen = road }

pub fn build(next: Board) {
  if next == @land { return }
  @history.record(@land)
  show(next)
}

pub fn go_back() {
  var earlier = copy @land
  if @history.undo(edit earlier) { show(earlier) }
}

pub fn go_forward() {
  var later = copy @land
  if @history.redo(edit later) { show(later) }
}

// A road that has just closed or changed may earn a badge, and becomes the featured one.
fn show(next: Board) {
  fresh = closed_roads(next).filter(road => not @roads.has(road))
  @saved.set(next)
  glovebox.retry_failed_saves()
  for road in fresh { glovebox.collect(road, next) }
  if fresh.max_by(road => road.steps.size) is some(road) { feature(road) }
}
