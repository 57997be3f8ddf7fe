// The map as it stands, its history, and the road on it that's being looked at.
import storage
import ../rules/tours { Tour }
import ./saved_badges
import ./saved_finds
import ../rules/board { Board }
import ../rules/map_history { MapHistory }
import ../rules/knot_table { Knot }
import ../rules/road { Road, closed_roads }
import ../rules/spotlight { to_show }

var chosen: Road? = none
var wanted: Knot? = none

// Earlier versions saved the map by itself. It's only read, to start a history from.
live first_map = storage.slot("map", Tour.clover.map())

// This area outlasts a killed browser. Players' maps are saved under this name, so it stays.
live saved = storage.slot("journal", MapHistory(@first_map.value), area: :unsent)

pub live land = @saved.value.land
pub live roads = closed_roads(@land)
pub live featured: Road? = @roads.first_where(road => road == @chosen) else @roads.first()
pub live can_undo = @saved.value.can_undo()
pub live can_redo = @saved.value.can_redo()

// The knot that the player is trying for, until any tab finds it.
pub live goal: Knot? = if @wanted is some(knot) and not saved_finds.found.has(knot) {
  knot
} else {
  none
}

// The save may be from before the atlas. This waits for the records, which may have badges that a
// crash took from the collection, and finds whose first maps mustn't be replaced.
task fill_in_atlas {
  at_opening = copy @land
  await until not saved_badges.is_loading and not saved_finds.is_loading
  won_on = saved_badges.collection.badges.filter_map(badge => Board.from_sketch(badge.sketch))
  saved_finds.inherit(won_on + [at_opening, @land])
}

pub fn feature(road: Road) { @chosen = road }
pub fn dismiss_goal() { @wanted = none }

// Replaces the whole map, and the goal with it.
pub fn start_from(next: Board, aim: Knot? = none) {
  @wanted = aim
  build(_ => next)
}

// Brings back the map that won a badge or a card, and features its road. One from a damaged save
// may have lost its map, and then the player's own stays.
pub fn revisit(sketch: Str, road_among: pure fn([Road]) -> Road?) {
  if Board.from_sketch(sketch) is some(won_on) and not won_on.is_empty() { start_from(won_on) }
  if road_among(@roads) is some(road) { feature(road) }
}

// The plan is given the newest saved map, which this tab may not have heard of yet.
pub fn build(plan: pure fn(Board) -> Board) { change(history => history.build(plan(history.land))) }

pub fn go_back() { change(history => history.undo()) }
pub fn go_forward() { change(history => history.redo()) }

// A road that has just closed or changed may earn a badge or a card, and may be featured.
pub fn change<R: Owned>(step: pure fn(edit MapHistory) -> R) -> R {
  (before, known) = (copy @land, copy @roads)
  answer = @saved.change(step)
  fresh = @roads.filter(road => not known.has(road))
  saved_badges.retry_failed_saves()
  saved_finds.retry_failed_saves()
  for road in fresh { saved_badges.collect(road, @land) }
  saved_finds.collect(fresh, @land)
  if to_show(fresh, before) is some(road) { feature(road) }
  answer
}
