// An unbroken run of Shift+arrow presses, which is laid and woven as one drag would be.
import ./board { Board, Cell }
import ./gesture { Gesture }
import ./map_history { MapHistory }
import ./tile { Side }
import ./tools { Tool }

// This stands in for a pointer's id when the keys make a gesture.
pub const keyboard = -1

// The map that the run began on, and the history's map and count as its latest press left them.
pub type Run { start: Board, land: Board, changes: Int, walk: Walk? }

// The presses that make up one drag so far, and the map from before them. Each press lays the whole
// drag again, so whatever its ends were joined to in passing isn't kept.
type Walk { drag: Gesture, base: Board }

// The count shows an Undo that was redone, and the map shows a save that didn't keep the count.
fn Run.is_unbroken(self, history: MapHistory) -> Bool {
  @changes == history.changes and @land == history.land
}

// Makes one press, as a step of its own, and gives the run that it's part of.
pub fn carry_on(edit history: MapHistory, so_far: Run?, from: Cell, side: Side, tool: Tool) -> Run {
  // After any other change, every crossing on the map counts as older than the run.
  claim if so_far is some(last)
      and last.changes == old history.changes
      and last.land == old history.land {
    result.start == last.start
  } else {
    result.start == old history.land and (result.walk?.base else result.start) == old history.land
  }

  claim history.land == match result.walk {
    some(walk) => walk.drag.outcome(walk.base, tool, result.start)
    none => old history.land
  }

  claim result.is_unbroken(history)

  var start = history.land, walk = Walk { drag: Gesture(keyboard, from), base: history.land }
  if so_far is some(last) and last.is_unbroken(history) {
    start = last.start

    // A drag with Twist only twists its first field, so there each press is a drag of its own.
    if last.walk is some(earlier) and earlier.drag.end() == from and tool != :twist {
      walk = earlier
    }
  }

  // A drag would take its road up again here, but the keys have Undo for that.
  if walk.drag.stroke.turns_back(side) {
    return Run { start, land: history.land, changes: history.changes, walk: none }
  }

  walk.drag.step(side)
  history.build(walk.drag.outcome(walk.base, tool, start))
  Run { start, land: history.land, changes: history.changes, walk }
}
