// Which road the signpost and the sky turn to after a move.
import ./board { Board }
import ./road { Road }

// The longest of the roads that a move closed, or else of those that it changed. A road that's only
// been crossed counts as changed, since it now goes over or under something.
pub fn to_show(changed: [Road], before: Board) -> Road? {
  claim (result is none) == changed.is_empty()
  claim if result is some(shown) {
    changed.has(shown)
      and every road in changed { was_closed(road, before) or not was_closed(shown, before) }
  }

  changed.max_by(road => (not was_closed(road, before), road.steps.size))
}

fn was_closed(road: Road, before: Board) -> Bool {
  road.steps.all(step => before.at(step.cell).exit(step.entry) == step.exit)
}
