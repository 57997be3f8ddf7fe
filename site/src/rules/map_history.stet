// The map together with its history. They're saved as one, so no save replaces a map without
// keeping the way back to it.
import json { Json }
import ./board { Board }

const most_steps = 1000

// Undo and Redo each take the last of their list.
pub type MapHistory {
  pub readonly land: Board,
  earlier: List<Board> = [],
  later: List<Board> = [],
  // This counts every step that's built, undone or redone, in any tab.
  pub readonly changes: Int = 0,
}

pub MapHistory is Json

pub fn MapHistory.new(land: Board) -> MapHistory { MapHistory { land } }
pub fn MapHistory.can_undo(self) -> Bool { not @earlier.is_empty() }
pub fn MapHistory.can_redo(self) -> Bool { not @later.is_empty() }

pub fn MapHistory.build(edit self, next: Board) {
  // The map that's replaced becomes the latest step, and a thousand steps are kept.
  spec steps = old @earlier + [old @land]
  claim @land == next
  claim if next == old @land {
    identical(self, old self)
  } else {
    @earlier == steps[max(steps.size - 1000, 0)..]
      and @later.is_empty()
      and @changes == old @changes + 1
  }

  if next == @land { return }
  @earlier.push(replace(edit @land, next))
  @earlier.remove_range(0, max(@earlier.size - most_steps, 0))
  @later.clear()
  @changes += 1
}

pub fn MapHistory.undo(edit self) {
  claim if (old @earlier).is_empty() {
    identical(self, old self)
  } else {
    is_a_step_behind(self, old self) and @changes == old @changes + 1
  }

  previous = @earlier.pop() else return
  @later.push(replace(edit @land, previous))
  @changes += 1
}

pub fn MapHistory.redo(edit self) {
  claim if (old @later).is_empty() {
    identical(self, old self)
  } else {
    is_a_step_behind(old self, self) and @changes == old @changes + 1
  }

  next = @later.pop() else return
  @earlier.push(replace(edit @land, next))
  @changes += 1
}

// Both have the same maps in the same order, so moving between them loses none.
spec fn is_a_step_behind(first: MapHistory, second: MapHistory) -> Bool {
  second.earlier == first.earlier + [first.land] and first.later == second.later + [second.land]
}
