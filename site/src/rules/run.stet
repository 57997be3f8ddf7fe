// An unbroken run of Shift+arrow presses, which counts as one stroke for weaving.
import ./board { Board }
import ./gesture { Gesture }
import ./journal { Journal }
import ./tools { Tool }

// The map that the run began on, and the journal's map and count as its latest press left them.
pub type Run { start: Board, land: Board, changes: Int }

// The count shows an Undo that was redone, and the map shows a save that didn't keep the count.
fn Run.is_unbroken(self, journal: Journal) -> Bool {
  @changes == journal.changes and @land == journal.land
}

// Makes one press, as a step of its own, and gives the run that it's part of.
pub fn carry_on(edit journal: Journal, so_far: Run?, press: Gesture, tool: Tool) -> Run {
  // After any other change, every crossing on the map counts as older than the run.
  claim if so_far is some(last)
      and last.changes == old journal.changes
      and last.land == old journal.land {
    result.start == last.start
  } else {
    result.start == old journal.land
  }

  claim journal.land == press.outcome(old journal.land, tool, result.start)
  claim result.is_unbroken(journal)

  start = if so_far is some(last) and last.is_unbroken(journal) { last.start } else { journal.land }
  journal.build(press.outcome(journal.land, tool, start))
  Run { start, land: journal.land, changes: journal.changes }
}
