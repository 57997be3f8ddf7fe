// Slack is a simple twist or an overlap. Either can be slid out without changing the knot.
import ./twists { Pass, untwist }

// What's left of a drive once it has no slack.
pub fn tightened(drive: [Pass]) -> List<Pass> { without_slack(untwist(drive)) }

// Taking out some slack can uncover more.
fn without_slack(drive: [Pass]) -> List<Pass> {
  for at, pass in drive {
    next = after(drive, at)
    if next == pass.partner() or is_overlap(drive, pass, next) {
      return without_slack(
        drive.filter(other => other.crossing != pass.crossing and other.crossing != next.crossing)
      )
    }
  }

  drive
}

fn after(drive: [Pass], at: Int) -> Pass {
  drive[if at + 1 == drive.size { 0 } else { at + 1 }]
}

// The road has just passed `first` and then `second`.
fn is_overlap(drive: [Pass], first: Pass, second: Pass) -> Bool {
  if not first.is_over or not second.is_over { return false }
  are_in_turn(drive, first.partner(), second.partner())
    or are_in_turn(drive, second.partner(), first.partner())
}

fn are_in_turn(drive: [Pass], first: Pass, second: Pass) -> Bool {
  any at in 0..drive.size { drive[at] == first and after(drive, at) == second }
}
