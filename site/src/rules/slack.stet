// Slack is a simple twist or an overlap. Either can be slid out without changing the knot.
import ./twists { Pass, untwist, untwisted }

// The lap goes from one pass straight on to the other.
spec fn follows(drive: [Pass], first: Pass, second: Pass) -> Bool {
  any at in 0..drive.size {
    drive[at] == first and drive[(at + 1) % drive.size] == second
  }
}

// These two passes are a simple twist, or the top of an overlap.
spec fn is_slack(drive: [Pass], first: Pass, second: Pass) -> Bool {
  follows(drive, first, second) and is_loose(drive, first, second)
}

spec fn is_loose(drive: [Pass], first: Pass, second: Pass) -> Bool {
  (below, next_below) = (first.partner(), second.partner())
  second == below
    or (first.is_over
      and second.is_over
      and (follows(drive, below, next_below) or follows(drive, next_below, below)))
}

pub spec fn has_no_slack(drive: [Pass]) -> Bool {
  every first in drive {
    every second in drive { not is_slack(drive, first, second) }
  }
}

spec fn without_crossings(drive: [Pass], first: Pass, second: Pass) -> [Pass] {
  drive.filter(pass => pass.crossing != first.crossing and pass.crossing != second.crossing)
}

// Taking out one piece of slack after another, and nothing else, can leave `left`.
pub spec fn slides_to(drive: [Pass], left: [Pass]) -> Bool {
  decreases drive.size

  drive == left or any first in drive {
    any second in drive {
      rest = without_crossings(drive, first, second)
      rest.size < drive.size and is_slack(drive, first, second) and slides_to(rest, left)
    }
  }
}

// What's left of a drive once it has no slack.
pub fn without_slack(drive: [Pass]) -> List<Pass> {
  claim slides_to(untwisted(drive), result) and has_no_slack(result)
  claim every pass in result { drive.has(pass) }

  slide_out_rest(untwist(drive))
}

// Taking out some slack can uncover more.
fn slide_out_rest(drive: [Pass]) -> List<Pass> {
  decreases drive.size
  claim slides_to(drive, result) and has_no_slack(result)
  claim every pass in result { drive.has(pass) }
  claim terminates

  (first, second) = find_slack(drive) else return drive
  slide_out_rest(
    drive.filter(pass => pass.crossing != first.crossing and pass.crossing != second.crossing)
  )
}

fn find_slack(drive: [Pass]) -> (Pass, Pass)? {
  claim if result is some((first, second)) {
    is_slack(drive, first, second)
  } else {
    has_no_slack(drive)
  }

  for at, pass in drive {
    invariant every i in 0..at { not is_loose(drive, drive[i], drive[(i + 1) % drive.size]) }

    next = after(drive, at)
    if next == pass.partner() or is_overlap(drive, pass, next) { return (pass, next) }
  }

  none
}

fn after(drive: [Pass], at: Int) -> Pass {
  drive[if at + 1 == drive.size { 0 } else { at + 1 }]
}

// The road has just passed `first` and then `second`.
fn is_overlap(drive: [Pass], first: Pass, second: Pass) -> Bool {
  if not first.is_over or not second.is_over { return false }
  are_in_turn(drive, first.partner(), second.partner())
    or are_in_turn(drive, second.partner(), first.partner())
}

fn are_in_turn(drive: [Pass], first: Pass, second: Pass) -> Bool {
  claim result == follows(drive, first, second)

  any at in 0..drive.size { drive[at] == first and after(drive, at) == second }
}

pub proof fn twists_come_out_first(plain: [Pass], twisted: [Pass]) {
  require untwisted(twisted) == untwisted(plain)
  claim without_slack(twisted) == without_slack(plain)
}
