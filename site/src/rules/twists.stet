// A drive is the list of crossings that a motorist meets on one lap of a closed road. Knot theory
// calls it a Gauss code. Each crossing is in it twice, once from above and once from below.
pub data Pass { crossing: Int, is_over: Bool }

// The other way through the same crossing.
pub fn Pass.partner(self) -> Pass { Pass { crossing: @crossing, is_over: not @is_over } }

// Each crossing is met exactly twice, once from above and once from below.
pub spec fn is_paired(drive: [Pass]) -> Bool {
  drive.all_distinct(pass => pass) and every pass in drive { drive.has(pass.partner()) }
}

// As Gauss noticed of any loop on flat ground, an even number of passes lie between a crossing's
// two.
pub spec fn is_evenly_spaced(drive: [Pass]) -> Bool {
  every i in 0..drive.size {
    every j in 0..drive.size { drive[j] != drive[i].partner() or (i + j) % 2 == 1 }
  }
}

// In a simple twist, the road goes through a crossing and comes straight back to it.
pub spec fn with_twist(drive: [Pass], at: Int, pass: Pass) -> [Pass] {
  require 0 <= at <= drive.size

  drive[..at] + [pass, pass.partner()] + drive[at..]
}

// Takes out every simple twist, including those that only show once another has gone.
pub fn untwist(drive: [Pass]) -> List<Pass> {
  claim result == untwisted(drive)

  var kept = List<Pass>()
  for at, pass in drive {
    invariant kept == without_pairs(drive[..at])

    if kept.last() == pass.partner() { _ = kept.pop() } else { kept.push(pass) }
  }

  // A lap may begin in the middle of a twist, whose two passes are then its first and its last.
  var from = 0, to = kept.size
  while to - from >= 2 and kept[to - 1] == kept[from].partner() {
    invariant without_ends(kept[from..to]) == without_ends(kept)

    from += 1
    to -= 1
  }

  kept[from..to]
}

pub spec fn untwisted(drive: [Pass]) -> [Pass] { without_ends(without_pairs(drive)) }

pub spec fn without_pairs(drive: [Pass]) -> [Pass] {
  claim every pass in result { drive.has(pass) }

  last = drive.last() else return []
  kept = without_pairs(drive[..drive.size - 1])
  if kept.last() == last.partner() { kept[..kept.size - 1] } else { kept + [last] }
}

pub spec fn without_ends(drive: [Pass]) -> [Pass] {
  claim every pass in result { drive.has(pass) }

  if drive.size < 2 or drive[drive.size - 1] != drive[0].partner() { return drive }
  without_ends(drive[1..drive.size - 1])
}

pub spec fn is_new_to(drive: [Pass], pass: Pass) -> Bool {
  every other in drive { other.crossing != pass.crossing }
}

pub proof fn twist_comes_out(drive: [Pass], at: Int, pass: Pass) {
  require 0 <= at <= drive.size and is_new_to(drive, pass)
  claim untwisted(with_twist(drive, at, pass)) == untwisted(drive)

  pair_cancels(drive, at, pass)
}

pub proof fn twist_at_start_comes_out(drive: [Pass], pass: Pass) {
  require is_new_to(drive, pass)
  claim untwisted([pass] + drive + [pass.partner()]) == untwisted(drive)

  first_pass_stays(drive, pass)
}

proof fn pair_cancels(drive: [Pass], at: Int, pass: Pass) {
  require 0 <= at <= drive.size and is_new_to(drive, pass)
  claim without_pairs(with_twist(drive, at, pass)) == without_pairs(drive)

  if at < drive.size { pair_cancels(drive[..drive.size - 1], at, pass) }
}

proof fn first_pass_stays(drive: [Pass], pass: Pass) {
  require is_new_to(drive, pass)
  claim without_pairs([pass] + drive) == [pass] + without_pairs(drive)

  if drive.size > 0 { first_pass_stays(drive[..drive.size - 1], pass) }
}

pub proof fn untwisting_keeps_pairs(drive: [Pass]) {
  require is_paired(drive)
  claim is_paired(untwisted(drive)) and untwisted(drive).size <= drive.size

  pairs_come_out(drive, [])
  ends_come_off(without_pairs(drive))
}

proof fn pairs_come_out(drive: [Pass], rest: [Pass]) {
  require is_paired(drive + rest)
  decreases drive.size
  claim is_paired(without_pairs(drive) + rest) and without_pairs(drive).size <= drive.size

  if drive.last() is some(last) {
    earlier = drive[..drive.size - 1]
    kept = without_pairs(earlier)
    pairs_come_out(earlier, [last] + rest)
    if kept.last() == last.partner() {
      prove kept + ([last] + rest) == kept[..kept.size - 1] + [last.partner(), last] + rest
    }
  }
}

proof fn ends_come_off(drive: [Pass]) {
  require is_paired(drive)
  claim is_paired(without_ends(drive)) and without_ends(drive).size <= drive.size

  if drive.size >= 2 and drive[drive.size - 1] == drive[0].partner() {
    ends_come_off(drive[1..drive.size - 1])
  }
}
