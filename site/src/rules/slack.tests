import random
import ./determinant { determinant }
import ./road { closed_roads }
import ./tangles { from_gauss_code, slack_tangle }

const trefoil = from_gauss_code([1, -2, 3, -1, 2, -3])

test "an overlap comes out in either order, wherever the lap starts" {
  under = from_gauss_code(each([-8, -9], [-9, -8]))
  drive = trefoil[..2] + from_gauss_code([8, 9]) + trefoil[2..] + under
  start = each(0..10)
  expect without_slack(drive[start..] + drive[..start]).size == 6
}

test "a clasp isn't slack, and nor are two bridges whose underpasses are apart" {
  drive = from_gauss_code(each([1, -2, 3, -1, 2, -3], [1, 2, -3, -1, 4, 3, -2, -4]))
  expect without_slack(drive) == drive
}

test "a twist can hide an overlap, which can hide another twist" {
  hidden = from_gauss_code([7, 8, 6, -6, 9, -7])
  expect without_slack(hidden + trefoil[..4] + from_gauss_code([-8, -9]) + trefoil[4..]) == trefoil
}

// The crossings that could go next, found by measuring round the lap.
fn loose_crossings(drive: [Pass]) -> List<List<Int>> {
  overs = drive.filter(pass => pass.is_over)
  overs.flat_map(a => {
    lying_with = overs.filter(b => {
      are_neighbors(drive, a, b) and are_neighbors(drive, a.partner(), b.partner())
    })

    var found: List<List<Int>> = lying_with.map(b => [a.crossing, b.crossing])
    if are_neighbors(drive, a, a.partner()) { found.push([a.crossing]) }
    found
  })
}

fn are_neighbors(drive: [Pass], a: Pass, b: Pass) -> Bool {
  [from, to] = [a, b].filter_map(pass => drive.find(pass)) else panic("a pass is missing")
  [1, drive.size - 1].has((from - to).abs())
}

test "in whatever order slack comes out, as many crossings are left, with one number" (seed: u32) {
  set_time_limit(120s)
  road = closed_roads(slack_tangle(seed))[0]
  var rng = random.new(seed), drive = road.drive()
  loop {
    choices = loose_crossings(drive)
    if choices.is_empty() { break }
    gone = choices[rng.below(choices.size)]
    drive.retain(pass => not gone.has(pass.crossing))
  }

  expect road.left_count() == drive.size / 2
  expect determinant(without_slack(road.drive())) == road.determinant()
}
