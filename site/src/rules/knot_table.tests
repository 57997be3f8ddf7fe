import ./determinant { determinant }
import ./jones { jones, signed }
import ./slack { without_slack }
import ./twists { Pass, untwist }
import ./verdict { judge }

// The passes are numbered from 1, and the code lists the even pass that shares
// a crossing with each odd one. The odd pass is on top, unless the number is negative.
fn from_dowker_code(code: [Int]) -> List<Pass> {
  var drive = List.filled(2 * code.size, Pass { crossing: 0, is_over: true })
  for crossing, even in code {
    drive[2 * crossing] = Pass { crossing, is_over: even > 0 }
    drive[even.abs() - 1] = Pass { crossing, is_over: even < 0 }
  }

  drive
}

// How to tie each knot. This goes by the title, since that's what the player is told. The granny
// and the reef differ only in mirroring one half, which no determinant can see.
fn dowker_code(title: Str) -> List<Int> {
  match title {
    "trefoil" => [4, 6, 2]
    "figure-eight" => [4, 6, 8, 2]
    "cinquefoil" => [6, 8, 10, 2, 4]
    "three-twist knot" => [4, 8, 10, 2, 6]
    "stevedore" => [4, 8, 12, 10, 2, 6]
    "granny" => [4, 6, 2, 10, 12, 8]
    "reef knot" => [4, 6, 2, -10, -12, -8]
    "Miller Institute knot" => [4, 8, 10, 12, 2, 6]
    "knot 6₃" => [4, 8, 10, 2, 12, 6]
    "septafoil" => [8, 10, 12, 14, 2, 4, 6]
    "five-twist knot" => [4, 10, 14, 12, 2, 8, 6]
    "knot 7₃" => [6, 10, 12, 14, 2, 4, 8]
    "endless knot" => [6, 10, 12, 14, 4, 2, 8]
    "trefoil joined to a figure-eight" => [4, 6, 2, 10, 12, 14, 8]
    "knot 7₅" => [4, 10, 12, 14, 2, 8, 6]
    "knot 7₆" => [4, 8, 12, 2, 14, 6, 10]
    "knot 7₇" => [4, 8, 10, 12, 2, 14, 6]
    else => panic("there's no code for the {title}")
  }
}

test "each row has the crossings and the determinant of the knot that it names" {
  for knot in Knot.all {
    code = dowker_code(knot.title)
    drive = from_dowker_code(code)
    expect is_reduced(drive) and can_be_drawn(drive)
    expect (knot, knot.crossings, knot.determinant) == (knot, code.size, determinant(drive))
    expect Knot.all.count(other => other.title == knot.title) == 1
  }
}

// Any knot this small can be drawn going over and under by turns, and such a drawing has the fewest
// crossings that it can if it's reduced. So this finds them all, with no table to go by.
test "the table has just the numbers that turn up when every small knot is drawn" {
  size = each(1..=most_crossings_listed)
  drives = orders(List.filled_by(size, i => 2 * i + 2)).map(code => from_dowker_code(code))
  drawn = drives.filter(drive => is_reduced(drive) and can_be_drawn(drive))
  listed = Knot.all.filter(knot => knot.crossings == size)
  expect Set.of(drawn.map(drive => determinant(drive)))
    == Set.of(listed.map(knot => knot.determinant))
}

// The knots that a drive ties, in all the ways that it can be drawn. Mirror images are left out.
fn tied_by(drive: [Pass]) -> List<Knot> {
  drawings(drive).map(right_handed => {
    coefficients = jones(signed(drive, right_handed))
    [knot] = Knot.all.filter(listed => listed.has_polynomial(coefficients))
      else panic("{coefficients} isn't the polynomial of just one knot")
    knot
  })
}

test "each row has the polynomial of the knot that it names, and no other row has" {
  knot = each(Knot.all)
  tied = Set.of(tied_by(from_dowker_code(dowker_code(knot.title))))

  // Mirroring one half of either of these keeps its drive, and makes it the other.
  expect tied
    == Set.of(if knot is :granny | :reef { [Knot.granny, :reef] } else { List.filled(1, knot) })
}

// This tries each way that a road with no slack can lie, with each choice of over and under.
test "every drawing of up to seven crossings is named, unless it gives 1" {
  set_time_limit(120s)
  size = each(3..=most_crossings_listed)
  var named = Set<Knot>()
  for code in orders(List.filled_by(size, i => 2 * i + 2)) {
    woven = from_dowker_code(code)
    if untwist(woven).size < woven.size { continue }
    for right_handed in drawings(woven) {
      for swaps in 0..(1 << (size - 1)) {
        swapped = List.filled_by(size, i => i).filter(i => ((swaps >> i) & 1) == 1)
        drive = woven.map(pass => if swapped.has(pass.crossing) { pass.partner() } else { pass })
        if without_slack(drive).size < drive.size or determinant(drive) == 1 { continue }
        hands = List.filled_by(size, i => i).filter(i => right_handed.has(i) != swapped.has(i))
        named.add(judge(determinant(drive), signed(drive, hands)).knot() else panic("no name"))
      }
    }
  }

  expect Knot.all.filter(knot => knot.crossings == size and not named.has(knot)) == []
}

fn orders(numbers: [Int]) -> List<List<Int>> {
  if numbers.is_empty() { return [[]] }
  numbers.flat_map(last => orders(numbers.filter(n => n != last)).map(rest => rest + [last]))
}

fn partner_of(drive: [Pass], at: Int) -> Int {
  drive.find(drive[at].partner()) else panic("a pass has no partner")
}

// No crossing could be undone by turning over the loop on one side of it.
fn is_reduced(drive: [Pass]) -> Bool {
  for from in 0..drive.size {
    to = partner_of(drive, from)
    if from < to and every at in from..to { from <= partner_of(drive, at) <= to } { return false }
  }

  true
}

fn can_be_drawn(drive: [Pass]) -> Bool { not drawings(drive).is_empty() }

// By Euler's formula, a drawing on flat ground has two more regions than crossings. Each bit of
// `hands` says whether the lower strand of a crossing comes from the left or the right. This gives
// the right-handed crossings of each drawing.
fn drawings(drive: [Pass]) -> List<List<Int>> {
  partners = List.filled_by(drive.size, at => partner_of(drive, at))
  crossings = List.filled_by(drive.size / 2, i => i)
  List
    .filled_by(1 << (crossings.size - 1), hands => hands)
    .filter(hands => regions(drive, partners, hands) == crossings.size + 2)
    .map(hands => crossings.filter(crossing => ((hands >> crossing) & 1) == 1))
}

// Walks round each region, by turning left at every crossing.
fn regions(drive: [Pass], partners: [Int], hands: Int) -> Int {
  var walked = List.filled(2 * drive.size, false), count = 0
  for start in 0..walked.size {
    if not walked[start] { count += 1 }
    var at = start / 2, is_forward = start % 2 == 1
    while not walked[2 * at + Int(is_forward)] {
      walked[2 * at + Int(is_forward)] = true
      if drive[at].is_over == (((hands >> drive[at].crossing) & 1) == 1) {
        is_forward = not is_forward
      }

      at = (partners[at] + if is_forward { 1 } else { -1 }).floor_mod(drive.size)
    }
  }

  count
}
