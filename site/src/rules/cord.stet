// A road as a loop of elastic cord, which shrinks until it's taut. The cord is a ring of
// overlapping beads that can't pass through each other, so it keeps its knot. Lengths are in cord
// thicknesses.
import math
import vectors { Vec3 }
import ./geometry { along }
import ./road { Road }

pub type Vector = Vec3<F64>

// How much of the map one thickness covers.
pub const map_scale = 50.0

const spacing = 0.5
const tension = 0.02
const firmness = 0.4
const momentum = 0.85

// A bead moves too little in one pull to jump through another strand.
const top_speed = 0.06

// Finding which beads are close is slow, so it's only done every few pulls.
const pulls_per_survey = 5

// A loop with no knot would shrink to nothing, so it stops at this length. Any knot needs more.
const ring_length = 14.0

// The cord counts as taut once this many pulls in a row have gained nothing.
const patience = 300

// Even a cord that never stops trembling is left alone in the end.
const most_pulls = 12_000

type Bead { place: Vector, velocity: Vector = Vector.zero() }

pub type Cord {
  beads: List<Bead>,
  close_pairs: List<(Int, Int)> = [],
  shortest_length: F64,
  noted_radius: F64 = 0.0,
  pub readonly pulls: Int = 0,
  idle_pulls: Int = 0,
}

pub fn Cord.new(road: Road) -> Cord {
  var beads = List<Bead>()
  for step in road.steps {
    rise = match step.level {
      :ground => 0.0
      :over => 0.55
      :under => -0.55
    }

    for fraction in [0.0, 0.25, 0.5, 0.75] {
      point = along(step, fraction) / map_scale
      beads.push(Bead {
        place: Vector { x: point.x, y: point.y, z: rise * (fraction * math.pi).sin() },
      })
    }
  }

  Cord { shortest_length: length(beads), beads }
}

pub fn Cord.points(self) -> List<Vector> { @beads.map(bead => bead.place) }
pub fn Cord.is_taut(self) -> Bool { @idle_pulls >= patience or @pulls >= most_pulls }

pub fn Cord.center(self) -> Vector {
  var total = Vector.zero()
  for bead in @beads { total += bead.place }
  total / F64(@beads.size)
}

pub fn Cord.radius(self) -> F64 {
  center = @center()
  var farthest = 0.0
  for bead in @beads { farthest = max(farthest, (bead.place - center).length()) }
  farthest
}

// Draws the cord a little tighter.
pub fn Cord.pull(edit self) {
  if @pulls % pulls_per_survey == 0 {
    respace(edit @beads)
    @close_pairs = close_pairs(@beads)
  }

  move_beads(edit @beads, @close_pairs)
  @keep_length(min(ring_length, @shortest_length))
  @level()
  @note_progress()
}

// A ring keeps its length while it unfolds, so a change of radius counts as progress too.
fn Cord.note_progress(edit self) {
  @pulls += 1
  (now, radius) = (length(@beads), @radius())
  if now < @shortest_length * 0.995 or (radius - @noted_radius).abs() > radius * 0.03 {
    @shortest_length = min(now, @shortest_length)
    @noted_radius = radius
    @idle_pulls = 0
  } else {
    @idle_pulls += 1
  }
}

fn link(beads: [Bead], from: Int) -> Vector {
  beads[(from + 1) % beads.size].place - beads[from].place
}

fn length(beads: [Bead]) -> F64 {
  var total = 0.0
  for i in 0..beads.size { total += link(beads, i).length() }
  total
}

// The beads that could touch before the next survey. Near neighbors on the cord are meant to
// overlap.
fn close_pairs(beads: [Bead]) -> List<(Int, Int)> {
  range = 1.0 + 2.0 * top_speed * F64(pulls_per_survey)
  var pairs = List<(Int, Int)>()
  for i, bead in beads {
    for j in i + 3..min(beads.size, beads.size + i - 2) {
      if (beads[j].place - bead.place).length_squared() < range * range { pairs.push((i, j)) }
    }
  }

  pairs
}

fn move_beads(edit beads: List<Bead>, pairs: [(Int, Int)]) {
  for i in 0..beads.size {
    attract(edit beads, i, (i + 1) % beads.size, link(beads, i) * tension)
  }

  for (i, j) in pairs {
    gap = beads[j].place - beads[i].place
    distance = gap.length()
    if 0.0 < distance < 1.0 {
      attract(edit beads, i, j, gap * (firmness * (distance - 1.0) / distance))
    }
  }

  for edit bead in beads {
    bead.velocity = bead.velocity * min(momentum, top_speed / bead.velocity.length())
    bead.place += bead.velocity
  }
}

fn attract(edit beads: List<Bead>, first: Int, second: Int, take force: Vector) {
  beads[first].velocity += force
  beads[second].velocity -= force
}

fn Cord.keep_length(edit self, least: F64) {
  growth = least / length(@beads)
  if growth <= 1.0 { return }
  center = @center()
  for edit bead in @beads { bead.place = center + (bead.place - center) * growth }
}

// Tips the whole cord a little toward lying flat, so that it doesn't end up edge-on to the viewer.
fn Cord.level(edit self) {
  center = @center()
  var lean = Vector.zero(), spread = 0.0
  for bead in @beads {
    offset = bead.place - center
    lean += offset * offset.z
    spread += offset.length_squared()
  }

  tip = lean * (0.2 / spread)
  for edit bead in @beads {
    bead.place = center + rolled(bead.place - center, tip.x, tip.y)
  }
}

// Turns a point around the origin, as on a ball that's rolled east and then south by these angles.
pub fn rolled(point: Vector, east: F64, south: F64) -> Vector {
  z = point.z * east.cos() - point.x * east.sin()
  Vector {
    x: point.x * east.cos() + point.z * east.sin(),
    y: point.y * south.cos() + z * south.sin(),
    z: z * south.cos() - point.y * south.sin(),
  }
}

// A shorter cord needs fewer beads. The new ones are spread evenly along the old ones' line.
fn respace(edit beads: List<Bead>) {
  total = length(beads)
  surplus =
    (F64(beads.size) - total / spacing).trunc().to_int() else panic("the cord has no length")
  count = beads.size - surplus
  var spaced = List<Bead>(), from = 0, ahead = 0.0
  for _ in 0..count {
    while ahead > link(beads, from).length() {
      ahead -= link(beads, from).length()
      from += 1
    }

    place = beads[from].place + link(beads, from).normalize_or_zero() * ahead
    spaced.push(Bead { place, velocity: beads[from].velocity })
    ahead += total / F64(count)
  }

  beads = spaced
}
