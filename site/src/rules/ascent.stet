// The timing and the path of a cord's flight, from the map to the sky.
import math
import ./cord { Cord, Vector, map_scale, rolled }
import ./geometry { land_width, sky_height }

// These are for a sky with no headroom.
const room_above = 178.0
const room_beside = 340.0
const largest_scale = 84.0

// These are in seconds from the start of the flight.
const lift_off = 0.5
const arrival = 3.5
pub const end_of_twirl = 10.0

// The pulling starts gently, so that the eye can follow it, and speeds up to 300 pulls a second.
pub fn pulls_due(seconds: F64) -> Int {
  time = max(seconds - lift_off, 0.0)
  speeding_up = min(time, 5.0)
  (30.0 * speeding_up * speeding_up + 300.0 * (time - speeding_up)).to_int_clamped()
}

// Goes smoothly from 0 to 1 between two times.
fn eased(seconds: F64, from: F64, to: F64) -> F64 {
  part = ((seconds - from) / (to - from)).clamp(0.0, 1.0)
  part * part * (3.0 - 2.0 * part)
}

// The cord's points in the picture, and how large one of its thicknesses is there.
pub data Pose { points: List<Vector>, scale: F64 }

// `roll` is how far the player has turned it, and `headroom` is how far the sky goes on upward.
pub fn posed(cord: Cord, seconds: F64, roll: Vector, headroom: F64) -> Pose {
  center = cord.center()
  twirl = 2.0 * math.pi * eased(seconds, arrival, end_of_twirl)
  offsets = cord.points().map(point => rolled(point - center, twirl + roll.x, roll.y))

  height = eased(seconds, lift_off, arrival)
  scale = map_scale + (scale_in_sky(offsets, headroom) - map_scale) * height
  on_map = center * map_scale + Vector { x: 0.0, y: sky_height, z: 0.0 }
  perch = Vector { x: land_width / 2.0, y: (sky_height - headroom) / 2.0 - 10.0, z: 0.0 }
  place = on_map.mix(perch, height)
  Pose { points: offsets.map(offset => place + offset * scale), scale }
}

// As large as will fit, with a margin for the cord's own width.
fn scale_in_sky(offsets: [Vector], headroom: F64) -> F64 {
  margin = 0.3
  (above, beside) = (room_above + headroom / 2.0, room_beside + headroom / 4.0)
  var scale = largest_scale * above / room_above
  for offset in offsets {
    scale = min(scale, above / (offset.y.abs() + margin))
    scale = min(scale, beside / (offset.length() + margin))
  }

  scale
}
