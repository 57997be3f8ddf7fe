import math
import random
import ./doodles { between, dragged, oval, polar, sole_road }

test "an oval closes if it's let go within a tap's slip of where it was pressed" (seed: u32) {
  var rng = random.new(seed)
  for pixels in [26.0, 65.0] {
    lap = oval(edit rng)
    slip = polar(between(edit rng, 0.0, 9.9) / pixels, rng.float() * math.tau)
    expect sole_road(dragged(Board(), lap, pixels)) == (0, 1)
    expect sole_road(dragged(Board(), lap + [lap[0] + slip], pixels)) == (0, 1)
  }
}
