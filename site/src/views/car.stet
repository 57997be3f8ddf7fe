// A motorist tours the featured road, which shows which road that is.
import ../rules/geometry { along }
import ../state/country
import ../state/hand
import ./motion { Frames, prefers_stillness }

const tiles_per_second = 1.5

// How many tiles the car has been through.
var mileage = 0.0

task drive {
  run while country.featured is not none

  var frames = Frames()
  while not prefers_stillness() {
    now = await Window.next_frame()
    @mileage += frames.seconds_until(now) * tiles_per_second
  }
}

// The map draws this twice, beneath its bridges and above them. The car is in one of the two.
pub view Car(is_beneath: Bool) {
  road = country.featured else return
  step = road.steps[@mileage.to_int_clamped() % road.steps.size]
  is_dug_up = hand.preview.at(step.cell).exit(step.entry) != step.exit

  if is_dug_up or is_beneath != (step.level == :under) { return }

  fraction = @mileage - @mileage.floor()
  place = along(step, fraction)
  heading = along(step, fraction + 0.01) - place

  <g
    class="car"
    class.beneath={is_beneath}
    transform="translate({place.x} {place.y}) rotate({heading.y.atan2(heading.x).to_degrees()})"
  >
    <path d="M-12-9h7m9 0h7M-12 9h7m9 0h7" stroke="#1d1f24" stroke-width="4"/>
    <rect x="-17" y="-9" width="34" height="18" rx="7" fill="#7fdbe0"/>
    <rect x="-11" y="-7" width="19" height="14" rx="4" fill="#23414f"/>
    <rect x="-8" y="-7" width="11" height="14" rx="2" fill="#fffaf0"/>
    <path d="M15-6v3m0 6v3" stroke="#fff3b0" stroke-width="3"/>
  </g>
}
