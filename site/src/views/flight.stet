// The featured road lifts off the map as a cord, tightens as it rises, and hangs in the sky.
import icons { Icon }
import ../rules/ascent { end_of_twirl, posed, pulls_due }
import ../rules/cord { Cord, Vector }
import ../rules/geometry { land_height, land_width, sky_height }
import ../rules/road { Road }
import ./keys
import ./motion { Frames, prefers_stillness }
import ./rope { Rope }
import ./sky

// With reduced motion, the cord is tightened out of sight, by this many pulls in each frame.
const hurried_pulls = 40

// An arrow key turns the cord as far as a drag of this many pixels.
const arrow_pixels = 20.0

pub view Flight(road: Road) {
  var cord = Cord(road)
  var seconds = 0.0
  var replays = 0
  var roll = Vector.zero()
  var is_still = false
  var holding_pointer: Int? = none

  fn turn(dx: F64, dy: F64) { @roll += Vector { x: dx, y: dy, z: 0.0 } / 80.0 }

  fn turn_by_key(event: KeyEvent) {
    side = keys.arrow(event.key) else return
    if keys.is_shortcut(event) { return }
    turn(F64(side.dx) * arrow_pixels, F64(side.dy) * arrow_pixels)
    event.prevent_default()
  }

  fn let_go(pointer: Int) {
    if @holding_pointer == pointer { @holding_pointer = none }
  }

  task fly {
    restart on road, @replays

    @cord = Cord(road)
    @roll = Vector.zero()
    @is_still = prefers_stillness()
    @seconds = if @is_still { end_of_twirl } else { 0.0 }
    var frames = Frames()
    while @seconds < end_of_twirl or not @cord.is_taut() {
      now = await Window.next_frame()
      @seconds += frames.seconds_until(now)
      due = if @is_still { @cord.pulls + hurried_pulls } else { pulls_due(@seconds) }
      while @cord.pulls < due and not @cord.is_taut() { @cord.pull() }
    }
  }

  live pose = posed(@cord, @seconds, @roll, sky.headroom)

  <svg
    class="flight"
    viewBox="0 {0.0 - sky.headroom} {land_width} {sky.headroom + sky_height + land_height}"
    role="img"
    aria-label="The road as a cord"
  >
    if @cord.is_taut() or not @is_still { <Rope points={@pose.points} scale={@pose.scale}/> }
  </svg>
  <div
    class="grip"
    style.aspect-ratio={land_width / (sky.headroom + sky_height)}
    role="application"
    tabindex="0"
    aria-label="Turn the cord"
    on.keydown={turn_by_key(event)}
    on.pointerdown={
      if event.button == 0 and @holding_pointer is none { @holding_pointer = event.id }
    }
    on.pointermove={if @holding_pointer == event.id { turn(event.dx, event.dy) }}
    on.pointerup={let_go(event.id)}
    on.pointercancel={let_go(event.id)}
  ></div>
  <p class="caption">
    if @cord.is_taut() { "Taut. Drag to turn it." } else { "Pulling tight…" }
  </p>
  <button class="small" on.click={@replays += 1}>
    <Icon name={icons.rotate_ccw}/>"Pull again"
  </button>
}
