// Draws a closed line in space as a rope. SVG has no depth, so the rope is cut into short pieces,
// and the farthest are drawn first.
import ../rules/cord { Vector }

pub view Rope(points: [Vector], scale: F64) {
  // It's drawn thinner than it's simulated, which leaves gaps to see the knot through.
  width = scale * 0.56
  back_to_front = List.filled_by(points.size, i => i).sorted_by(i => points[i].z.ordered_bits())

  <g class="rope" fill="none">
    for layer, i in back_to_front key layer {
      // Nearer pieces are lighter.
      lightness = (49.0 + 10.0 * points[i].z / scale).clamp(34.0, 62.0).round_to(1)

      // Each coat is a little longer than the one beneath it, to hide the joints.
      <g>
        <path d={piece(points, i, 0.0)} stroke="#54190f" stroke-width={width}/>
        <path
          d={piece(points, i, 0.06)}
          stroke="hsl(9 70% {lightness}%)"
          stroke-width={width * 0.84}
        />
        if i % 2 == 0 {
          <path d={piece(points, i, -0.08)} stroke="#ffdf8e" stroke-width={width * 0.1}/>
        }
      </g>
    }
  </g>
}

// A curve around one point, from halfway to the one before until halfway to the one after.
fn piece(points: [Vector], i: Int, extra: F64) -> Text {
  here = points[i]
  start = here.mix(points[(i + points.size - 1) % points.size], 0.5 + extra)
  end = here.mix(points[(i + 1) % points.size], 0.5 + extra)
  "M{written(start)}Q{written(here)} {written(end)}"
}

fn written(point: Vector) -> Text {
  "{(point.x * 10.0).round() / 10.0} {(point.y * 10.0).round() / 10.0}"
}
