// A knot as a diagram, in which the lower strand is broken at each crossing.
import ../rules/geometry { cell_size, middle, move_to }
import ../rules/knot_table { Knot }
import ../rules/pictures { pictured }
import ../rules/road { Road, closed_roads }
import ../rules/tile { Strand }
import ./tiles { center_line }

pub view Picture(knot: Knot) {
  road = closed_roads(pictured(knot))[0]

  <svg class="diagram" viewBox={frame(road)} role="img" aria-label="The {knot.title}">
    for i, step in road.steps key i {
      <path
        class={step.level.name}
        d={center_line(Strand(step.entry, step.exit))}
        transform={move_to(step.cell)}
      />
    }
  </svg>
}

// The road's fields, less some of the margin that the outer ones have.
fn frame(road: Road) -> Text {
  var least = middle(road.steps[0].cell), most = least
  for step in road.steps {
    least = least.min(middle(step.cell))
    most = most.max(middle(step.cell))
  }

  margin = cell_size / 5.0
  size = most - least
  "{least.x - margin} {least.y - margin} {size.x + 2.0 * margin} {size.y + 2.0 * margin}"
}
