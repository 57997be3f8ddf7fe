// The map, on which the roads are laid.
import ../rules/board { Board, Cell, cells }
import ../rules/geometry { land_height, land_width, move_to }
import ../rules/road { closed_roads }
import ../rules/tile { Side }
import ./tiles { Barrier, Lane, Overpass }

pub view Land(land: Board) {
  live paved = paved_sides(land)

  <svg class="land" viewBox="0 0 {land_width} {land_height}" role="img" aria-label="The map">
    <Fields/>
    <Lanes land={land} paved={@paved}/>
    <Structures land={land} paved={@paved}/>
  </svg>
}

type Sides = Set<(Cell, Side)>

fn paved_sides(land: Board) -> Sides {
  steps = closed_roads(land).flat_map(road => road.steps)
  Set.of(steps.flat_map(step => [(step.cell, step.entry), (step.cell, step.exit)]))
}

// A faint checkerboard shows where the tiles go.
view Fields() {
  for cell in cells key cell.index() {
    if (cell.column + cell.row) % 2 == 0 {
      <rect
        class="field"
        x="-50"
        y="-50"
        width="100"
        height="100"
        rx="12"
        transform={move_to(cell)}
      />
    }
  }
}

view Lanes(land: Board, paved: Sides) {
  for cell in cells key cell.index() {
    for i, strand in land.at(cell).strands() key i {
      <g transform={move_to(cell)}>
        <Lane strand={strand} is_paved={paved.has((cell, strand.from))}/>
      </g>
    }
  }
}

view Structures(land: Board, paved: Sides) {
  for cell in cells key cell.index() {
    tile = land.at(cell)
    top = tile.first else continue
    <g transform={move_to(cell)}>
      if tile.is_crossing() {
        <Overpass tile={tile} is_paved={paved.has((cell, top.from))}/>
      }
      for side in land.loose_ends(cell) { <Barrier side={side}/> }
    </g>
  }
}
