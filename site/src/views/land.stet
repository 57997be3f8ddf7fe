// The map, on which the roads are laid.
import ../rules/board { Board, Cell, cells }
import ../rules/geometry { Point, land_height, land_width, move_to }
import ../rules/gesture { Position }
import ../rules/road { closed_roads }
import ../rules/tile { Side }
import ../rules/tools { can_twist }
import ../state/hand
import ./car { Car }
import ./keys
import ./scenery { Scenery }
import ./tiles { Barrier, Lane, Overpass }

pub view Land() {
  live paved = paved_sides(hand.preview)

  <svg
    class="land"
    viewBox="0 0 {land_width} {land_height}"
    role="application"
    tabindex="0"
    aria-label="The map"
    on.keydown={keys.press_on_map(event)}
    on.pointerdown={if event.button == 0 { hand.press(event.id, position(event)) }}
    on.pointermove={hand.move(event.id, position(event))}
    on.pointerup={hand.release(event.id)}
    on.pointercancel={hand.interrupt(event.id)}
  >
    <Fields/>
    <Scenery land={hand.preview}/>
    <Gaps land={hand.preview}/>
    <Lanes land={hand.preview} paved={@paved}/>
    <Car is_beneath={true}/>
    <Structures land={hand.preview} paved={@paved}/>
    <Car is_beneath={false}/>
    if hand.tool == :twist { <TwistSpots land={hand.preview}/> }
    <rect
      class="cursor"
      x="-47"
      y="-47"
      width="94"
      height="94"
      rx="12"
      transform={move_to(hand.cursor)}
    />
  </svg>
  <p class="whereabouts sr-only" aria-live="polite">{describe(hand.preview, hand.cursor)}</p>
}

fn describe(land: Board, cell: Cell) -> Text {
  tile = land.at(cell)
  place = "Column {cell.column + 1}, row {cell.row + 1}: {tile.piece.name.replace("_", " ")}"
  if tile == :meadow { return place }
  routes = tile.strands().map(strand => "{strand.from.name} to {strand.to.name}")
  "{place}, {routes.join(if tile.is_crossing() { " over " } else { " and " })}"
}

fn position(event: PointerEvent) -> Position {
  Position {
    in_cells: Point { x: event.x, y: event.y } * (F64(board.columns) / event.width),
    in_pixels: Point { x: event.client_x, y: event.client_y },
  }
}

type Sides = Set<(Cell, Side)>

fn paved_sides(land: Board) -> Sides {
  steps = closed_roads(land).flat_map(road => road.steps)
  Set.of(steps.flat_map(step => [(step.cell, step.entry), (step.cell, step.exit)]))
}

// A faint checkerboard shows where the tiles go.
view Fields() {
  for cell in cells key cell.index() {
    if (cell.column + cell.row) % 2 == 0 {
      <rect
        class="field"
        x="-50"
        y="-50"
        width="100"
        height="100"
        rx="12"
        transform={move_to(cell)}
      />
    }
  }
}

// Marks the fields where a road is waiting to go on.
view Gaps(land: Board) {
  for cell in cells key cell.index() {
    if land.is_gap(cell) {
      <g class="gap" transform={move_to(cell)}><circle r="24"/><path d="M-11 0H11M0-11V11"/></g>
    }
  }
}

view Lanes(land: Board, paved: Sides) {
  for cell in cells key cell.index() {
    for i, strand in land.at(cell).strands() key i {
      <g transform={move_to(cell)}>
        <Lane strand={strand} is_paved={paved.has((cell, strand.from))}/>
      </g>
    }
  }
}

view Structures(land: Board, paved: Sides) {
  for cell in cells key cell.index() {
    tile = land.at(cell)
    top = tile.first else continue
    <g transform={move_to(cell)}>
      if tile.is_crossing() {
        <Overpass tile={tile} is_paved={paved.has((cell, top.from))}/>
      }
      for side in land.loose_ends(cell) { <Barrier side={side}/> }
    </g>
  }
}

view TwistSpots(land: Board) {
  for cell in cells key cell.index() {
    if can_twist(land, cell) {
      <circle class="twist-spot" r="45" transform={move_to(cell)}/>
    }
  }
}
