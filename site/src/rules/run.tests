import json
import random
import ./board { Cell, cells, sketched }
import ./geometry { middle, middle_in_cells }
import ./gesture { Position }
import ./road { closed_roads }
import ./tangles { large_tangle, undone_trefoil_sketch }
import ./tile { Side, Tile, opposite }

test "a wandering run keeps the older crossings, weaves only as it closes, and undoes by presses" {
  seed = u32(each(1..=20))
  var rng = random.new(seed), start = large_tangle(seed)
  for _ in 0..40 { start.put(Cell(rng.below(6), rng.below(7)), :meadow) }
  var history = MapHistory(start), so_far: Run? = none, cursor = Cell(3, 3)
  var heading: Side? = none, turned_on = Set<Cell>()
  for _ in 0..200 {
    side = Side.all[rng.below(4)]
    next = cursor.neighbor(side) else continue
    if heading is some(last) and side != last and side != opposite(last) { turned_on.add(cursor) }
    heading = side
    before = history.land
    so_far = carry_on(edit history, so_far, cursor, side, :draw)
    changed = cells.filter(cell => history.land.at(cell) != before.at(cell))

    // Like a drag, it replaces a crossing that it turns on.
    expect changed.all(cell => turned_on.has(cell) or not start.at(cell).is_crossing())
    if closed_roads(history.land).size == closed_roads(before).size {
      expect changed.all(cell => cell == cursor or cell == next)
    }

    var undone = copy history
    undone.undo()
    expect changed.is_empty() or undone.land == before
    cursor = next
  }
}

test "after each press, a run that never turns back has left the map that a drag would" (
  placed: List<(Cell, Tile)>,
  start: Cell,
  seed: u32,
) {
  var rng = random.new(seed), before = Board()
  for (cell, tile) in placed { before.put(cell, tile) }
  var history = MapHistory(before), so_far: Run? = none, heading: Side? = none
  var drag = Gesture(0, start, origin: middle(start))
  for _ in 0..40 {
    side = Side.all[rng.below(4)]
    next = drag.end().neighbor(side) else continue
    if heading == opposite(side) { continue }
    heading = side
    so_far = carry_on(edit history, so_far, drag.end(), side, :draw)
    drag.chase(Position { in_cells: middle_in_cells(next), in_pixels: middle(next) })
    expect history.land == drag.outcome(before, :draw, before)
  }
}

fn walked(sides: [Side], tool: Tool, land: Board) -> Board {
  var history = MapHistory(land), so_far: Run? = none, cursor = Cell(1, 1)
  for side in sides {
    so_far = carry_on(edit history, so_far, cursor, side, tool)
    cursor = cursor.neighbor(side) else panic("that's off the map")
  }

  history.land
}

test "a press that turns straight back leaves the road, and the next sets out afresh" {
  expect walked([:east, :east, :west], :draw, Board()) == sketched(".\n.───")
  expect walked([:east, :east, :west, :south], :draw, Board()) == sketched(".\n.─║─\n..│")
}

test "a run erases each field that it touches, and twists each bend that it leaves" {
  expect walked([:east, :west, :west], :erase, sketched(".\n────")) == sketched(".\n...─")
  expect walked([:east, :east], :twist, sketched(".\n.─╯")) == sketched(".\n.─═╮\n..╰╯")
}

test "a history from a version that kept no count opens with its steps, and breaks a run" {
  var history = MapHistory(sketched("──"))
  so_far = carry_on(edit history, none, Cell(0, 0), :east, :draw)
  history = json.decode<MapHistory>(`{"land":".╭╮\n╭══╮\n╰═╯\n.╰─╯","earlier":["──"],"later":[]}`)
  expect history.can_undo() and history.changes == so_far.changes
  _ = carry_on(edit history, so_far, Cell(3, 1), :south, :draw)
  expect history.land == sketched(undone_trefoil_sketch)
}
