import json
import random
import ./board { Cell, cells, sketched }
import ./geometry { cell_size, middle }
import ./gesture { Position }
import ./road { closed_roads }
import ./tangles { large_tangle }
import ./tile { Side, Tile, opposite }

fn key_press(from: Cell, side: Side) -> Gesture {
  var press = Gesture(0, from)
  press.step(side)
  press
}

test "a wandering run keeps the older crossings, weaves only as it closes, and undoes by presses" {
  seed = u32(each(1..=20))
  var rng = random.new(seed), start = large_tangle(seed)
  for _ in 0..40 { start.put(Cell(rng.below(6), rng.below(7)), :meadow) }
  var journal = Journal(start), so_far: Run? = none, cursor = Cell(3, 3)
  for _ in 0..200 {
    press = key_press(cursor, Side.all[rng.below(4)])
    before = journal.land
    so_far = carry_on(edit journal, so_far, press, :draw)
    changed = cells.filter(cell => journal.land.at(cell) != before.at(cell))
    expect changed.all(cell => not start.at(cell).is_crossing())
    if closed_roads(journal.land).size == closed_roads(before).size {
      expect changed.all(cell => cell == cursor or cell == press.end())
    }

    var undone = copy journal
    undone.undo()
    expect changed.is_empty() or undone.land == before
    cursor = press.end()
  }
}

test "after each press, a run that never turns back has left the map that a drag would" (
  placed: List<(Cell, Tile)>,
  start: Cell,
  seed: u32,
) {
  var rng = random.new(seed), before = Board()
  for (cell, tile) in placed { before.put(cell, tile) }
  var journal = Journal(before), so_far: Run? = none, heading: Side? = none
  var drag = Gesture(0, start, origin: middle(start))
  for _ in 0..40 {
    side = Side.all[rng.below(4)]
    next = drag.end().neighbor(side) else continue
    if heading == opposite(side) { continue }
    heading = side
    so_far = carry_on(edit journal, so_far, key_press(drag.end(), side), :draw)
    drag.chase(Position { in_cells: middle(next) / cell_size, in_pixels: middle(next) })
    expect journal.land == drag.outcome(before, :draw, before)
  }
}

test "a journal from a version that kept no count opens with its steps, and breaks a run" {
  var journal = Journal(sketched("──"))
  so_far = carry_on(edit journal, none, key_press(Cell(0, 0), :east), :draw)
  journal = json.decode<Journal>(`{"land":".╭╮\n╭══╮\n╰═╯\n.╰─╯","earlier":["──"],"later":[]}`)
  expect journal.can_undo() and journal.changes == so_far.changes
  _ = carry_on(edit journal, so_far, key_press(Cell(3, 1), :south), :draw)
  expect journal.land == sketched(".╭╮\n╭══╮\n╰═╯│\n.╰─╯")
}
