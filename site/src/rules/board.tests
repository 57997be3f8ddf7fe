test "a board reads back from its sketch" (placed: List<(Cell, Tile)>) {
  var board = Board()
  for (cell, tile) in placed { board.put(cell, tile) }
  expect Board.from_sketch(board.sketch()) == board
}

test "a sketch is refused if it's too large or has a strange symbol" {
  expect Board.from_sketch(each("╭x", ".".repeat(13), ".\n".repeat(8))) is none
}

test "a road's end is loose at the border, at a meadow, and at the flank of another road" {
  board = sketched("──│")
  expect board.loose_ends(Cell(0, 0)) == [:west]
  expect board.loose_ends(Cell(1, 0)) == [:east]
  expect board.loose_ends(Cell(2, 0)) == [:north, :south]
}

fn clockwise(side: Side) -> Side { Side.all[(Int(side) + 1) % 4] }

test "turning a tile turns its roads a quarter clockwise" (tile: Tile, side: Side) {
  expect tile.turned().exit(clockwise(side)) == tile.exit(side).map(clockwise)
  expect tile.turned().level(clockwise(side)) == tile.level(side)
}
