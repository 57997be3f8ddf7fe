// The country, which is a grid of tiles.
import ./tile { Side, Tile, opposite }

pub const columns = 12
pub const rows = 7

pub type Column = Int where 0 <= it < columns
pub type Row = Int where 0 <= it < rows
pub data Cell { column: Column, row: Row }

pub fn Cell.new(column: Column, row: Row) -> Cell { Cell { column, row } }
pub fn Cell.index(self) -> Int { @row * columns + @column }

// The next cell on that side, or none at the border.
pub fn Cell.neighbor(self, side: Side) -> Cell? {
  Cell(try Column.of(@column + side.dx), try Row.of(@row + side.dy))
}

// A cell counts as beside itself, and beside those at its corners.
pub fn Cell.is_beside(self, other: Cell) -> Bool {
  (@column - other.column).abs() <= 1 and (@row - other.row).abs() <= 1
}

pub fn Cell.side_toward(self, next: Cell) -> Side {
  Side.all.first_where(side => @neighbor(side) == next) else panic("those cells aren't neighbors")
}

// The sides between neighbors are numbered, with two numbers for each cell.
pub fn side_between(a: Cell, b: Cell) -> Int {
  2 * min(a.index(), b.index()) + if a.row == b.row { 0 } else { 1 }
}

// Every cell, in reading order.
pub const cells: List<Cell> = List.filled_by(columns * rows, i => Cell(i % columns, i / columns))

pub type Board { tiles: List<Tile> } where tiles.size == columns * rows

pub fn Board.new() -> Board { Board { tiles: List.filled(columns * rows, Tile.meadow) } }
pub fn Board.at(self, cell: Cell) -> Tile { @tiles[cell.index()] }
pub fn Board.put(edit self, cell: Cell, tile: Tile) { @tiles[cell.index()] = tile }
pub fn Board.is_empty(self) -> Bool { @tiles.all(tile => tile == :meadow) }

// Whether a neighbor's road comes up to this side of the cell.
pub fn Board.is_met(self, cell: Cell, side: Side) -> Bool {
  cell.neighbor(side) is some(next) and @at(next).is_open(opposite(side))
}

// Whether this is an empty field that a road leads into.
pub fn Board.is_gap(self, cell: Cell) -> Bool {
  @at(cell) == :meadow and Side.all.any(side => @is_met(cell, side))
}

// The sides of a cell at which its road stops short.
pub fn Board.loose_ends(self, cell: Cell) -> List<Side> {
  Side.all.filter(side => @at(cell).is_open(side) and not @is_met(cell, side))
}

// A sketch has a line of text for each row, and a symbol for each tile.
pub fn Board.sketch(self) -> Text {
  lines = List.filled_by(rows, row => @tiles.chunk(row, columns).map(t => "{t.symbol}").join(""))
  lines.join("\n")
}

// Whatever the sketch leaves out, to the right or below, is meadow.
pub fn Board.from_sketch(sketch: Str) -> Board? {
  var board = Board()
  for row, line in sketch.lines() {
    var column = 0
    for symbol in line.chars {
      cell = Cell(try Column.of(column), try Row.of(row))
      board.put(cell, try Tile.all.first_where(tile => tile.symbol == symbol))
      column += 1
    }
  }

  board
}

// A board is saved as its sketch.
pub Board is Shown {
  fn text(self) -> Text { @sketch() }
}

pub Board is FromText {
  fn read(text: Str) -> Board? { Board.from_sketch(text) }
}

// For a sketch that's written in the program.
pub fn sketched(sketch: Str) -> Board { Board.from_sketch(sketch) else panic("a sketch is wrong") }
