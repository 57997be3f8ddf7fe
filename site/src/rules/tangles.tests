// Boards for other tests to use.
import ./board { Board, Cell, sketched }
import ./tile { Tile }

pub type Junction = Tile where it.second is not none

// Whatever the nine junctions are, every road on this board is closed.
pub fn tangle(junctions: [Junction; 9]) -> Board {
  var board = sketched(".\n..╭╮╭╮\n.╭...╯\n.╰...╮\n.╭...╯\n.╰╯╰╯")
  for i, tile in junctions { board.put(Cell(2 + i % 3, 2 + i / 3), tile) }
  board
}

pub const trefoil = sketched("""
  .╭╮.
  ╭═║╮
  ╰║╯│
  .╰─╯
  """)

// One road that fills the country, and crosses itself 48 times.
pub const largest = sketched("""
  .╭╮╭╮╭╮╭╮╭╮.
  ╭═║═║═║═▞═║╮
  ╰║═║═║═║═║═╯
  ╭═║═║═║═║═║╮
  ╰║═║═║═▚═║═╯
  ╭═║═║═║═║═║╮
  ╰╯╰╯╰╯╰╯╰╯╰╯
  """)
