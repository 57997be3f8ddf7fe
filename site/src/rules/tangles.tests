// Boards, drives, and a way to measure a cord, for other tests to use.
import random
import ./board { Board, Cell, cells, sketched }
import ./cord { Vector }
import ./determinant { determinant }
import ./road { closed_roads }
import ./tile { Tile }
import ./tools { tapped }
import ./tours { Tour }
import ./twists { Pass }

pub type Junction = Tile where it.second is not none

// Whatever the nine junctions are, every road on this board is closed.
pub fn tangle(junctions: [Junction; 9]) -> Board {
  var board = sketched(".\n..╭╮╭╮\n.╭...╯\n.╰...╮\n.╭...╯\n.╰╯╰╯")
  for i, tile in junctions { board.put(Cell(2 + i % 3, 2 + i / 3), tile) }
  board
}

pub const trefoil = sketched("""
  .╭╮.
  ╭═║╮
  ╰║╯│
  .╰─╯
  """)

// Clover Pass and Climber's Circuit, with their gaps closed.
pub const closed_clover = sketched(Tour.clover.sketch.replace("╰──", "╰───╯"))
pub const closed_climber = tapped(Tour.climber.map(), Cell(3, 5), :draw)

// One road that fills the country, and crosses itself 48 times.
pub const largest = sketched("""
  .╭╮╭╮╭╮╭╮╭╮.
  ╭═║═║═║═▞═║╮
  ╰║═║═║═║═║═╯
  ╭═║═║═║═║═║╮
  ╰║═║═║═▚═║═╯
  ╭═║═║═║═║═║╮
  ╰╯╰╯╰╯╰╯╰╯╰╯
  """)

// The largest road with some of its junctions changed, though never so as to split it in two.
pub fn large_tangle(seed: u32) -> Board {
  junctions = cells.filter(cell => largest.at(cell).second is not none)
  tiles = Tile.all.filter(tile => tile.second is not none)
  var rng = random.new(seed), board = largest
  for _ in 0..rng.below(120) {
    var changed = board
    changed.put(junctions[rng.below(junctions.size)], tiles[rng.below(tiles.size)])
    if closed_roads(changed).size == 1 { board = changed }
  }

  board
}

// A large road that mostly passes over its own earlier stretches, and so has a lot of slack.
pub fn slack_tangle(seed: u32) -> Board {
  var rng = random.new(seed), board = large_tangle(seed), passed = Set<Cell>()
  for step in closed_roads(board)[0].steps {
    if step.level == :ground or passed.has(step.cell) { continue }
    passed.add(step.cell)
    should_be_over = rng.below(6) == 0
    if (step.level == :over) != should_be_over {
      board.put(step.cell, board.at(step.cell).turned())
    }
  }

  board
}

pub const ring_sketch = """
  ╭╮
  ╰╯
  """

pub const twisted_ring_sketch = """
  ╭╮
  ╰═╮
  .╰╯
  """

// One crossing is swapped, so all three slide out.
pub const undone_trefoil_sketch = """
  .╭╮
  ╭══╮
  ╰═╯│
  .╰─╯
  """

pub const linked_rings_sketch = """
  ╭─╮
  │╭═╮
  ╰═╯│
  .╰─╯
  """

// It has six crossings, and none of them is slack.
pub const cinquefoil_sketch = """
  ..╭╮
  ╭─║═╮
  │╭═║╯
  ╰║═╯
  .╰╯
  """

pub const reef_sketch = """
  .╭╮╭╮
  ╭║══║╮
  ╰═╯╰═╯
  .╰──╯
  """

// Five of its eight crossings are slack.
pub const slack_trefoil_sketch = """
  ...╭────╮
  ...│..╭─═╮
  ...│.╭═─═╯
  ╭──═─═║─╯
  ╰──═─║╯
  ...│.│
  ...╰─╯
  """

// It gives 1, and none of its six crossings is slack.
pub const undecided_sketch = """
  ..╭╮
  ╭─║═╮
  │╭║║╯
  ╰═║╯
  .╰╯
  """

// It gives 3, but it's a larger knot, with nine crossings left.
pub const false_trefoil_sketch = """
  ╭────╮╭╮
  │╭───║╯│╭╮
  │╰╮╭─═╮│││
  ╰─║═─║║═║╯
  ..╰║─║═║╯
  ..╭═─╯│╰╮
  ..╰╯..╰─╯
  """

// In reading order, these are a ring, a cinquefoil and a figure-eight.
pub const three_roads_sketch = """
  ╭╮
  ╰╯╭╮....╭──╮
  ╭─║═╮╭──║─╮│
  │╭═║╯│.╭═─┃╯
  ╰║═╯.│.╰┃─╯
  .╰╯..╰──╯
  """

// The code lists the crossings that a lap meets, and a negative number is an underpass.
pub fn from_gauss_code(code: [Int]) -> List<Pass> {
  code.map(number => Pass { crossing: number.abs(), is_over: number > 0 })
}

// Reads the crossings off a cord as it's seen from above, without looking at its road.
pub fn seen_determinant(points: [Vector]) -> Int {
  links = List.filled_by(points.size, i => points[(i + 1) % points.size] - points[i])
  var passes = List<(F64, Pass)>()
  for i in 0..points.size {
    for j in i + 2..min(points.size, points.size + i - 1) {
      (first, second, gap) = (links[i], links[j], points[j] - points[i])
      along_first = gap.cross(second).z / first.cross(second).z
      along_second = gap.cross(first).z / first.cross(second).z
      if 0.0 <= along_first < 1.0 and 0.0 <= along_second < 1.0 {
        is_over = first.z * along_first > gap.z + second.z * along_second
        pass = Pass { crossing: passes.size, is_over }
        passes.push((F64(i) + along_first, pass))
        passes.push((F64(j) + along_second, pass.partner()))
      }
    }
  }

  determinant(passes.sorted_by(pair => pair.0.ordered_bits()).map(pair => pair.1))
}
