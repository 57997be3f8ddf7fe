// Ready-made roads to start from. Each has a gap, which is left for the player to close.
import ./board { Board, sketched }

pub table Tour | title: Str          | blurb: Str                   | sketch: Str {
  clover       | "Clover Pass"       | "The simplest knot there is" | clover_sketch
  climber      | "Climber's Circuit" | "Four crossings"             | climber_sketch
  pilgrim      | "Pilgrim's Way"     | "An old emblem"              | pilgrim_sketch
  impostor     | "Impostor's Gorge"  | "A true knot that gives 1"   | impostor_sketch
  grand        | "The Grand Tour"    | "Bring a packed lunch"       | grand_sketch
}

pub fn Tour.map(self) -> Board { sketched(@sketch) }

const clover_sketch = """
  .
  ....╭─╮
  ...╭┃─═─╮
  ...││.│.│
  ...╰═─╯.│
  ....╰──
  """

const climber_sketch = """
  .
  .....╭──╮
  ..╭──║─╮│
  ..│.╭═─┃╯
  ..│.╰┃─╯
  ..╰.─╯
  """

const pilgrim_sketch = """
  .
  ...╭─╮
  ..╭═─┃─╮
  ..╰┃─═─┃╮
  ...╰─┃─═╯
  .....╰.╯
  """

const impostor_sketch = """
  .....╭─╮
  ...╭─═─┃╮
  ..╭▞─━─║║╮
  ..╰║─║─━═╯
  ...╰.▚─═╯
  .....╰─╯
  """

const grand_sketch = """
  .
  ...╭╮╭╮╭╮
  ..╭║▞┃═║━╮
  .╭┃═▞═║━║═╮
  .╰▚║━▚═║▚┃╯
  ..╰╯╰╯╰╯╰
  """
