// The atlas's pictures. Each is a map, on which one road ties the knot with its fewest crossings.
import ./board { Board, cells, sketched }
import ./knot_table { Knot }

pub fn pictured(knot: Knot) -> Board { sketched(sketch(knot)) }

// The picture with its first crossing the wrong way, and a gap in place of its last bend.
pub fn exercise(knot: Knot) -> Board {
  var land = pictured(knot)
  wrong = cells.first_where(cell => land.at(cell).is_crossing()) else panic("a knot has crossings")
  gap = cells.last_where(cell => land.at(cell).piece == :bend) else panic("a loop has bends")
  land.put(wrong, land.at(wrong).turned())
  land.put(gap, :meadow)
  land
}

fn sketch(knot: Knot) -> Str {
  match knot {
    :trefoil => """
      .
      .....╭╮
      ....╭═║╮
      ....╰║╯│
      .....╰─╯
      """
    :figure_eight => """
      .
      ....╭─╮
      ...╭═╮│
      ...│╰═║╮
      ...╰─║╯│
      .....╰─╯
      """
    :cinquefoil => """
      .
      .....╭╮
      ....╭═║╮
      ...╭═╯││
      ...╰║─═╯
      ....╰─╯
      """
    :three_twist => """
      .
      ....╭─╮
      ...╭═╮│
      ...│╰═║╮
      ...╰─║═╯
      .....╰╯
      """
    :stevedore => """
      ....╭──╮
      ...╭═╮.│
      ...│╰═─║╮
      ...│.│╭═╯
      ...╰─║═╯
      .....╰╯
      """
    :granny => """
      ......╭╮
      ....╭─═║╮
      ....│.╰═╯
      ...╭═╮.│
      ...╰║═─╯
      ....╰╯
      """
    :reef => """
      .....╭─╮
      ....╭═╮│
      ...╭═║╯│
      ...│╰╯╭║╮
      ...╰──║═╯
      ......╰╯
      """
    :miller_institute => """
      .
      ....╭╮
      ...╭═║╮
      ...╰║═║╮
      ....╰║╯│
      .....╰─╯
      """
    :six_three => """
      .
      .....╭──╮
      ....╭═╮.│
      ...╭═║═╮│
      ...╰║╯╰═╯
      ....╰──╯
      """
    :septafoil => """
      ......╭╮
      .....╭═║╮
      ....╭═╯││
      ...╭═╯╭═╯
      ...╰║─═╯
      ....╰─╯
      """
    :seven_two => """
      .....╭──╮
      .....│╭╮│
      ....╭═║═╯
      ...╭═╯╰║╮
      ...╰║──═╯
      ....╰──╯
      """
    :seven_three => """
      ......╭╮
      ...╭──═║╮
      ..╭═╮╭║═╯
      ..│╰═║╯│
      ..│.╰╯.│
      ..╰────╯
      """
    :endless => """
      .
      .....╭╮
      ....╭═║╮
      ...╭═║═╯
      ...╰║═╯
      ....╰╯
      """
    :trefoil_and_eight => """
      ......╭╮
      ....╭─═║╮
      ...╭═╮╰═╯
      ...│╰═╮│
      ...╰─║═╯
      .....╰╯
      """
    :seven_five => """
      ....╭╮
      ...╭═║─╮
      ...╰║═╮│
      ....│╰═║╮
      ....╰─║╯│
      ......╰─╯
      """
    :seven_six => """
      ....╭─╮
      ...╭═╮│
      ...│╰═║╮
      ...╰─║═║╮
      .....╰║╯│
      ......╰─╯
      """
    :seven_seven => """
      .
      ....╭──╮
      ...╭═╮╭║╮
      ...╰║═║═╯
      ....│╰═╯
      ....╰─╯
      """
  }
}
