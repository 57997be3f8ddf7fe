// The atlas's pictures. Each is a map, on which one road ties the knot with its fewest crossings.
import ./board { Board, sketched }
import ./knot_table { Knot }

pub fn pictured(knot: Knot) -> Board { sketched(sketch(knot)) }

fn sketch(knot: Knot) -> Str {
  match knot {
    :trefoil => """
      .
      .....╭╮
      ....╭═║╮
      ....╰║╯│
      .....╰─╯
      """
    :figure_eight => """
      .
      ....╭─╮
      ...╭═╮│
      ...│╰═║╮
      ...╰─║╯│
      .....╰─╯
      """
    :cinquefoil => """
      .
      .....╭╮
      ....╭═║╮
      ...╭═╯││
      ...╰║─═╯
      ....╰─╯
      """
    :three_twist => """
      .
      ....╭─╮
      ...╭═╮│
      ...│╰═║╮
      ...╰─║═╯
      .....╰╯
      """
    :stevedore => """
      ....╭──╮
      ...╭═╮.│
      ...│╰═─║╮
      ...│.│╭═╯
      ...╰─║═╯
      .....╰╯
      """
    :granny => """
      ......╭╮
      ....╭─═║╮
      ....│.╰═╯
      ...╭═╮.│
      ...╰║═─╯
      ....╰╯
      """
    :reef => """
      .....╭─╮
      ....╭═╮│
      ...╭═║╯│
      ...│╰╯╭║╮
      ...╰──║═╯
      ......╰╯
      """
    :miller_institute => """
      .
      ....╭╮
      ...╭═║╮
      ...╰║═║╮
      ....╰║╯│
      .....╰─╯
      """
    :six_three => """
      .
      .....╭──╮
      ....╭═╮.│
      ...╭═║═╮│
      ...╰║╯╰═╯
      ....╰──╯
      """
    :septafoil => """
      ......╭╮
      .....╭═║╮
      ....╭═╯││
      ...╭═╯╭═╯
      ...╰║─═╯
      ....╰─╯
      """
    :seven_two => """
      .....╭──╮
      .....│╭╮│
      ....╭═║═╯
      ...╭═╯╰║╮
      ...╰║──═╯
      ....╰──╯
      """
    :seven_three => """
      ......╭╮
      ...╭──═║╮
      ..╭═╮╭║═╯
      ..│╰═║╯│
      ..│.╰╯.│
      ..╰────╯
      """
    :endless => """
      .
      .....╭╮
      ....╭═║╮
      ...╭═║═╯
      ...╰║═╯
      ....╰╯
      """
    :trefoil_and_eight => """
      ......╭╮
      ....╭─═║╮
      ...╭═╮╰═╯
      ...│╰═╮│
      ...╰─║═╯
      .....╰╯
      """
    :seven_five => """
      ....╭╮
      ...╭═║─╮
      ...╰║═╮│
      ....│╰═║╮
      ....╰─║╯│
      ......╰─╯
      """
    :seven_six => """
      ....╭─╮
      ...╭═╮│
      ...│╰═║╮
      ...╰─║═║╮
      .....╰║╯│
      ......╰─╯
      """
    :seven_seven => """
      .
      ....╭──╮
      ...╭═╮╭║╮
      ...╰║═║═╯
      ....│╰═╯
      ....╰─╯
      """
  }
}
