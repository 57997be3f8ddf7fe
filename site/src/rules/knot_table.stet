// Every knot that can be drawn with seven crossings or fewer, simplest first. A knot and its mirror
// image count as one. Those without a common name go by their numbers in Rolfsen's table.
pub const most_crossings_listed = 7

pub table Knot      | crossings: Int | determinant: Int | title: Str {
  trefoil           | 3              | 3                | "trefoil"
  figure_eight      | 4              | 5                | "figure-eight"
  cinquefoil        | 5              | 5                | "cinquefoil"
  three_twist       | 5              | 7                | "three-twist knot"
  stevedore         | 6              | 9                | "stevedore"
  granny            | 6              | 9                | "granny"
  reef              | 6              | 9                | "reef knot"
  miller_institute  | 6              | 11               | "Miller Institute knot"
  six_three         | 6              | 13               | "knot 6₃"
  septafoil         | 7              | 7                | "septafoil"
  seven_two         | 7              | 11               | "five-twist knot"
  seven_three       | 7              | 13               | "knot 7₃"
  endless           | 7              | 15               | "endless knot"
  trefoil_and_eight | 7              | 15               | "trefoil joined to a figure-eight"
  seven_five        | 7              | 17               | "knot 7₅"
  seven_six         | 7              | 19               | "knot 7₆"
  seven_seven       | 7              | 21               | "knot 7₇"
}
