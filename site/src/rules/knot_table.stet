// Every knot that can be drawn with seven crossings or fewer, simplest first. A knot and its mirror
// image count as one. Those without a common name go by their numbers in Rolfsen's table.
import json { Json }

pub const most_crossings_listed = 7

pub table Knot      | crossings: Int | determinant: Int | title: Str {
  trefoil           | 3              | 3                | "trefoil"
  figure_eight      | 4              | 5                | "figure-eight"
  cinquefoil        | 5              | 5                | "cinquefoil"
  three_twist       | 5              | 7                | "three-twist knot"
  stevedore         | 6              | 9                | "stevedore"
  granny            | 6              | 9                | "granny"
  reef              | 6              | 9                | "reef knot"
  miller_institute  | 6              | 11               | "Miller Institute knot"
  six_three         | 6              | 13               | "knot 6₃"
  septafoil         | 7              | 7                | "septafoil"
  seven_two         | 7              | 11               | "five-twist knot"
  seven_three       | 7              | 13               | "knot 7₃"
  endless           | 7              | 15               | "endless knot"
  trefoil_and_eight | 7              | 15               | "trefoil joined to a figure-eight"
  seven_five        | 7              | 17               | "knot 7₅"
  seven_six         | 7              | 19               | "knot 7₆"
  seven_seven       | 7              | 21               | "knot 7₇"
}

pub Knot is Json

// The title as it's spelled when it stands alone.
pub fn Knot.heading(self) -> Text { @title[..1].upper_ascii() + @title[1..] }

// The coefficients of each knot's Jones polynomial.
table polynomial(knot: Knot) -> List<Int> {
  :trefoil           => [-1, 1, 0, 1]
  :figure_eight      => [1, -1, 1, -1, 1]
  :cinquefoil        => [-1, 1, -1, 1, 0, 1]
  :three_twist       => [-1, 1, -1, 2, -1, 1]
  :stevedore         => [1, -1, 1, -2, 2, -1, 1]
  :granny            => [1, -2, 1, -2, 2, 0, 1]
  :reef              => [-1, 1, -1, 3, -1, 1, -1]
  :miller_institute  => [1, -2, 2, -2, 2, -1, 1]
  :six_three         => [-1, 2, -2, 3, -2, 2, -1]
  :septafoil         => [-1, 1, -1, 1, -1, 1, 0, 1]
  :seven_two         => [-1, 1, -1, 2, -2, 2, -1, 1]
  :seven_three       => [-1, 1, -2, 3, -2, 2, -1, 1]
  :endless           => [-1, 1, -2, 3, -2, 3, -2, 1]
  :trefoil_and_eight => [-1, 2, -2, 3, -3, 2, -1, 1]
  :seven_five        => [-1, 2, -3, 3, -3, 3, -1, 1]
  :seven_six         => [-1, 2, -3, 4, -3, 3, -2, 1]
  :seven_seven       => [-1, 3, -3, 4, -4, 3, -2, 1]
}

// A mirror image has the same coefficients in reverse.
pub fn Knot.has_polynomial(self, coefficients: [Int]) -> Bool {
  polynomial(self) == coefficients or polynomial(self).reversed() == coefficients
}
