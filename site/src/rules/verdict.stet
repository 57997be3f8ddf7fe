// What can be said for certain about a road's knot.
import ./jones { SignedPass, jones }
import ./knot_table { Knot, most_crossings_listed }

// A knot's rivals are the others that fit its determinant and the crossings that are left.
pub type Verdict =
  | plain_ring
  | undecided
  | named(knot: Knot, rivals: List<Knot>)
  | knotted(simplest: Knot?)

// `left` is a lap of the road with its slack taken out.
pub fn judge(determinant: Int, left: [SignedPass]) -> Verdict {
  // No number makes a plain ring, and any other road that gives 1 is undecided.
  claim (result == :plain_ring) == left.is_empty()
  claim (result == :undecided) == (determinant == 1 and not left.is_empty())

  // A knot is named exactly when the table is long enough, and the knot fits in every way.
  spec crossings = left.size / 2
  claim every knot in Knot.all {
    (result.knot() == knot)
      == (knot.determinant == determinant
        and knot.crossings <= crossings <= 7
        and knot.has_polynomial(jones(left)))
  }

  claim if result is :named(knot, rivals) {
    every other in Knot.all {
      rivals.has(other)
        == (other != knot and other.determinant == determinant and other.crossings <= crossings)
    }
  }

  claim if result is :knotted(some(example)) { example.determinant == determinant }

  // The headline only says "A plain ring" of one, and only names the one knot in the table that
  // fits.
  spec headline = result.headline()
  claim (headline == "A plain ring") == left.is_empty()
  claim if determinant != 1 and not left.is_empty() and headline != "Properly knotted!" {
    result.knot() is some(knot) and headline == "You tied the {knot.title}!"
  }

  if left.is_empty() { return :plain_ring }
  if determinant == 1 { return :undecided }
  count = left.size / 2
  fitting = Knot.all.filter(knot => knot.determinant == determinant and knot.crossings <= count)
  if count > most_crossings_listed { return :knotted(fitting.first()) }
  coefficients = jones(left)
  knot = fitting.first_where(listed => listed.has_polynomial(coefficients))
    else return :knotted(fitting.first())
  :named(knot, fitting.filter(other => other != knot))
}

pub fn Verdict.knot(self) -> Knot? {
  if self is :named(knot, _) { knot } else { none }
}

pub fn Verdict.headline(self) -> Text {
  match self {
    :plain_ring => "A plain ring"
    :undecided => "Knotted? It could go either way"
    :named(knot, _) => "You tied the {knot.title}!"
    :knotted(_) => "Properly knotted!"
  }
}

// `crossings` counts the slack too.
pub fn Verdict.explanation(self, crossings: Int) -> Text {
  match self {
    :plain_ring if crossings == 0 =>
      "It never crosses itself. A 1 alone wouldn't show that it's a ring."
    :plain_ring => "Every crossing slid out. A 1 alone wouldn't show that it's a ring."
    :undecided =>
      "A plain ring gives 1, but so do some true knots. This number can't tell them apart."
    :named(_, []) => "No other knot gives this number with so few crossings."
    :named(_, _) => "This number alone didn't settle the name, but the Jones polynomial did."
    :knotted(some(knot)) => "The {knot.title} gives this number, but so may a larger knot."
    :knotted(none) => "No pulling can undo it, and it's too large for our table of names."
  }
}

// This pins the very words that a result of one gets, however few crossings are left.
pub proof fn one_proves_nothing(left: [SignedPass], crossings: Int) {
  require not left.is_empty()

  claim judge(1, left).headline() == "Knotted? It could go either way"
  claim judge(1, left).explanation(crossings)
    == "A plain ring gives 1, but so do some true knots. This number can't tell them apart."
}

// Past seven crossings, a knot's name is only ever given as an example.
pub proof fn a_large_road_goes_unnamed(determinant: Int, left: [SignedPass], crossings: Int) {
  require determinant != 1 and left.size / 2 > 7

  spec verdict = judge(determinant, left)
  spec words = verdict.explanation(crossings)
  claim verdict.headline() == "Properly knotted!"
  claim words == "No pulling can undo it, and it's too large for our table of names."
    or any knot in Knot.all {
      knot.determinant == determinant
        and words == "The {knot.title} gives this number, but so may a larger knot."
    }
}
