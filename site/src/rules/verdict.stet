// What a determinant does and doesn't tell us about a road.
import ./knot_table { Knot, most_crossings_listed }

// There's no case for "unknotted", since no determinant can show that.
pub type Verdict = undecided | one_of(List<Knot>) | knotted(simplest: Knot?)

// `crossings` leaves out the simple twists.
pub fn judge(determinant: Int, crossings: Int) -> Verdict {
  claim (result == :undecided) == (determinant == 1)

  // Knots are only named when the table is long enough, and then none that fits is left out.
  claim if result is :one_of(named) {
    crossings <= 7 and every knot in Knot.all {
      named.has(knot) == (knot.determinant == determinant and knot.crossings <= crossings)
    }
  }

  // A road that's small enough does get its names.
  claim if determinant != 1 and crossings <= 7 {
    (result is :one_of(_)) == any knot in Knot.all {
      knot.determinant == determinant and knot.crossings <= crossings
    }
  }

  claim if result is :knotted(some(example)) { example.determinant == determinant }

  if determinant == 1 { return :undecided }
  fitting = Knot.all.filter(knot => knot.determinant == determinant and knot.crossings <= crossings)
  if crossings > most_crossings_listed or fitting.is_empty() { return :knotted(fitting.first()) }
  :one_of(fitting)
}

pub fn Verdict.headline(self) -> Text {
  match self {
    :undecided => "Knotted? It could go either way"
    :one_of([knot]) => "You tied the {knot.title}!"
    :one_of(_) | :knotted(_) => "Properly knotted!"
  }
}

pub fn Verdict.explanation(self) -> Text {
  match self {
    :undecided =>
      "A plain ring gives 1, but so do some true knots. This number can't tell them apart."
    :one_of([_]) => "No other knot gives this number with so few crossings."
    :one_of(knots) => {
      titles = knots.map(knot => "the {knot.title}")
      "It's {titles.join(" or ")}. They share this number."
    }
    :knotted(some(knot)) => "The {knot.title} gives this number, but so may a larger knot."
    :knotted(none) => "No pulling can undo it, and it's too large for our table of names."
  }
}

// This pins the very words that a result of one gets, however many crossings the road has.
pub proof fn one_proves_nothing(crossings: Int) {
  claim judge(1, crossings).headline() == "Knotted? It could go either way"
  claim judge(1, crossings).explanation()
    == "A plain ring gives 1, but so do some true knots. This number can't tell them apart."
}

// Past seven crossings, a knot's name is only ever given as an example.
pub proof fn a_large_road_goes_unnamed(determinant: Int, crossings: Int) {
  require determinant != 1 and crossings > 7

  spec verdict = judge(determinant, crossings)
  claim verdict.headline() == "Properly knotted!"
  claim verdict.explanation()
      == "No pulling can undo it, and it's too large for our table of names."
    or any knot in Knot.all {
      knot.determinant == determinant
        and verdict.explanation() == "The {knot.title} gives this number, but so may a larger knot."
    }
}

// A headline only names a knot if that's the one knot in the table that fits.
pub proof fn a_named_knot_has_no_rival(determinant: Int, crossings: Int) {
  spec headline = judge(determinant, crossings).headline()
  claim if determinant != 1 and headline != "Properly knotted!" {
    any knot in Knot.all {
      headline == "You tied the {knot.title}!" and every other in Knot.all {
        (other.determinant == determinant and other.crossings <= crossings) == (other == knot)
      }
    }
  }
}
