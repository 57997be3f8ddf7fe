// The name that goes under a badge. It comes from the badge's map, since knots can share a number.
import ./board { Board }
import ./knot_table { Knot }
import ./road { Road, closed_roads }
import ./souvenirs { Badge }

pub type Caption = plain_ring | named(Knot) | unnamed

pub fn Caption.words(self) -> Text {
  // No knot's name reads as a ring, or as no name at all.
  claim (result == "Plain ring") == (self == :plain_ring)
  claim (result == "Unnamed") == (self == :unnamed)

  match self {
    :plain_ring => "Plain ring"
    :named(knot) => knot.heading()
    :unnamed => "Unnamed"
  }
}

// Of the roads on a badge's map, this is the one that the badge stands for.
pub fn winning_road(roads: [Road], badge: Badge) -> Road? {
  roads.first_where(road => road.determinant() == badge.determinant)
}

spec fn roads_on(badge: Badge) -> [Road] {
  if Board.from_sketch(badge.sketch) is some(land) { closed_roads(land) } else { [] }
}

pub fn caption(badge: Badge) -> Caption {
  // It goes by the signpost's verdict on the first road that has the badge's number.
  spec roads = roads_on(badge)
  spec first = roads.first_where(road => road.determinant() == badge.determinant)
  claim if first is none { result == :unnamed }
  claim if first is some(road) {
    every knot in Knot.all { (result == :named(knot)) == (road.verdict().knot() == knot) }
  }

  claim if first is some(road) and (badge.determinant == 1 or result == :plain_ring) {
    (result == :plain_ring) == (road.verdict() == :plain_ring)
  }

  // No number makes a plain ring by itself, and no name goes under another knot's number.
  claim if result == :plain_ring {
    any road in roads { road.passes_left().is_empty() }
  }

  claim if result is :named(knot) { knot.determinant == badge.determinant }

  // A large road's determinant is slow, so a number that no name has is spared it.
  number = badge.determinant
  if number != 1 and not Knot.all.any(knot => knot.determinant == number) { return :unnamed }

  // A badge from a damaged collection may have no map.
  land = Board.from_sketch(badge.sketch) else return :unnamed
  road = winning_road(closed_roads(land), badge) else return :unnamed
  match road.verdict() {
    :plain_ring => :plain_ring
    :named(knot, _) => :named(knot)
    :undecided | :knotted(_) => :unnamed
  }
}
