// The name that goes under a badge. It comes from the badge's map, since knots can share a number.
import ./board { Board }
import ./knot_table { Knot }
import ./road { Road, closed_roads }
import ./souvenirs { Badge }

pub type Caption = plain_ring | named(Knot) | unnamed

pub fn Caption.words(self) -> Text {
  match self {
    :plain_ring => "Plain ring"
    :named(knot) => knot.heading()
    :unnamed => "Unnamed"
  }
}

// Of the roads on a badge's map, this is the one that the badge stands for.
pub fn winning_road(roads: [Road], badge: Badge) -> Road? {
  roads.first_where(road => road.determinant() == badge.determinant)
}

pub fn caption(badge: Badge) -> Caption {
  // A large road's determinant is slow, so a number that no name has is spared it.
  number = badge.determinant
  if number != 1 and not Knot.all.any(knot => knot.determinant == number) { return :unnamed }

  // A badge from a damaged collection may have no map.
  land = Board.from_sketch(badge.sketch) else return :unnamed
  road = winning_road(closed_roads(land), badge) else return :unnamed
  match road.verdict() {
    :plain_ring => :plain_ring
    :named(knot, _) => :named(knot)
    :undecided | :knotted(_) => :unnamed
  }
}
