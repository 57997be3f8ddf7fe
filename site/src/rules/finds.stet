// The knots that the player has found, for the atlas.
import json { Json }
import ./board { Board }
import ./keepsakes { Album, Keepsake }
import ./knot_table { Knot }
import ./road { Road }

// A find remembers the map that first tied its knot, as a sketch.
pub data Find { key knot: Knot, sketch: Text }
pub Find is Json

// A find needs only its knot to count.
data Remnant is Json { knot: Knot }

pub Find is Keepsake {
  fn id(self) -> Text { @knot.name }

  fn without_map(entry: Str) -> Find? {
    Find { knot: (try json.try_decode<Remnant>(entry)).knot, sketch: "" }
  }
}

// The finds are in the order that they were made, and no knot has two.
pub type Finds { pub readonly finds: List<Find> = [] }
  // allow(slow-guard): There are only seventeen knots, so a longer list soon repeats one.
  claim every later in 0..@finds.size {
    every earlier in 0..later { @finds[earlier].knot != @finds[later].knot }
  }

pub Finds is Json

pub fn Finds.new() -> Finds { Finds {} }
pub fn Finds.has(self, knot: Knot) -> Bool { @finds.any(find => find.knot == knot) }
pub fn Finds.get(self, knot: Knot) -> Find? { @finds.first_where(find => find.knot == knot) }

// Keeps the first find of each knot that's new, and returns those.
pub fn Finds.add(edit self, offered: [Find]) -> List<Find> {
  // No find is ever lost, replaced or made up, and no knot that's offered goes without one.
  claim @finds == old @finds + result
  claim every find in result { offered.has(find) and not (old self).has(find.knot) }
  claim every find in offered { @has(find.knot) }

  var added = List<Find>()
  for find in offered {
    if @has(find.knot) { continue }
    @finds.push(find)
    added.push(find)
  }

  added
}

pub Finds is Album {
  Item = Find

  fn empty() -> Finds { Finds() }

  fn joined(take self, others: [Find]) -> Finds {
    claim result.finds.size >= @finds.size and result.finds[..@finds.size] == @finds
    claim every find in others { result.has(find.knot) }
    claim every find in result.finds { @finds.has(find) or others.has(find) }

    var all = self
    _ = all.add(others)
    all
  }
}

// What these roads of a map have to offer.
pub fn tied_by(roads: [Road], land: Board) -> List<Find> {
  claim every find in result {
    find.sketch == land.sketch() and any road in roads { road.verdict().knot() == find.knot }
  }

  claim every road in roads {
    if road.verdict().knot() is some(knot) { result.any(find => find.knot == knot) }
  }

  roads.filter_map(road => Find { knot: try road.knot(), sketch: land.sketch() })
}
