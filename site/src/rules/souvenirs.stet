// The collection of souvenir badges.
import json { Json }

// A badge remembers the map on which it was won, as a sketch.
pub data Badge { key determinant: Int, sketch: Text }
pub Badge is Json

// The badges are in the order that they were won, and no number has two.
pub type Collection { pub readonly badges: List<Badge> = [] }
  // allow(slow-guard): Badges are won by hand, one at a time, so the list stays short.
  claim every later in 0..@badges.size {
    every earlier in 0..later { @badges[earlier].determinant != @badges[later].determinant }
  }

pub Collection is Json

pub fn Collection.new() -> Collection { Collection {} }

pub fn Collection.has(self, determinant: Int) -> Bool {
  @badges.any(badge => badge.determinant == determinant)
}

// Returns true if the badge was added.
pub fn Collection.award(edit self, badge: Badge) -> Bool {
  // A badge is added exactly when its number is new.
  spec is_new = every held in old @badges { held.determinant != badge.determinant }
  claim result == is_new
  claim if is_new { @badges == old @badges + [badge] } else { identical(self, old self) }

  // No badge is ever lost or replaced, and a number that's been found never goes without one.
  claim every held in old @badges { @badges.has(held) }
  claim @has(badge.determinant)

  if @has(badge.determinant) { return false }
  @badges.push(badge)
  true
}

// The smallest numbers that are still to be found. A knot's determinant is always odd.
pub fn Collection.wanted(self, count: Size) -> List<Int> {
  var missing = List.filled_by(@badges.size + count, i => 2 * i + 1).filter(n => not @has(n))
  missing.truncate(count)
  missing
}
