// The collection of souvenir badges.
import json { Json }
import ./keepsakes { Album, Keepsake, legible, recovered }

// A badge remembers the map on which it was won, as a sketch.
pub data Badge { key determinant: Int, sketch: Text }
pub Badge is Json

// A badge needs only its number to count as won.
data Remnant is Json { determinant: Int }

pub Badge is Keepsake {
  fn id(self) -> Text { "{@determinant}" }

  fn without_map(entry: Str) -> Badge? {
    Badge { determinant: (try json.try_decode<Remnant>(entry)).determinant, sketch: "" }
  }
}

// The badges are in the order that they were won, and no number has two.
pub type Collection { pub readonly badges: List<Badge> = [] }
  // allow(slow-guard): Badges are won by hand, one at a time, so the list stays short.
  claim every later in 0..@badges.size {
    every earlier in 0..later { @badges[earlier].determinant != @badges[later].determinant }
  }

pub Collection is Json

pub fn Collection.new() -> Collection { Collection {} }

pub fn Collection.has(self, determinant: Int) -> Bool {
  @badges.any(badge => badge.determinant == determinant)
}

// Returns true if the badge was added.
pub fn Collection.award(edit self, badge: Badge) -> Bool {
  // A badge is added exactly when its number is new.
  spec is_new = every held in old @badges { held.determinant != badge.determinant }
  claim result == is_new
  claim if is_new { @badges == old @badges + [badge] } else { identical(self, old self) }

  // No badge is ever lost or replaced, and a number that's been found never goes without one.
  claim every held in old @badges { @badges.has(held) }
  claim @has(badge.determinant)

  if @has(badge.determinant) { return false }
  @badges.push(badge)
  true
}

pub Collection is Album {
  Item = Badge

  fn empty() -> Collection { Collection() }

  fn joined(take self, others: [Badge]) -> Collection {
    claim result.is_union(self, others)

    var collection = self
    for badge in others { _ = collection.award(badge) }
    collection
  }
}

// The earlier badges stand as they were, no number is lost, and no badge is made up.
spec fn Collection.is_union(self, earlier: Collection, others: [Badge]) -> Bool {
  earlier.badges.size <= @badges.size
    and (every i, badge in earlier.badges { @badges[i] == badge })
    and (every badge in others { @has(badge.determinant) })
    and (every i in earlier.badges.size..@badges.size { others.has(@badges[i]) })
}

// Even in a damaged save, each number that can be made out keeps a badge.
pub fn Collection.recover(text: Str) -> Collection? {
  claim every badge in legible<Badge>(text) { result is some(kept) and kept.has(badge.determinant) }
  claim if json.try_decode<Collection>(text) is some(whole) {
    result is some(kept) and kept.is_union(whole, legible<Badge>(text))
  }

  recovered<Collection>(text)
}

// The smallest numbers that are still to be found. A knot's determinant is always odd.
pub fn Collection.wanted(self, count: Size) -> List<Int> {
  var missing = List.filled_by(@badges.size + count, i => 2 * i + 1).filter(n => not @has(n))
  missing.truncate(count)
  missing
}
