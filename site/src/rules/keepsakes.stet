// What the badges and the finds have in common, and how either is read from a damaged save.
import json { Json }

// A badge or a find. It's won once, and remembers the map that won it.
pub trait Keepsake: Json + Copy + Owned {
  // No two in one album have the same id. Records are saved under it, so it mustn't change.
  id(self) -> Text uses nothing

  // Reads a saved entry whose map is damaged. The keepsake still counts, with an empty sketch.
  without_map(entry: Str) -> Self?
}

// All of a player's keepsakes of one kind.
pub trait Album: Json + Copy + Owned {
  type Item: Keepsake
  empty() -> Self

  // Adds those that are new, and leaves the rest as they were.
  joined(take self, others: [Self.Item]) -> Self uses nothing
}

// Reads a saved album. If it's damaged, this keeps each keepsake that can still be made out, since
// one that was dropped would be announced again. It gives none if there's no such keepsake.
pub fn recovered<T: Album>(text: Str) -> T? {
  // Damaged text may still decode, since an unknown field is skipped.
  (decoded, found) = (json.try_decode<T>(text), legible<T.Item>(text))
  if decoded is none and found.is_empty() { return none }
  (decoded else T.empty()).joined(found)
}

pub fn legible<T: Keepsake>(text: Str) -> List<T> {
  saved_entries(text).filter_map(entry => json.try_decode<T>(entry) else try T.without_map(entry))
}

// Saved text as a whole may not be JSON, so this gives what's between each pair of braces.
fn saved_entries(text: Str) -> List<Text> {
  text.split('{').list().filter_map(piece => {
    (members, some(_)) = piece.cut('}') else return none
    "\{{members}}"
  })
}
