// The knots that the player has found, for the atlas.
import storage
import widgets/toasts
import ../rules/board { Board }
import ../rules/finds { Find, Finds, tied_by }
import ../rules/keepsakes { recovered }
import ../rules/road { Road, closed_roads }
import ./saved_twice { saved_twice }

// The player is only warned if the slot can't be saved.
live slot = storage.slot("atlas", Finds(), from_text: recovered<Finds>)
live copies = storage.records<Find>("tied", shows_notice: false)
live saved = saved_twice(@slot, @copies)

pub live found = @saved.album
pub live is_loading = @saved.is_loading

pub fn retry_failed_saves() { @saved.retry_failed_saves() }

pub fn collect(roads: [Road], land: Board) {
  added = keep(tied_by(roads, land))
  if not added.is_empty() { announce(added) }
}

// The knots on maps that the player already has count as found, unannounced.
pub fn inherit(maps: [Board]) {
  _ = keep(maps.flat_map(land => tied_by(closed_roads(land), land)))
}

// Returns the finds that were new.
fn keep(offered: [Find]) -> List<Find> {
  if offered.is_empty() { return [] }
  @saved.add(it => it.add(offered))
}

// A move's finds share one toast, since a fourth toast would push out the first.
fn announce(added: [Find]) {
  titles = added.map(find => "the {find.knot.title}")
  toasts.show("Found: {titles.join(" and ")}!", kind: :success)
}
