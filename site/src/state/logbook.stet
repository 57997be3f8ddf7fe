// Where the atlas's finds are kept. They're saved twice over, as the badges are in glovebox.stet.
import storage
import widgets/toasts
import ../rules/board { Board }
import ../rules/finds { Find, Finds, tied_by }
import ../rules/keepsakes { recovered }
import ../rules/road { Road, closed_roads }

live saved = storage.slot("atlas", Finds(), from_text: recovered<Finds>)
live copies = storage.records<Find>("tied", shows_notice: false)

pub live found = @saved.value.joined(@copies.all.values())
pub live is_loading = @copies.is_loading

pub fn collect(roads: [Road], land: Board) {
  added = keep(tied_by(roads, land))
  if not added.is_empty() { announce(added) }
}

// The knots on maps that the player already has count as found, unannounced.
pub fn inherit(maps: [Board]) {
  _ = keep(maps.flat_map(land => tied_by(closed_roads(land), land)))
}

// Returns the finds that were new.
fn keep(offered: [Find]) -> List<Find> {
  if offered.is_empty() { return [] }
  copied = @copies.all.values()

  // This goes by the newest saved finds, to which another tab may have added.
  added = @saved.change(it => {
    it = it.joined(copied)
    it.add(offered)
  })

  for find in added { save_copy(find) }
  added
}

pub fn retry_failed_saves() {
  if not @copies.has_failed { return }
  for find in @copies.all.values() { save_copy(find) }
}

fn save_copy(find: Find) { @copies.set(find.knot.name, find) }

// A move's finds share one toast, since a fourth toast would push out the first.
fn announce(added: [Find]) {
  titles = added.map(find => "the {find.knot.title}")
  toasts.show("Found: {titles.join(" and ")}!", kind: :success)
}
