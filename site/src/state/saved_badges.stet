// The badges that the player has won.
import storage
import widgets/toasts
import ../rules/board { Board }
import ../rules/road { Road }
import ../rules/souvenirs { Badge, Collection }
import ./saved_twice { saved_twice }

// The player is only warned if the slot can't be saved.
live slot = storage.slot("badges", Collection(), from_text: Collection.recover)
live copies = storage.records<Badge>("won", shows_notice: false)
live saved = saved_twice(@slot, @copies)

pub live collection = @saved.album
pub live is_loading = @saved.is_loading

pub fn retry_failed_saves() { @saved.retry_failed_saves() }

pub fn collect(road: Road, land: Board) {
  badge = Badge { determinant: road.determinant(), sketch: land.sketch() }
  added = @saved.add(it => if it.award(badge) { [badge] } else { [] })
  if not added.is_empty() { announce(badge) }
}

fn announce(badge: Badge) {
  toasts.show("A new souvenir, for the number {badge.determinant.with_commas()}!", kind: :success)
}
