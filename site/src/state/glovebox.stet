// Where the badges are kept.
import storage
import widgets/toasts
import ../rules/board { Board }
import ../rules/road { Road }
import ../rules/souvenirs { Badge, Collection }

live saved = storage.slot("badges", Collection(), from_text: Collection.recover)

// The slot can be read at once, but a crash or another tab's save can take back its latest badges.
// So each has a record of its own too. The player is only warned if the slot can't be saved.
live copies = storage.records<Badge>("won", shows_notice: false)

pub live collection = @saved.value.joined(@copies.all.values())
pub live is_loading = @copies.is_loading

pub fn collect(road: Road, land: Board) {
  badge = Badge { determinant: road.determinant(), sketch: land.sketch() }
  copied = @copies.all.values()

  // This goes by the newest saved collection, to which another tab may have added.
  is_new = @saved.change(it => {
    it = it.joined(copied)
    it.award(badge)
  })

  if not is_new { return }
  save_copy(badge)
  announce(badge)
}

pub fn retry_failed_saves() {
  if not @copies.has_failed { return }
  for badge in @copies.all.values() { save_copy(badge) }
}

fn save_copy(badge: Badge) { @copies.set("{badge.determinant}", badge) }

fn announce(badge: Badge) {
  toasts.show("A new souvenir, for the number {badge.determinant.with_commas()}!", kind: :success)
}
