// Where the badges are kept.
import storage
import widgets/toasts
import ../rules/board { Board }
import ../rules/road { Road }
import ../rules/souvenirs { Badge, Collection }

live saved = storage.slot("badges", Collection(), from_text: Collection.recover)

pub live collection = @saved.value

pub fn collect(road: Road, land: Board) {
  badge = Badge { determinant: road.determinant(), sketch: land.sketch() }

  // This goes by the newest saved collection, to which another tab may have added.
  if @saved.change(it => it.award(badge)) { announce(badge) }
}

fn announce(badge: Badge) {
  toasts.show("A new souvenir, for the number {badge.determinant.with_commas()}!", kind: :success)
}
