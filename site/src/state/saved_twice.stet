// How the badges and the finds are saved. An album's slot can be read at once, but a crash or
// another tab's save can take back its latest keepsakes. So each has a record of its own too.
import storage
import ../rules/keepsakes { Album }

// The caller makes the slot and the records, since Stet only checks a saved name that's a literal.
pub helper saved_twice<T: Album>(slot: storage.slot<T>, copies: storage.records<T.Item>) {
  pub live album = slot.value.joined(copies.all.values())
  pub live is_loading = copies.is_loading

  // `offer` is given the newest saved album, to which another tab may have added. It returns the
  // keepsakes that it added, and so does this.
  pub fn add(offer: pure fn(edit T) -> List<T.Item>) -> List<T.Item> {
    copied = copies.all.values()
    added = slot.change(it => {
      it = it.joined(copied)
      offer(edit it)
    })

    save_copies(added)
    added
  }

  pub fn retry_failed_saves() {
    if copies.has_failed { save_copies(copies.all.values()) }
  }

  fn save_copies(keepsakes: [T.Item]) {
    for keepsake in keepsakes { copies.set(keepsake.id(), keepsake) }
  }
}
