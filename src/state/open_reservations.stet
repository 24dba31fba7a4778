// Finds whose reservations are open on a permit (R16), by walking the index `open`.
part of state

// R16: whether someone who isn't among `sellers` has an open reservation on the permit. It reads
// one reservation for each maker, so at most one more than there are sellers.
pub fn State.has_unlisted_maker(self, permit_id: Int, sellers: [Party]) -> Bool {
  claim result == any id: Int {
    @reservations.row(id) is some(it)
      and it.status() == :open
      and it.terms.permit == permit_id
      and every seller in sellers { seller != it.stamp.by }
  }

  var last: (Int, Text)? = none
  loop {
    invariant if last is some(key) { key.0 == permit_id }
    invariant every id: Int {
      if @reservations.row(id) is some(it)
          and it.status() == :open
          and it.terms.permit == permit_id
          and last is some(key)
          and permit_and_maker(it) <= key {
        any seller in sellers { seller == it.stamp.by }
      }
    }

    next = @next_open_reservation(permit_id, last) else return false
    if next.terms.permit != permit_id { return false }
    if not sellers.any(seller => seller == next.stamp.by) { return true }
    last = permit_and_maker(next)
  }
}

// The first in the index `open` after the key `last`, or with no such key, from this permit on.
fn State.next_open_reservation(self, permit_id: Int, last: (Int, Text)?) -> Reservation? {
  claim if result is some(next) {
    next.status() == :open
      and (if last is some(key) {
        permit_and_maker(next) > key
      } else {
        next.terms.permit >= permit_id
      })
      and any id: Int { @reservations.row(id) == some(next) }
  }

  claim every id: Int {
    if @reservations.row(id) is some(it) and it.status() == :open and it.terms.permit >= permit_id {
      (last is some(key) and permit_and_maker(it) <= key)
        or (result is some(next) and permit_and_maker(next) <= permit_and_maker(it))
    }
  }

  open = @reservations.all_by(it => it.open)
  found = if last is some(key) {
    open.after(key).limit(1).values()
  } else {
    open.from(permit_id).limit(1).values()
  }

  // The claim above, of the list, which is what the store's own claims describe.
  prove every id: Int {
    if @reservations.row(id) is some(it) and it.status() == :open and it.terms.permit >= permit_id {
      (last is some(key) and permit_and_maker(it) <= key)
        or (found.size > 0 and permit_and_maker(found[0]) <= permit_and_maker(it))
    }
  }

  found.first()
}
