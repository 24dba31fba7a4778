// What a caller may see (R1). Every caller sees all banks and surveys.
import server/store
import ./bank { Bank, Survey }
import ./callers { is_regulator }
import ./permit { Permit }
import ./refusal { Refusal }
import ./reservation { Reservation }
import ./sale { Sale }
import ./state { State }

// R1 in the spec's words. The claims below hold both `is_seen_by` and the indexes to these.
pub spec fn may_see_permit(viewer: Str, permit: Permit) -> Bool {
  viewer.starts_with("reg-")
    or viewer == permit.terms.holder
    or any seller in permit.sellers() { seller == viewer }
}

pub spec fn may_see_sale(viewer: Str, sale: Sale) -> Bool {
  viewer.starts_with("reg-") or viewer == sale.stamp.by or viewer == sale.holder
}

pub spec fn may_see_reservation(viewer: Str, reservation: Reservation) -> Bool {
  viewer.starts_with("reg-") or viewer == reservation.stamp.by or viewer == reservation.holder
}

pub spec fn permit_seen(state: State, viewer: Str, id: Int) -> Permit? {
  if state.permits.row(id) is some(permit) and may_see_permit(viewer, permit) {
    permit
  } else {
    none
  }
}

pub spec fn sale_seen(state: State, viewer: Str, id: Int) -> Sale? {
  if state.sales.row(id) is some(sale) and may_see_sale(viewer, sale) { sale } else { none }
}

pub spec fn reservation_seen(state: State, viewer: Str, id: Int) -> Reservation? {
  if state.reservations.row(id) is some(found) and may_see_reservation(viewer, found) {
    found
  } else {
    none
  }
}

pub fn visible_permit(state: State, viewer: Str, id: Int) -> Permit {
  claim succeeds == (state.permits.row(id) is some(found) and may_see_permit(viewer, found))
  claim if succeeds { state.permits.row(id) == some(result) }

  permit = state.permit(id)
  if not permit.is_seen_by(viewer) { fail Refusal.forbidden }
  permit
}

pub fn visible_sale(state: State, viewer: Str, id: Int) -> Sale {
  claim succeeds == (state.sales.row(id) is some(found) and may_see_sale(viewer, found))
  claim if succeeds { state.sales.row(id) == some(result) }

  sale = state.sale(id)
  if not sale.is_seen_by(viewer) { fail Refusal.forbidden }
  sale
}

pub fn visible_reservation(state: State, viewer: Str, id: Int) -> Reservation {
  claim succeeds
    == (state.reservations.row(id) is some(found) and may_see_reservation(viewer, found))
  claim if succeeds { state.reservations.row(id) == some(result) }

  reservation = state.reservation(id)
  if not reservation.is_seen_by(viewer) { fail Refusal.forbidden }
  reservation
}

pub type Cursor = Int where 0 <= it <= 1_000_000_000
pub type PageSize = Int where 1 <= it <= 200
pub data Paging { after: Cursor = 0, limit: PageSize = 50 }

// Records with their ids. `next` is the last id, if more follow.
pub data Page<T> { items: List<(Int, T)>, next: Int? }

// Whether `rows` are records above `after`, in rising order, that skip none below their last.
// `seen` gives the record with an id, if the caller may see it.
pub spec fn are_next<T: Equal>(rows: [(Int, T)], after: Int, seen: fn(Int) -> T?) -> Bool {
  every i in 0..rows.size {
    rows[i].0 > after and identical(seen(rows[i].0), some(rows[i].1))
  }
    and every j in 0..rows.size {
      every i in 0..j { rows[i].0 < rows[j].0 }
    }
    and every id: Int {
      if id > after and seen(id) is not none {
        rows.any(row => row.0 == id) or every row in rows { row.0 < id }
      }
    }
}

pub spec fn are_all<T>(rows: [(Int, T)], after: Int, seen: fn(Int) -> T?) -> Bool {
  every id: Int {
    if id > after and seen(id) is not none { rows.any(row => row.0 == id) }
  }
}

// Whether this is just the page that SPEC.md asks for.
pub spec fn Page.is_right<T: Equal>(self, paging: Paging, seen: fn(Int) -> T?) -> Bool {
  are_next(@items, paging.after, seen)
    and if @next is some(last) {
      @items.size == paging.limit
        and last == @items[paging.limit - 1].0
        and not are_all(@items, paging.after, seen)
    } else {
      @items.size <= paging.limit and are_all(@items, paging.after, seen)
    }
}

// One row more than the page holds, which shows whether any follow.
fn Paging.rows_to_read(self) -> Int { @limit + 1 }

fn page_of<T>(take rows: List<(Int, T)>, paging: Paging) -> Page<T> {
  if rows.size <= paging.limit { return Page { items: rows, next: none } }
  rows.truncate(paging.limit)
  next = rows[paging.limit - 1].0
  Page { items: rows, next }
}

proof fn cutting_gives_the_page<T: Equal + Copy>(
  rows: List<(Int, T)>,
  paging: Paging,
  seen: fn(Int) -> T?,
) {
  require are_next(rows, paging.after, seen)
  require rows.size > paging.limit or are_all(rows, paging.after, seen)
  claim page_of(rows, paging).is_right(paging, seen)
}

pub fn bank_page(state: State, paging: Paging) -> Page<Bank> {
  claim result.is_right(paging, id => state.banks.row(id))

  rows = state.banks.all().after(paging.after).limit(paging.rows_to_read()).to_list()
  proof cutting_gives_the_page(rows, paging, id => state.banks.row(id))
  page_of(rows, paging)
}

pub fn survey_page(state: State, bank_id: Int, paging: Paging) -> Page<Survey> {
  claim succeeds == state.banks.has(bank_id)
  claim if succeeds {
    result.is_right(paging, id => state.surveys.row((bank_id, id)))
  }

  if not state.banks.has(bank_id) { fail Refusal.not_found }
  keyed = state.surveys.all()
    .under(bank_id)
    .after((bank_id, paging.after))
    .limit(paging.rows_to_read())
    .to_list()
  prove every row in keyed { row.0.0 == bank_id }
  prove every id: Int {
    if id > paging.after and state.surveys.has((bank_id, id)) {
      keyed.any(row => row.0 == (bank_id, id))
        or (keyed.size > paging.limit and every row in keyed { row.0.1 < id })
    }
  }

  rows = keyed.map(((key, survey)) => (key.1, survey))
  proof cutting_gives_the_page(rows, paging, id => state.surveys.row((bank_id, id)))
  page_of(rows, paging)
}

pub fn permit_page(state: State, viewer: Str, paging: Paging) -> Page<Permit> {
  claim result.is_right(paging, id => permit_seen(state, viewer, id))

  page = visible_page(state.permits, it => it.party, viewer, paging)

  // The index lists just what R1 allows. This and the next two pages each need a copy of the step,
  // since the prover has to read their own table's `add_keys`. It follows the call, whose claim
  // takes it as given that `add_keys` returns.
  prove every id: Int {
    identical(row_seen(state.permits, it => it.party, viewer, id), permit_seen(state, viewer, id))
  }

  page
}

pub fn sale_page(state: State, viewer: Str, paging: Paging) -> Page<Sale> {
  claim result.is_right(paging, id => sale_seen(state, viewer, id))

  page = visible_page(state.sales, it => it.party, viewer, paging)
  prove every id: Int {
    identical(row_seen(state.sales, it => it.party, viewer, id), sale_seen(state, viewer, id))
  }

  page
}

pub fn reservation_page(state: State, viewer: Str, paging: Paging) -> Page<Reservation> {
  claim result.is_right(paging, id => reservation_seen(state, viewer, id))

  page = visible_page(state.reservations, it => it.party, viewer, paging)
  prove every id: Int {
    identical(
      row_seen(state.reservations, it => it.party, viewer, id),
      reservation_seen(state, viewer, id),
    )
  }

  page
}

// A regulator is shown the whole table, and anyone else the rows that the index `party` has under
// their name.
spec fn row_seen<T: Copy + Owned, By: store.Indexes<Int, T>>(
  table: store.Table<Int, T, store.InMemory, By>,
  party: pure fn(By) -> store.Index<Text>,
  viewer: Str,
  id: Int,
) -> T? {
  if is_regulator(viewer) { table.row(id) } else { table.rows_with(party, viewer).get(id) }
}

// The steps restate what the store says of a walk in the terms of `are_next`.
fn visible_page<T: Equal + Copy + Owned, By: store.Indexes<Int, T>>(
  table: store.Table<Int, T, store.InMemory, By>,
  party: pure fn(By) -> store.Index<Text>,
  viewer: Str,
  paging: Paging,
) -> Page<T> {
  claim result.is_right(paging, id => row_seen(table, party, viewer, id))

  rows = if is_regulator(viewer) {
    table.all().after(paging.after).limit(paging.rows_to_read()).to_list()
  } else {
    later = table.all_with_key(party, viewer).after(paging.after)
    prove every id: Int {
      if later.plan.rows.get(id) is not none { id > paging.after }
    }

    prove every id: Int {
      if id > paging.after {
        identical(later.plan.rows.get(id), row_seen(table, party, viewer, id))
      }
    }

    later.limit(paging.rows_to_read()).to_list()
  }

  prove every row in rows {
    identical(row_seen(table, party, viewer, row.0), some(row.1))
  }

  proof cutting_gives_the_page(rows, paging, id => row_seen(table, party, viewer, id))
  page_of(rows, paging)
}
