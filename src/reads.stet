// What a caller may see (R1). Every caller sees all banks and surveys.
import ./bank { Bank, Survey }
import ./callers { is_regulator }
import ./permit { Permit }
import ./refusal { Refusal }
import ./sale { Sale }
import ./state { State }

// R1 in the spec's words. The claims below hold both `is_seen_by` and the indexes to these.
spec fn may_see_permit(viewer: Str, permit: Permit) -> Bool {
  viewer.starts_with("reg-")
    or viewer == permit.terms.holder
    or any seller in permit.terms.sellers { seller == viewer }
}

spec fn may_see_sale(viewer: Str, sale: Sale) -> Bool {
  viewer.starts_with("reg-") or viewer == sale.stamp.by or viewer == sale.holder
}

pub fn visible_permit(state: State, viewer: Str, id: Int) -> Permit {
  claim succeeds == (state.permits.row(id) is some(found) and may_see_permit(viewer, found))
  claim if succeeds { state.permits.row(id) == some(result) }

  permit = state.permit(id)
  if not permit.is_seen_by(viewer) { fail Refusal.forbidden }
  permit
}

pub fn visible_sale(state: State, viewer: Str, id: Int) -> Sale {
  claim succeeds == (state.sales.row(id) is some(found) and may_see_sale(viewer, found))
  claim if succeeds { state.sales.row(id) == some(result) }

  sale = state.sale(id)
  if not sale.is_seen_by(viewer) { fail Refusal.forbidden }
  sale
}

pub type Cursor = Int where 0 <= it <= 1_000_000_000
pub type PageSize = Int where 1 <= it <= 200
pub data Paging { after: Cursor = 0, limit: PageSize = 50 }

// Records with their ids. `next` is the last id, if more follow.
pub data Page<T> { items: List<(Int, T)>, next: Int? }

// One row more than the page holds, which shows whether any follow.
fn Paging.rows_to_read(self) -> Int { @limit + 1 }

fn page_of<T>(take rows: List<(Int, T)>, paging: Paging) -> Page<T> {
  if rows.size <= paging.limit { return Page { items: rows, next: none } }
  rows.truncate(paging.limit)
  next = rows[paging.limit - 1].0
  Page { items: rows, next }
}

pub fn bank_page(state: State, paging: Paging) -> Page<Bank> {
  page_of(state.banks.all().after(paging.after).limit(paging.rows_to_read()).to_list(), paging)
}

pub fn survey_page(state: State, bank_id: Int, paging: Paging) -> Page<Survey> {
  if not state.banks.has(bank_id) { fail Refusal.not_found }
  rows =
    state.surveys.all().under(bank_id).after((bank_id, paging.after)).limit(paging.rows_to_read())
  page_of(rows.map(row => (row.key().1, row.value())), paging)
}

pub fn permit_page(state: State, viewer: Str, paging: Paging) -> Page<Permit> {
  claim every item in result.items { may_see_permit(viewer, item.1) }

  rows = if is_regulator(viewer) {
    state.permits.all().after(paging.after).limit(paging.rows_to_read()).to_list()
  } else {
    state.permits
      .all_with_key(it => it.party, viewer)
      .after(paging.after)
      .limit(paging.rows_to_read())
      .to_list()
  }

  page_of(rows, paging)
}

pub fn sale_page(state: State, viewer: Str, paging: Paging) -> Page<Sale> {
  claim every item in result.items { may_see_sale(viewer, item.1) }

  rows = if is_regulator(viewer) {
    state.sales.all().after(paging.after).limit(paging.rows_to_read()).to_list()
  } else {
    state.sales
      .all_with_key(it => it.party, viewer)
      .after(paging.after)
      .limit(paging.rows_to_read())
      .to_list()
  }

  page_of(rows, paging)
}
