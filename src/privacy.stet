// Proves that replies don't depend on the records that R1 hides from the caller. Each function
// answers one request from two states, and compares the answers. Nothing calls them.
import ./answers { Get, answer }
import ./reads { Page, Paging, are_next, permit_seen, reservation_seen, sale_seen }
import ./refusal { Refusal }
import ./replies
import ./reservation { ReservationTerms }
import ./sale { SaleTerms }
import ./state { State }
import ./values { Ref, Stamp }
import ./writes { Written }

// The two states have the same ids in use, and the same records that the viewer may see. The rest
// may differ in any way.
spec fn look_alike(one: State, other: State, viewer: Str) -> Bool {
  identical(one.banks, other.banks)
    and identical(one.surveys, other.surveys)
    and one.sales.size() == other.sales.size()
    and one.reservations.size() == other.reservations.size()
    and every id: Int {
      one.permits.has(id) == other.permits.has(id)
        and one.sales.has(id) == other.sales.has(id)
        and one.reservations.has(id) == other.reservations.has(id)
        and identical(permit_seen(one, viewer, id), permit_seen(other, viewer, id))
        and identical(sale_seen(one, viewer, id), sale_seen(other, viewer, id))
        and identical(reservation_seen(one, viewer, id), reservation_seen(other, viewer, id))
    }
}

type Outcome = replied(Text) | repeated(Text) | refused(Refusal)

fn outcome_of_get(state: State, viewer: Str, get: Get) -> Outcome {
  :replied(answer(state, viewer, get) catch refusal { return :refused(refusal) })
}

pub proof fn no_read_reveals(one: State, other: State, viewer: Str, get: Get) {
  require look_alike(one, other, viewer)
  claim outcome_of_get(one, viewer, get) == outcome_of_get(other, viewer, get)

  // The same step is written for each list, since their records have different types.
  match get {
    :permits(query) => if query.paging() returns paging {
      only_one_page_is_right(
        reads.permit_page(one, viewer, paging),
        reads.permit_page(other, viewer, paging),
        paging,
        id => permit_seen(one, viewer, id),
      )
    }
    :sales(query) => if query.paging() returns paging {
      only_one_page_is_right(
        reads.sale_page(one, viewer, paging),
        reads.sale_page(other, viewer, paging),
        paging,
        id => sale_seen(one, viewer, id),
      )
    }
    :reservations(query) => if query.paging() returns paging {
      only_one_page_is_right(
        reads.reservation_page(one, viewer, paging),
        reads.reservation_page(other, viewer, paging),
        paging,
        id => reservation_seen(one, viewer, id),
      )
    }
    else => {}
  }
}

// Other callers' refs may differ too.
spec fn have_same_refs(one: State, other: State, caller: Text) -> Bool {
  one.has_sound_refs()
    and other.has_sound_refs()
    and every ref: Text { one.refs.row((caller, ref)) == other.refs.row((caller, ref)) }
}

fn outcome_of_write(edit state: State, write: fn(edit State) -> Written fails Refusal) -> Outcome {
  written = write(edit state) catch refusal { return :refused(refusal) }
  body = replies.record_json(state, written.record) catch refusal { return :refused(refusal) }
  if written.is_repeat { :repeated(body) } else { :replied(body) }
}

// A sale, a reservation or a cancellation gets the same reply, and copies nothing hidden to where
// its caller could read it later. The other writes need no such proof: their own claims say that
// they refuse all but regulators, from whom nothing is hidden, having looked only at which
// banks and permits exist.
pub fn no_sale_reveals(
  edit one: State,
  edit other: State,
  stamp: Stamp,
  terms: SaleTerms,
) -> ProofOnly<Bool> fails nothing {
  proved require look_alike(one, other, stamp.by) and have_same_refs(one, other, stamp.by)
  claim result

  proof own_counts_agree(one, other, stamp.by)
  in_one = outcome_of_write(edit one, state => writes.add_sale(edit state, stamp, terms))
  in_other = outcome_of_write(edit other, state => writes.add_sale(edit state, stamp, terms))
  proof_only(in_one == in_other and look_alike(one, other, stamp.by))
}

pub fn no_reservation_reveals(
  edit one: State,
  edit other: State,
  stamp: Stamp,
  terms: ReservationTerms,
) -> ProofOnly<Bool> fails nothing {
  proved require look_alike(one, other, stamp.by) and have_same_refs(one, other, stamp.by)
  claim result

  proof own_counts_agree(one, other, stamp.by)
  in_one = outcome_of_write(edit one, state => writes.add_reservation(edit state, stamp, terms))
  in_other = outcome_of_write(edit other, state => writes.add_reservation(edit state, stamp, terms))
  proof_only(in_one == in_other and look_alike(one, other, stamp.by))
}

pub fn no_cancellation_reveals(
  edit one: State,
  edit other: State,
  stamp: Stamp,
  id: Int,
  ref: Ref,
) -> ProofOnly<Bool> fails nothing {
  proved require look_alike(one, other, stamp.by) and have_same_refs(one, other, stamp.by)
  claim result

  in_one =
    outcome_of_write(edit one, state => writes.cancel_reservation(edit state, stamp, id, ref))
  in_other =
    outcome_of_write(edit other, state => writes.cancel_reservation(edit state, stamp, id, ref))
  proof_only(in_one == in_other and look_alike(one, other, stamp.by))
}

// A caller sees all that they've made, so their limits count the same in both.
proof fn own_counts_agree(one: State, other: State, name: Str) {
  require look_alike(one, other, name)
  claim one.sales_made_by(name) == other.sales_made_by(name)
  claim one.reservations_made_by(name) == other.reservations_made_by(name)

  sizes_agree(
    one.sales.contents().filter((_, sale) => sale.stamp.by == name),
    other.sales.contents().filter((_, sale) => sale.stamp.by == name),
  )
  sizes_agree(
    one.reservations.contents().filter((_, made) => made.stamp.by == name),
    other.reservations.contents().filter((_, made) => made.stamp.by == name),
  )
}

proof fn sizes_agree<T: Equal>(one: SpecMap<Int, T>, other: SpecMap<Int, T>) {
  require every id: Int { identical(one.get(id), other.get(id)) }
  claim one.size() == other.size()
}

proof fn only_one_page_is_right<T: Equal>(
  one: Page<T>,
  other: Page<T>,
  paging: Paging,
  seen: fn(Int) -> T?,
) {
  require one.is_right(paging, seen), other.is_right(paging, seen)
  claim identical(one, other)

  rows_agree(one.items, other.items, paging.after, seen, min(one.items.size, other.items.size))
}

proof fn rows_agree<T: Equal>(
  one: [(Int, T)],
  other: [(Int, T)],
  after: Int,
  seen: fn(Int) -> T?,
  count: Int,
) {
  require are_next(one, after, seen), are_next(other, after, seen)
  require 0 <= count <= min(one.size, other.size)
  claim every i in 0..count { identical(one[i], other[i]) }

  if count > 0 { rows_agree(one, other, after, seen, count - 1) }
}
