// Proves what a reservation is for (P7): whatever else has happened since it was made, its sponsor
// can sell all that it holds. Nothing calls these functions. What they assume of the stored data is
// among the facts that every change keeps (src/state/facts.stet).
import ./reservation { Reservation, ReservationTerms }
import ./sale { SaleTerms }
import ./state { State, held_for_permit, held_in_bank }
import ./values { Id, Ref, Stamp }
import ./writes { Written }

// A sale by a reservation's maker of no more than it holds, from a bank that isn't frozen. The
// reservation isn't one that an older build stranded.
spec fn asks_for_what_is_held(state: State, seller: Str, terms: SaleTerms) -> Bool {
  terms.reservation is some(id)
    and state.reservations.row(id) is some(reservation)
    and not state.is_stranded(id)
    and seller == reservation.stamp.by
    and terms.bank == reservation.terms.bank
    and terms.permit == reservation.terms.permit
    and terms.units <= reservation.held()
    and state.banks.row(terms.bank)?.status != :frozen
}

pub fn what_is_held_can_be_sold(edit state: State, stamp: Stamp, terms: SaleTerms) -> Written {
  proved require state.has_exact_reserves() and state.has_tradable_reservations()
  proved require asks_for_what_is_held(state, stamp.by, terms)
  proved require state.refs.row((stamp.by, terms.ref)) is none
  proved require state.sales.size() < 1_000_000 and state.sales_made_by(stamp.by) < 100_000
  claim succeeds and not result.is_repeat

  writes.add_sale(edit state, stamp, terms)
}

// Nobody reserves what they can't sell: once a reservation is made, a sale of all of it with a new
// ref is accepted as the next write.
pub fn what_is_reserved_can_be_sold_at_once(
  edit state: State,
  stamp: Stamp,
  terms: ReservationTerms,
  ref: Ref,
) -> Bool fails nothing {
  proved require ref != terms.ref and state.refs.row((stamp.by, ref)) is none
  claim result

  made = writes.add_reservation(edit state, stamp, terms) catch _ { return true }
  if made.is_repeat { return true }
  :reservation(id) = made.record else return false
  reservation = Id.of(id) else return false
  sale = SaleTerms { ref, bank: terms.bank, permit: terms.permit, units: terms.units, reservation }
  sold = writes.add_sale(edit state, stamp, sale) catch _ { return false }
  not sold.is_repeat
}

// Those claims leave out a call that panics. A sale or a cancellation does that if a reservation's
// bank or permit is missing or has too little reserved, which this rules out.
pub proof fn every_reservation_is_backed(state: State, id: Int, reservation: Reservation) {
  require state.has_exact_reserves() and state.has_tradable_reservations()
  require state.reservations.row(id) == some(reservation)
  claim state.banks.row(reservation.terms.bank) is some(bank)
    and state.permits.row(reservation.terms.permit) is some(permit)
    and reservation.is_backed_by(bank, permit)

  reserved_counts_it(state, id, reservation, reservation.terms.bank)
  reserved_counts_it(state, id, reservation, reservation.terms.permit)
}

proof fn reserved_counts_it(state: State, id: Int, reservation: Reservation, key: Int) {
  require state.has_exact_reserves(), state.reservations.row(id) == some(reservation)
  claim (state.banks.row(key)?.reserved else 0) >= held_in_bank(reservation, key)
  claim (state.permits.row(key)?.reserved else 0) >= held_for_permit(reservation, key)

  prove state.sum_held_in_bank(key) >= held_in_bank(reservation, key)
  prove state.sum_held_for_permit(key) >= held_for_permit(reservation, key)
}
