// The writes. Each makes its checks in the order of SPEC.md's table of failures, and runs inside
// one change to the store, so requests act as if they were made one at a time. Each one's claims
// give its exact answer, so none can refuse a write that the spec accepts.
import ./bank { Bank, BankTerms, Survey, SurveyTerms, survey }
import ./callers { Callers, is_regulator }
import ./limits { Limits }
import ./permit { Amendment, AmendmentTerms, Permit, PermitTerms }
import ./refusal { Refusal }
import ./reservation {
  Cancellation, Reservation, ReservationTerms, cancel, reserve, reserved_sale_refusal,
  sell_reserved,
}
import ./sale { Sale, SaleTerms, sell }
import ./state { RecordId, State }
import ./values { Party, Ref, Stamp }

// The record that a write made, or that the write it repeats had made. A freeze is a `fail` that
// has just frozen an active bank.
pub data Written { record: RecordId, is_repeat: Bool, is_freeze: Bool = false }

// R2.
spec fn may_be_named(known: Callers, name: Str) -> Bool {
  known.names.has(name) and not name.starts_with("reg-")
}

// Whether a change removes at least one name and adds none.
spec fn only_removes(present: [Party], sellers: [Party]) -> Bool {
  (any name in present {
    every seller in sellers { seller != name }
  })
    and every seller in sellers {
      any name in present { name == seller }
    }
}

pub fn add_bank(
  edit state: State,
  stamp: Stamp,
  terms: BankTerms,
  known: Callers,
  limits: Limits = Limits {},
) -> Written {
  spec before = old state
  claim if not stamp.by.starts_with("reg-") {
    fails Refusal.forbidden
  } else if before.refs.row((stamp.by, terms.ref)) is some(earlier) {
    if earlier is :bank(id) and before.banks.row(id)?.terms == terms {
      succeeds and result.is_repeat and result.record == earlier
    } else {
      fails and if before.has_sound_refs() { fails Refusal.ref_conflict }
    }
  } else if not may_be_named(known, terms.sponsor) {
    fails Refusal.unknown_party
  } else if limits.banks.is_used_up(before.banks.size(), before.banks_made_by(stamp.by)) {
    fails Refusal.limit_reached
  } else {
    succeeds
      and not result.is_repeat
      and result.record is :bank(id)
      and not before.banks.has(id)
      and state.banks.row(id) is some(made)
      and made.terms == terms
      and made.stamp == stamp
  }

  claim if fails or result.is_repeat { identical(state, before) }

  if not is_regulator(stamp.by) { fail Refusal.forbidden }
  if state.refs.get((stamp.by, terms.ref)) is some(earlier) {
    return repeat_of(earlier, is_same: earlier is :bank(id) and state.bank(id).terms == terms)
  }

  if not known.is_party(terms.sponsor) { fail Refusal.unknown_party }
  limits.banks.require_room(state.banks.size(), state.banks_made_by(stamp.by))

  id = state.banks.size() + 1
  state.banks.insert(id, Bank(terms, stamp))
  use_ref(edit state, stamp.by, terms.ref, :bank(id))
}

pub fn add_survey(
  edit state: State,
  stamp: Stamp,
  bank_id: Int,
  terms: SurveyTerms,
  limits: Limits = Limits {},
) -> Written {
  spec before = old state
  claim if before.banks.row(bank_id) is some(was) {
    if not stamp.by.starts_with("reg-") {
      fails Refusal.forbidden
    } else if before.refs.row((stamp.by, terms.ref)) is some(earlier) {
      if earlier is :survey(of_bank, id)
          and of_bank == bank_id
          and before.surveys.row((bank_id, id))?.terms == terms {
        succeeds and result.is_repeat and result.record == earlier
      } else {
        fails and if before.has_sound_refs() { fails Refusal.ref_conflict }
      }
    } else if survey(was, terms.finding).verdict is :refused(refusal) {
      fails Refusal(word) and word == refusal
    } else if before.surveys.count_under(bank_id) >= limits.surveys_per_bank
        and not (terms.finding == :failure and was.status == :active) {
      fails Refusal.limit_reached
    } else {
      succeeds
        and not result.is_repeat
        and result.record is :survey(of_bank, id)
        and of_bank == bank_id
        and not before.surveys.has((bank_id, id))
        and state.surveys.row((bank_id, id)) is some(made)
        and made.terms == terms
        and made.stamp == stamp
    }
  } else {
    fails Refusal.not_found
  }

  claim if fails or result.is_repeat { identical(state, before) }
  claim if succeeds {
    result.is_freeze
      == (before.banks.row(bank_id)?.status == :active
        and state.banks.row(bank_id)?.status == :frozen)
  }

  bank = state.bank(bank_id)
  if not is_regulator(stamp.by) { fail Refusal.forbidden }
  if state.refs.get((stamp.by, terms.ref)) is some(earlier) {
    is_same = earlier is :survey(surveyed_id, id)
      and surveyed_id == bank_id
      and state.survey(bank_id, id).terms == terms
    return repeat_of(earlier, is_same)
  }

  surveyed = survey(bank, terms.finding)
  units = match surveyed.verdict {
    :accepted(moved) => moved
    :refused(refusal) => fail refusal
  }

  id = state.surveys.count_under(bank_id) + 1
  is_freeze = bank.status == :active and terms.finding == :failure
  if id > limits.surveys_per_bank and not is_freeze { fail Refusal.limit_reached }

  state.surveys.insert((bank_id, id), Survey { terms, stamp, units })
  state.banks.put(bank_id, surveyed.bank)
  Written { ..use_ref(edit state, stamp.by, terms.ref, :survey(bank_id, id)), is_freeze }
}

pub fn add_permit(
  edit state: State,
  stamp: Stamp,
  terms: PermitTerms,
  known: Callers,
  limits: Limits = Limits {},
) -> Written {
  spec before = old state
  claim if not stamp.by.starts_with("reg-") {
    fails Refusal.forbidden
  } else if before.refs.row((stamp.by, terms.ref)) is some(earlier) {
    if earlier is :permit(id) and before.permits.row(id)?.terms == terms {
      succeeds and result.is_repeat and result.record == earlier
    } else {
      fails and if before.has_sound_refs() { fails Refusal.ref_conflict }
    }
  } else if not may_be_named(known, terms.holder)
      or any seller in terms.sellers { not may_be_named(known, seller) } {
    fails Refusal.unknown_party
  } else if limits.permits.is_used_up(before.permits.size(), before.permits_made_by(stamp.by)) {
    fails Refusal.limit_reached
  } else {
    succeeds
      and not result.is_repeat
      and result.record is :permit(id)
      and not before.permits.has(id)
      and state.permits.row(id) is some(made)
      and made.terms == terms
      and made.sellers() == terms.sellers
      and made.stamp == stamp
  }

  claim if fails or result.is_repeat { identical(state, before) }

  if not is_regulator(stamp.by) { fail Refusal.forbidden }
  if state.refs.get((stamp.by, terms.ref)) is some(earlier) {
    return repeat_of(earlier, is_same: earlier is :permit(id) and state.permit(id).terms == terms)
  }

  if not known.is_party(terms.holder) or terms.sellers.any(seller => not known.is_party(seller)) {
    fail Refusal.unknown_party
  }

  limits.permits.require_room(state.permits.size(), state.permits_made_by(stamp.by))

  id = state.permits.size() + 1
  state.permits.insert(id, Permit(terms, stamp))
  use_ref(edit state, stamp.by, terms.ref, :permit(id))
}

pub fn amend_permit(
  edit state: State,
  stamp: Stamp,
  permit_id: Int,
  terms: AmendmentTerms,
  known: Callers,
  limits: Limits = Limits {},
) -> Written {
  spec before = old state
  claim if before.permits.row(permit_id) is some(was) {
    if not stamp.by.starts_with("reg-") {
      fails Refusal.forbidden
    } else if before.refs.row((stamp.by, terms.ref)) is some(earlier) {
      if earlier is :amendment(of_permit, id)
          and of_permit == permit_id
          and before.amendments.row((permit_id, id))?.terms == terms {
        succeeds and result.is_repeat and result.record == earlier
      } else {
        fails and if before.has_sound_refs() { fails Refusal.ref_conflict }
      }
    } else if any seller in terms.sellers {
      not may_be_named(known, seller) and every name in was.sellers() { name != seller }
    } {
      fails Refusal.unknown_party
    } else if before.has_unlisted_maker(permit_id, terms.sellers) {
      fails Refusal.has_reservation
    } else if before.amendments.count_under(permit_id) >= limits.amendments_per_permit
        and not only_removes(was.sellers(), terms.sellers) {
      fails Refusal.limit_reached
    } else {
      succeeds
        and not result.is_repeat
        and result.record is :amendment(of_permit, _)
        and of_permit == permit_id
        and state.permits.row(permit_id) is some(now)
        and now.sellers() == terms.sellers
        and now.latest_amendment == Amendment { terms, stamp }
        and state.amendments.count_under(permit_id) == before.amendments.count_under(permit_id) + 1
        and now.terms == was.terms
        and now.stamp == was.stamp
        and now.covered == was.covered
        and now.reserved == was.reserved
    }
  } else {
    fails Refusal.not_found
  }

  claim if fails or result.is_repeat { identical(state, before) }

  // P10: it undoes no sale, and touches no reservation, bank or other permit.
  claim identical(state.sales, before.sales)
    and identical(state.reservations, before.reservations)
    and identical(state.banks, before.banks)
    and state.permits.differs_only_at(before.permits, permit_id)

  permit = state.permit(permit_id)
  if not is_regulator(stamp.by) { fail Refusal.forbidden }
  if state.refs.get((stamp.by, terms.ref)) is some(earlier) {
    is_same = earlier is :amendment(amended_id, id)
      and amended_id == permit_id
      and state.amendment(permit_id, id).terms == terms
    return repeat_of(earlier, is_same)
  }

  if terms.sellers.any(seller => not permit.sellers().has(seller) and not known.is_party(seller)) {
    fail Refusal.unknown_party
  }

  if state.has_unlisted_maker(permit_id, terms.sellers) { fail Refusal.has_reservation }
  id = state.amendments.count_under(permit_id) + 1
  if id > limits.amendments_per_permit and not permit.is_narrowed_to(terms.sellers) {
    fail Refusal.limit_reached
  }

  amendment = Amendment { terms, stamp }
  state.amendments.insert((permit_id, id), amendment)
  state.permits.put(permit_id, permit.after_amending(amendment))
  use_ref(edit state, stamp.by, terms.ref, :amendment(permit_id, id))
}

pub fn add_sale(
  edit state: State,
  stamp: Stamp,
  terms: SaleTerms,
  limits: Limits = Limits {},
) -> Written {
  spec before = old state
  spec named = if terms.reservation is some(id) { before.reservations.row(id) } else { none }
  claim if before.banks.row(terms.bank) is some(from)
      and before.permits.row(terms.permit) is some(to)
      and (terms.reservation is none or named is not none) {
    if stamp.by != from.terms.sponsor or (named is some(other) and other.stamp.by != stamp.by) {
      fails Refusal.forbidden
    } else if before.refs.row((stamp.by, terms.ref)) is some(earlier) {
      if earlier is :sale(id) and before.sales.row(id)?.terms == terms {
        succeeds and result.is_repeat and result.record == earlier
      } else {
        fails and if before.has_sound_refs() { fails Refusal.ref_conflict }
      }
    } else if named is some(own) and reserved_sale_refusal(own, from, to, terms) is some(refusal) {
      fails Refusal(word) and word == refusal
    } else if named is none and sell(from, to, terms.units).verdict is :refused(refusal) {
      fails Refusal(word) and word == refusal
    } else if limits.sales.is_used_up(before.sales.size(), before.sales_made_by(stamp.by)) {
      fails Refusal.limit_reached
    } else {
      succeeds
        and not result.is_repeat
        and result.record is :sale(id)
        and not before.sales.has(id)
        and state.sales.row(id) is some(made)
        and made.terms == terms
        and made.stamp == stamp
    }
  } else {
    fails Refusal.not_found
  }

  claim if fails or result.is_repeat { identical(state, before) }

  bank = state.bank(terms.bank)
  permit = state.permit(terms.permit)
  reservation = if terms.reservation is some(id) { some(state.reservation(id)) } else { none }

  is_anothers = reservation is some(it) and it.stamp.by != stamp.by
  if stamp.by != bank.terms.sponsor or is_anothers { fail Refusal.forbidden }
  if state.refs.get((stamp.by, terms.ref)) is some(earlier) {
    return repeat_of(earlier, is_same: earlier is :sale(id) and state.sale(id).terms == terms)
  }

  sold = after_sale(bank, permit, reservation, terms)
  limits.sales.require_room(state.sales.size(), state.sales_made_by(stamp.by))

  id = state.sales.size() + 1
  state.sales.insert(id, Sale { terms, stamp, holder: permit.terms.holder })
  state.banks.put(terms.bank, sold.bank)
  state.permits.put(terms.permit, sold.permit)
  if terms.reservation is some(reservation_id) and sold.reservation is some(drawn_on) {
    state.reservations.put(reservation_id, drawn_on)
  }

  use_ref(edit state, stamp.by, terms.ref, :sale(id))
}

// The records that a sale names, as it leaves them.
data AfterSale { bank: Bank, permit: Permit, reservation: Reservation? }

// A sale follows R14 if it names a reservation, and otherwise R7 and R8.
fn after_sale(bank: Bank, permit: Permit, named: Reservation?, terms: SaleTerms) -> AfterSale {
  if named is some(reservation) {
    deal = sell_reserved(reservation, bank, permit, terms)
    return AfterSale { bank: deal.bank, permit: deal.permit, reservation: deal.reservation }
  }

  sold = sell(bank, permit, terms.units)
  if sold.verdict is :refused(refusal) { fail refusal }
  AfterSale { bank: sold.bank, permit: sold.permit, reservation: none }
}

// A new reservation needs room for a sale too, or it could never be sold.
pub fn add_reservation(
  edit state: State,
  stamp: Stamp,
  terms: ReservationTerms,
  limits: Limits = Limits {},
) -> Written {
  spec before = old state
  spec made_by_caller = before.reservations_made_by(stamp.by)
  claim if before.banks.row(terms.bank) is some(from)
      and before.permits.row(terms.permit) is some(to) {
    if stamp.by != from.terms.sponsor {
      fails Refusal.forbidden
    } else if before.refs.row((stamp.by, terms.ref)) is some(earlier) {
      if earlier is :reservation(id) and before.reservations.row(id)?.terms == terms {
        succeeds and result.is_repeat and result.record == earlier
      } else {
        fails and if before.has_sound_refs() { fails Refusal.ref_conflict }
      }
    } else if sell(from, to, terms.units).verdict is :refused(refusal) {
      fails Refusal(word) and word == refusal
    } else if limits.reservations.is_used_up(before.reservations.size(), made_by_caller)
        or limits.sales.is_used_up(before.sales.size(), before.sales_made_by(stamp.by)) {
      fails Refusal.limit_reached
    } else {
      succeeds
        and not result.is_repeat
        and result.record is :reservation(id)
        and not before.reservations.has(id)
        and state.reservations.row(id) is some(made)
        and made.terms == terms
        and made.stamp == stamp
    }
  } else {
    fails Refusal.not_found
  }

  claim if fails or result.is_repeat { identical(state, before) }

  bank = state.bank(terms.bank)
  permit = state.permit(terms.permit)
  if stamp.by != bank.terms.sponsor { fail Refusal.forbidden }
  if state.refs.get((stamp.by, terms.ref)) is some(earlier) {
    is_same = earlier is :reservation(id) and state.reservation(id).terms == terms
    return repeat_of(earlier, is_same)
  }

  reserved = reserve(bank, permit, terms.units)
  limits.reservations.require_room(state.reservations.size(), state.reservations_made_by(stamp.by))
  limits.sales.require_room(state.sales.size(), state.sales_made_by(stamp.by))

  id = state.reservations.size() + 1
  state.reservations.insert(id, Reservation(terms, stamp, permit.terms.holder))
  state.banks.put(terms.bank, reserved.bank)
  state.permits.put(terms.permit, reserved.permit)
  use_ref(edit state, stamp.by, terms.ref, :reservation(id))
}

pub fn cancel_reservation(edit state: State, stamp: Stamp, id: Int, ref: Ref) -> Written {
  spec before = old state
  claim if before.reservations.row(id) is some(was) {
    if not (stamp.by == was.stamp.by or stamp.by == was.holder or stamp.by.starts_with("reg-")) {
      fails Refusal.forbidden
    } else if before.refs.row((stamp.by, ref)) is some(earlier) {
      if earlier == :cancellation(id) {
        succeeds and result.is_repeat and result.record == earlier
      } else {
        fails Refusal.ref_conflict
      }
    } else if was.status() != :open {
      fails Refusal.not_open
    } else {
      succeeds
        and not result.is_repeat
        and result.record == :cancellation(id)
        and state.reservations.row(id) is some(now)
        and now.cancellation == Cancellation { ref, stamp }
    }
  } else {
    fails Refusal.not_found
  }

  claim if fails or result.is_repeat { identical(state, before) }

  reservation = state.reservation(id)

  // Those who see it may cancel it.
  if not reservation.is_seen_by(stamp.by) { fail Refusal.forbidden }
  if state.refs.get((stamp.by, ref)) is some(earlier) {
    return repeat_of(earlier, is_same: earlier == :cancellation(id))
  }

  bank = state.banks.get(reservation.terms.bank) else panic("no bank is deleted")
  permit = state.permits.get(reservation.terms.permit) else panic("no permit is deleted")
  cancelled = cancel(reservation, bank, permit, Cancellation { ref, stamp })
  state.banks.put(reservation.terms.bank, cancelled.bank)
  state.permits.put(reservation.terms.permit, cancelled.permit)
  state.reservations.put(id, cancelled.reservation)
  use_ref(edit state, stamp.by, ref, :cancellation(id))
}

// R10: a ref that's been used answers only for the same write again.
fn repeat_of(earlier: RecordId, is_same: Bool) -> Written {
  if not is_same { fail Refusal.ref_conflict }
  Written { record: earlier, is_repeat: true }
}

fn use_ref(edit state: State, by: Str, ref: Str, record: RecordId) -> Written {
  state.refs.insert((by, ref), record)
  Written { record, is_repeat: false }
}
