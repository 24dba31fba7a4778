// A reservation, which holds a bank's credits, and the room for them in a permit, while a deal
// closes.
import server/store
import ./bank { Bank }
import ./callers { is_regulator }
import ./permit { Permit }
import ./refusal { Refusal }
import ./sale { SaleTerms, lies_inside, sale_refusal, sell, trade_refusal }
import ./values { Amount, Id, Party, Ref, Stamp, Units }

// What the sponsor sent, which never changes.
pub data ReservationTerms { ref: Ref, bank: Id, permit: Id, units: Amount }

// The write that cancelled a reservation.
pub data Cancellation { ref: Ref, stamp: Stamp }

pub type Reservation {
  pub readonly terms: ReservationTerms,
  pub readonly stamp: Stamp,
  pub readonly holder: Party,
  pub readonly sold: Units = 0,
  pub readonly cancellation: Cancellation? = none,
}
  claim @sold <= @terms.units

  // It's never both completed and cancelled.
  claim @sold < @terms.units or @cancellation is none

pub Reservation is store.Row

pub fn Reservation.new(
  take terms: ReservationTerms,
  take stamp: Stamp,
  take holder: Party,
) -> Reservation {
  Reservation { terms, stamp, holder }
}

pub type Status = open | completed | cancelled

pub fn Reservation.status(self) -> Status {
  if @cancellation is not none {
    :cancelled
  } else if @sold == @terms.units {
    :completed
  } else {
    :open
  }
}

// R12.
pub fn Reservation.held(self) -> Units {
  claim result == if @status() == :open { @terms.units - @sold } else { 0 }

  if @cancellation is none { @terms.units - @sold } else { 0 }
}

// R1.
pub fn Reservation.is_seen_by(self, name: Str) -> Bool {
  is_regulator(name) or name == @stamp.by or name == @holder
}

// A bank and a permit, as a write leaves them.
pub data Balances { bank: Bank, permit: Permit }

// R13.
pub fn reserve(bank: Bank, permit: Permit, units: Amount) -> Balances {
  // It's refused just as a sale would be.
  claim if sell(bank, permit, units).verdict is :refused(refusal) {
    fails Refusal(word) and word == refusal
  } else {
    succeeds
      and result.bank.available == bank.available - units
      and result.bank.reserved == bank.reserved + units
      and result.bank.frozen == bank.frozen
      and result.bank.sold == bank.sold
      and result.permit.reserved == permit.reserved + units
      and result.permit.covered == permit.covered
  }

  if sale_refusal(bank, permit, units) is some(refusal) { fail refusal }
  Balances { bank: bank.after_reserving(units), permit: permit.after_reserving(units) }
}

// A reservation with its bank and its permit, as a write leaves them.
pub data Deal { reservation: Reservation, bank: Bank, permit: Permit }

// R14 in the spec's words.
pub spec fn reserved_sale_refusal(
  reservation: Reservation,
  bank: Bank,
  permit: Permit,
  terms: SaleTerms,
) -> Refusal? {
  if reservation.terms.bank != terms.bank or reservation.terms.permit != terms.permit {
    :wrong_reservation
  } else if reservation.sold == reservation.terms.units or reservation.cancellation is not none {
    :not_open
  } else if every seller in permit.sellers() { seller != bank.terms.sponsor } {
    :not_seller
  } else if bank.status == :frozen {
    :frozen
  } else if not lies_inside(permit.terms.watershed.bytes, bank.terms.watershed.bytes) {
    :wrong_watershed
  } else if terms.units > reservation.terms.units - reservation.sold {
    :over_reservation
  } else {
    none
  }
}

// R14. The bank and the permit are those that the sale names.
pub fn sell_reserved(
  reservation: Reservation,
  bank: Bank,
  permit: Permit,
  terms: SaleTerms,
) -> Deal {
  claim if reserved_sale_refusal(reservation, bank, permit, terms) is some(refusal) {
    fails Refusal(word) and word == refusal
  } else {
    succeeds
      and result.reservation.sold == reservation.sold + terms.units
      and result.reservation.held() == reservation.held() - terms.units
      and result.bank.reserved == bank.reserved - terms.units
      and result.bank.sold == bank.sold + terms.units
      and result.bank.available == bank.available
      and result.bank.frozen == bank.frozen
      and result.permit.reserved == permit.reserved - terms.units
      and result.permit.covered == permit.covered + terms.units
  }

  if reservation.terms.bank != terms.bank or reservation.terms.permit != terms.permit {
    fail Refusal.wrong_reservation
  }

  if reservation.status() != :open { fail Refusal.not_open }
  if trade_refusal(bank, permit) is some(refusal) { fail refusal }
  if terms.units > reservation.held() { fail Refusal.over_reservation }

  if not reservation.is_backed_by(bank, permit) { panic("`reserved` counts each open reservation") }
  Deal {
    reservation: Reservation { ..reservation, sold: reservation.sold + terms.units },
    bank: bank.after_selling_reserved(terms.units),
    permit: permit.after_buying_reserved(terms.units),
  }
}

// R15.
pub fn cancel(
  reservation: Reservation,
  bank: Bank,
  permit: Permit,
  cancellation: Cancellation,
) -> Deal {
  spec held = reservation.terms.units - reservation.sold
  claim if held == 0 or reservation.cancellation is not none {
    fails Refusal.not_open
  } else {
    succeeds
      and result.reservation == Reservation { ..reservation, cancellation }
      and result.bank.reserved == bank.reserved - held
      and result.permit.reserved == permit.reserved - held
      and if bank.status == :frozen {
        result.bank.frozen == bank.frozen + held
      } else {
        result.bank.available == bank.available + held
      }
  }

  // P9: it loses no credits, undoes no sale, and lifts no freeze.
  claim if succeeds {
    result.bank.available + result.bank.reserved + result.bank.frozen
        == bank.available + bank.reserved + bank.frozen
      and result.bank.sold == bank.sold
      and result.permit.covered == permit.covered
      and result.bank.status == bank.status
  }

  if reservation.status() != :open { fail Refusal.not_open }

  if not reservation.is_backed_by(bank, permit) { panic("`reserved` counts each open reservation") }
  Deal {
    reservation: Reservation { ..reservation, cancellation },
    bank: bank.after_cancelling(reservation.held()),
    permit: permit.after_cancelling(reservation.held()),
  }
}

pub fn Reservation.is_backed_by(self, bank: Bank, permit: Permit) -> Bool {
  @held() <= bank.reserved and @held() <= permit.reserved
}
