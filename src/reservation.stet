// A reservation, which holds a bank's credits, and the room for them in a permit, while a deal
// closes.
import server/store
import ./bank { Bank }
import ./callers { is_regulator }
import ./permit { Permit }
import ./refusal { Refusal }
import ./sale { Id, sale_refusal, sell }
import ./values { Amount, Party, Ref, Stamp, Units }

// What the sponsor sent, which never changes.
pub data ReservationTerms { ref: Ref, bank: Id, permit: Id, units: Amount }

pub type Reservation {
  pub readonly terms: ReservationTerms,
  pub readonly stamp: Stamp,
  pub readonly holder: Party,
  pub readonly sold: Units = 0,
  pub readonly cancelled: Stamp? = none,
}
  claim @sold <= @terms.units

  // It's never both completed and cancelled.
  claim @sold < @terms.units or @cancelled is none

pub Reservation is store.Row

pub fn Reservation.new(
  take terms: ReservationTerms,
  take stamp: Stamp,
  take holder: Party,
) -> Reservation {
  Reservation { terms, stamp, holder }
}

pub type Status = open | completed | cancelled

pub fn Reservation.status(self) -> Status {
  if @cancelled is not none {
    :cancelled
  } else if @sold == @terms.units {
    :completed
  } else {
    :open
  }
}

// R12.
pub fn Reservation.held(self) -> Units {
  claim result == if @status() == :open { @terms.units - @sold } else { 0 }

  if @cancelled is none { @terms.units - @sold } else { 0 }
}

// R1.
pub fn Reservation.is_seen_by(self, name: Str) -> Bool {
  is_regulator(name) or name == @stamp.by or name == @holder
}

// A bank and a permit, as a write leaves them.
pub data Balances { bank: Bank, permit: Permit }

// R13.
pub fn reserve(bank: Bank, permit: Permit, units: Amount) -> Balances {
  // It's refused just as a sale would be.
  claim if sell(bank, permit, units).verdict is :refused(refusal) {
    fails Refusal(word) and word == refusal
  } else {
    succeeds
      and result.bank.available == bank.available - units
      and result.bank.reserved == bank.reserved + units
      and result.bank.frozen == bank.frozen
      and result.bank.sold == bank.sold
      and result.permit.reserved == permit.reserved + units
      and result.permit.covered == permit.covered
  }

  if sale_refusal(bank, permit, units) is some(refusal) { fail refusal }
  Balances { bank: bank.after_reserving(units), permit: permit.after_reserving(units) }
}
