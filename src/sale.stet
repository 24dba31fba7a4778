// A sale of a bank's credits to a permit.
import ./bank { Bank }
import ./callers { is_regulator }
import ./permit { Permit }
import ./refusal { Refusal }
import ./values { Amount, Id, Party, Ref, Stamp }

pub data SaleTerms { ref: Ref, bank: Id, permit: Id, units: Amount, reservation: Id? = none }
pub data Sale { terms: SaleTerms, stamp: Stamp, holder: Party }

// R1.
pub fn Sale.is_seen_by(self, name: Str) -> Bool {
  is_regulator(name) or name == @stamp.by or name == @holder
}

pub type SaleVerdict = allowed | refused(Refusal)
pub data Sold { verdict: SaleVerdict, bank: Bank, permit: Permit }

// P2.
pub fn sell(bank: Bank, permit: Permit, units: Amount) -> Sold {
  claim never panics

  // R7: it's refused with the first of these that applies, and is otherwise allowed.
  claim result.verdict
    == if every seller in permit.sellers() { seller != bank.terms.sponsor } {
      :refused(:not_seller)
    } else if bank.status == :frozen {
      :refused(:frozen)
    } else if not lies_inside(permit.terms.watershed.bytes, bank.terms.watershed.bytes) {
      :refused(:wrong_watershed)
    } else if units > bank.available {
      :refused(:insufficient_credits)
    } else if permit.covered + permit.reserved + units > permit.terms.required {
      :refused(:over_requirement)
    } else {
      :allowed
    }

  claim if result.verdict is :refused(_) { result.bank == bank and result.permit == permit }

  // R8: the whole amount moves, and nothing else changes.
  claim if result.verdict is :allowed {
    result.bank.available == bank.available - units
      and result.bank.sold == bank.sold + units
      and result.permit.covered == permit.covered + units
  }

  claim result.bank.terms == bank.terms
    and result.bank.stamp == bank.stamp
    and result.bank.status == bank.status
    and result.bank.passed == bank.passed
    and result.bank.released == bank.released
    and result.bank.frozen == bank.frozen
  claim result.permit.terms == permit.terms and result.permit.stamp == permit.stamp

  // It takes nothing that's reserved.
  claim result.bank.reserved == bank.reserved and result.permit.reserved == permit.reserved

  // Nobody buys a credit that doesn't exist yet.
  claim result.bank.sold <= bank.released and result.bank.sold <= bank.terms.total
  claim if bank.passed == 0 { result.permit == permit }

  if sale_refusal(bank, permit, units) is some(refusal) {
    return Sold { verdict: :refused(refusal), bank, permit }
  }

  Sold { verdict: :allowed, bank: bank.after_selling(units), permit: permit.after_buying(units) }
}

// R7.
pub fn sale_refusal(bank: Bank, permit: Permit, units: Amount) -> Refusal? {
  if trade_refusal(bank, permit) is some(refusal) { return refusal }
  if units > bank.available { return :insufficient_credits }
  if permit.covered + permit.reserved + units > permit.terms.required { return :over_requirement }
  none
}

// R7's first three refusals, which don't depend on the amount.
pub fn trade_refusal(bank: Bank, permit: Permit) -> Refusal? {
  if not permit.sellers().has(bank.terms.sponsor) { return :not_seller }
  if bank.status == :frozen { return :frozen }
  if not permit.terms.watershed.starts_with(bank.terms.watershed) { return :wrong_watershed }
  none
}

pub spec fn lies_inside(code: [u8], region: [u8]) -> Bool {
  region.size <= code.size and every i in 0..region.size { code[i] == region[i] }
}
