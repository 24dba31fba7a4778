// Records that several modules' tests start from.
import ./bank { Bank, BankTerms, Milestone }
import ./permit { Permit, PermitTerms, Subwatershed }
import ./release { Percent }
import ./values { Amount, Party, Stamp }

pub fn stamp_of(by: Str) -> Stamp { Stamp { by, at: Moment.epoch() } }

pub fn bank_terms(total: Amount = 1001, percents: [Percent] = [15, 35, 50]) -> BankTerms {
  milestones = percents.map(percent => Milestone { name: "Milestone", percent })
  BankTerms {
    ref: "b",
    name: "Heron Marsh",
    sponsor: "ann",
    watershed: "02060006",
    total,
    milestones,
  }
}

pub fn new_bank(terms: BankTerms = bank_terms()) -> Bank { Bank(terms, stamp_of("reg-ida")) }

pub fn permit_terms(
  watershed: Subwatershed = "020600060101",
  required: Amount = 400,
  seller: Party = "ann",
) -> PermitTerms {
  PermitTerms { ref: "p", holder: "bob", watershed, required, sellers: [seller] }
}

pub fn new_permit(
  watershed: Subwatershed = "020600060101",
  required: Amount = 400,
  seller: Party = "ann",
) -> Permit {
  Permit(permit_terms(watershed, required, seller), stamp_of("reg-ida"))
}
