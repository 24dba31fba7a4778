// A wetland bank and its credits.
import server/store
import ./release { Percent }
import ./values { Amount, Label, Party, Ref, Stamp, Units, Watershed }

pub data Milestone { name: Label, percent: Percent }

pub type Schedule = List<Milestone>
  where 1 <= it.size <= 20 and it.sum(milestone => milestone.percent) == 100

// What the regulator sent, which never changes.
pub data BankTerms {
  ref: Ref,
  name: Label,
  sponsor: Party,
  watershed: Watershed,
  total: Amount,
  milestones: Schedule,
}

pub type Status = active | frozen

pub type Bank {
  pub readonly terms: BankTerms,
  pub readonly stamp: Stamp,
  pub readonly status: Status = :active,
  pub readonly passed: Size = 0,
  pub readonly released: Units = 0,
  pub readonly available: Units = 0,
  pub readonly frozen: Units = 0,
  pub readonly sold: Units = 0,
}

pub Bank is store.Row

pub fn Bank.new(take terms: BankTerms, take stamp: Stamp) -> Bank { Bank { terms, stamp } }
