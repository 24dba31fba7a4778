// A wetland bank and its credits.
import server/store
import ./refusal { Refusal }
import ./release { Percent }
import ./values { Amount, Label, Note, Party, Ref, Stamp, Units, Watershed }

pub data Milestone { name: Label, percent: Percent }

pub type Schedule = List<Milestone>
  where 1 <= it.size <= 20 and it.sum(milestone => milestone.percent) == 100

// What the regulator sent, which never changes.
pub data BankTerms {
  ref: Ref,
  name: Label,
  sponsor: Party,
  watershed: Watershed,
  total: Amount,
  milestones: Schedule,
}

fn BankTerms.percents(self) -> List<Percent> { @milestones.map(milestone => milestone.percent) }

pub type Status = active | frozen

pub type Bank {
  pub readonly terms: BankTerms,
  pub readonly stamp: Stamp,
  pub readonly status: Status = :active,
  pub readonly passed: Size = 0,
  pub readonly released: Units = 0,
  pub readonly available: Units = 0,
  pub readonly reserved: Units = 0,
  pub readonly frozen: Units = 0,
  pub readonly sold: Units = 0,
}
  // Each released unit is in exactly one place.
  claim @released == @available + @reserved + @frozen + @sold

  // What's released is just what the passed milestones allow.
  claim @passed <= @terms.milestones.size
    and @released
      == @terms.total * @terms.milestones[..@passed].sum(milestone => milestone.percent) / 100

  // Units that aren't sold or reserved are all frozen or all available.
  claim if @status == :frozen { @available == 0 } else { @frozen == 0 }

pub Bank is store.Row

pub fn Bank.new(take terms: BankTerms, take stamp: Stamp) -> Bank { Bank { terms, stamp } }

pub fn Bank.after_selling(self, units: Amount) -> Bank {
  require units <= @available

  Bank { ..self, available: @available - units, sold: @sold + units }
}

pub fn Bank.after_reserving(self, units: Amount) -> Bank {
  require units <= @available

  Bank { ..self, available: @available - units, reserved: @reserved + units }
}

pub fn Bank.after_selling_reserved(self, units: Amount) -> Bank {
  require units <= @reserved

  Bank { ..self, reserved: @reserved - units, sold: @sold + units }
}

// R15.
pub fn Bank.after_cancelling(self, held: Units) -> Bank {
  require held <= @reserved

  match @status {
    :active => Bank { ..self, reserved: @reserved - held, available: @available + held }
    :frozen => Bank { ..self, reserved: @reserved - held, frozen: @frozen + held }
  }
}

// A survey's result. A pass names its milestone.
pub type Finding = pass(Int) | failure | clear

pub data SurveyTerms { ref: Ref, finding: Finding, note: Note }
pub data Survey { terms: SurveyTerms, stamp: Stamp, units: Units }

// An accepted survey has the units that it released, froze or unfroze.
pub type SurveyVerdict = accepted(Units) | refused(Refusal)
pub data Surveyed { verdict: SurveyVerdict, bank: Bank }

// P3. That each released unit stays in exactly one place is one of Bank's own claims.
pub fn survey(bank: Bank, finding: Finding) -> Surveyed {
  claim never panics

  // R3, R5 and R6: when it refuses, and with which word.
  claim match finding {
    :pass(milestone) => if bank.status == :frozen {
      result.verdict == :refused(:frozen)
    } else if 1 <= milestone <= bank.terms.milestones.size and milestone == bank.passed + 1 {
      result.verdict is :accepted(_)
    } else {
      result.verdict == :refused(:wrong_milestone)
    }
    :failure => result.verdict is :accepted(_)
    :clear => if bank.status == :active {
      result.verdict == :refused(:not_frozen)
    } else {
      result.verdict is :accepted(_)
    }
  }

  claim if result.verdict is :refused(_) { result.bank == bank }

  // R4, R5 and R6: what an accepted survey does.
  claim if result.verdict is :accepted(units) {
    match finding {
      :pass(_) => result.bank.status == :active
        and result.bank.passed == bank.passed + 1
        and result.bank.released == bank.released + units
        and result.bank.available == bank.available + units
      :failure => result.bank.status == :frozen
        and result.bank.available == 0
        and units == bank.available
        and result.bank.frozen == bank.frozen + units
      :clear => result.bank.status == :active
        and result.bank.frozen == 0
        and units == bank.frozen
        and result.bank.available == bank.available + units
    }
  }

  // No survey undoes a sale or a reservation, or loses a unit, and only a pass releases any.
  claim result.bank.sold == bank.sold and result.bank.reserved == bank.reserved
  claim bank.released <= result.bank.released <= bank.terms.total
  claim finding is :pass(_)
    or (result.bank.passed == bank.passed and result.bank.released == bank.released)
  claim result.bank.terms == bank.terms and result.bank.stamp == bank.stamp

  match finding {
    :pass(milestone) => pass_milestone(bank, milestone)
    :failure => freeze(bank)
    :clear => unfreeze(bank)
  }
}

fn pass_milestone(bank: Bank, milestone: Int) -> Surveyed {
  if bank.status == :frozen { return Surveyed { verdict: :refused(:frozen), bank } }
  if milestone > bank.terms.milestones.size or milestone != bank.passed + 1 {
    return Surveyed { verdict: :refused(:wrong_milestone), bank }
  }

  released = release.released_units(bank.terms.total, bank.terms.percents(), milestone)
  units = released - bank.released
  Surveyed {
    verdict: :accepted(units),
    bank: Bank { ..bank, passed: milestone, released, available: bank.available + units },
  }
}

fn freeze(bank: Bank) -> Surveyed {
  Surveyed {
    verdict: :accepted(bank.available),
    bank: Bank { ..bank, status: :frozen, available: 0, frozen: bank.frozen + bank.available },
  }
}

fn unfreeze(bank: Bank) -> Surveyed {
  if bank.status == :active { return Surveyed { verdict: :refused(:not_frozen), bank } }
  Surveyed {
    verdict: :accepted(bank.frozen),
    bank: Bank { ..bank, status: :active, available: bank.available + bank.frozen, frozen: 0 },
  }
}
