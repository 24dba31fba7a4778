// The rules that every change to the stored records has to follow.
part of state

pub State is saved_state.Stored {
  // These are proved for every route, including any that's added later.
  fn rules(before: State, after: State, edit tx: Tx) {
    kept_history = tx.keeps_rule("no record is deleted or rewritten", keeps_history(before, after))
    proved require kept_history

    kept_totals =
      tx.keeps_rule("sold and covered are the sums of their sales", totals_add_up(before, after))
    proved require kept_totals

    kept_reserved =
      tx.keeps_rule("reserved is what reservations hold", reserved_adds_up(before, after))
    proved require kept_reserved

    kept_regulation = tx.keeps_rule(
      "only a regulator registers or surveys",
      is_regulator(tx.user_id) or is_only_trade(before, after),
    )
    proved require kept_regulation

    kept_sales = tx.keeps_rule(
      "only a sponsor sells, where they may",
      sales_are_lawful(before, after, tx.user_id),
    )
    proved require kept_sales

    kept_reservations = tx.keeps_rule(
      "only a sponsor reserves, where they may",
      reservations_are_lawful(before, after, tx.user_id),
    )
    proved require kept_reservations

    kept_cancellations = tx.keeps_rule(
      "only a party or a regulator cancels",
      cancellations_are_lawful(before, after, tx.user_id),
    )
    proved require kept_cancellations

    kept_refs =
      tx.keeps_rule("each record uses up a ref", refs_are_used_up(before, after, tx.user_id))
    proved require kept_refs

    kept_surveys = tx.keeps_rule("a bank follows its surveys", banks_follow_surveys(before, after))
    proved require kept_surveys

    kept_sellers = tx.keeps_rule(
      "sellers move only with a regulator's change",
      sellers_follow_amendments(before, after, tx.user_id),
    )
    proved require kept_sellers

    kept_ids = tx.keeps_rule("ids count from 1 without gaps", ids_have_no_gaps(before, after))
    proved require kept_ids

    // The facts are about every row, so they're proved and never checked. A change that skips its
    // proof is left out here, as `keeps_rule` leaves it out above, so that a test can break a rule
    // on purpose. package.stet forbids any route to skip it.
    if not tx.skips_proof {
      proved require every fact: Fact {
        if before.holds(fact) { after.holds(fact) }
      }
    }
  }
}

// R9. Only a permit's sellers, and the running figures of a bank, a permit or an open reservation,
// may change.
fn keeps_history(before: State, after: State) -> Bool {
  // A new table won't compile until it's listed here.
  State { banks, surveys, permits, amendments, sales, reservations, refs } = after

  surveys.all_old_rows(before.surveys, _ => false)
    and amendments.all_old_rows(before.amendments, _ => false)
    and sales.all_old_rows(before.sales, _ => false)
    and refs.all_old_rows(before.refs, _ => false)
    and banks.all_changes(before.banks, (_, old_bank, new_bank) => {
      was = old_bank else return true
      new_bank is some(bank) and bank.terms == was.terms and bank.stamp == was.stamp
    })
    and permits.all_changes(before.permits, (_, old_permit, new_permit) => {
      was = old_permit else return true
      new_permit is some(permit) and permit.terms == was.terms and permit.stamp == was.stamp
    })
    and reservations.all_changes(before.reservations, (_, old_reservation, new_reservation) => {
      was = old_reservation else return true
      was.status() == :open
        and new_reservation is some(reservation)
        and reservation.terms == was.terms
        and reservation.stamp == was.stamp
        and reservation.holder == was.holder
    })
}

// P4. Bank's and Permit's own claims keep these totals within `released` and `required`.
fn totals_add_up(before: State, after: State) -> Bool {
  sold_adds_up = after.sales.totals_match(
    before.sales,
    key: sale => Int(sale.terms.bank),
    amount: sale => sale.terms.units,
    totals: after.banks,
    totals_before: before.banks,
    total: bank => bank.sold,
  )

  covered_adds_up = after.sales.totals_match(
    before.sales,
    key: sale => Int(sale.terms.permit),
    amount: sale => sale.terms.units,
    totals: after.permits,
    totals_before: before.permits,
    total: permit => permit.covered,
  )

  // A sale that names no reservation adds nothing, under an id that none has.
  reservations_add_up = after.sales.totals_match(
    before.sales,
    key: sale => if sale.terms.reservation is some(id) { Int(id) } else { 0 },
    amount: sale => if sale.terms.reservation is none { 0 } else { sale.terms.units },
    totals: after.reservations,
    totals_before: before.reservations,
    total: reservation => reservation.sold,
  )

  sold_adds_up and covered_adds_up and reservations_add_up
}

// P8.
fn reserved_adds_up(before: State, after: State) -> Bool {
  banks_add_up = after.reservations.totals_match(
    before.reservations,
    key: reservation => Int(reservation.terms.bank),
    amount: reservation => reservation.held(),
    totals: after.banks,
    totals_before: before.banks,
    total: bank => bank.reserved,
  )

  permits_add_up = after.reservations.totals_match(
    before.reservations,
    key: reservation => Int(reservation.terms.permit),
    amount: reservation => reservation.held(),
    totals: after.permits,
    totals_before: before.permits,
    total: permit => permit.reserved,
  )

  banks_add_up and permits_add_up
}

// Whether a change adds no bank, permit or survey, and leaves each bank's status and milestones.
fn is_only_trade(before: State, after: State) -> Bool {
  after.surveys.all_changes(before.surveys, (_, _, _) => false)
    and after.permits.all_changes(before.permits, (_, old_permit, _) => old_permit is not none)
    and after.banks.all_changes(before.banks, (_, old_bank, new_bank) => {
      old_bank is some(was)
        and new_bank is some(bank)
        and bank.passed == was.passed
        and bank.status == was.status
    })
}

fn sales_are_lawful(before: State, after: State, caller: Str) -> Bool {
  after.sales.all_changes(before.sales, (_, _, new_sale) => {
    sale = new_sale else return true
    may_trade(before, caller, sale.terms.bank, sale.terms.permit, sale.holder)
      and may_use_its_reservation(before, caller, sale)
  })
}

// P7. That the reservation was open, and held enough, is left to `keeps_history` and its own
// claims.
fn may_use_its_reservation(state: State, seller: Str, sale: Sale) -> Bool {
  id = sale.terms.reservation else return true
  state.reservations.get(id) is some(reservation)
    and reservation.stamp.by == seller
    and reservation.terms.bank == sale.terms.bank
    and reservation.terms.permit == sale.terms.permit
}

fn reservations_are_lawful(before: State, after: State, caller: Str) -> Bool {
  after.reservations.all_changes(before.reservations, (_, old_reservation, new_reservation) => {
    if old_reservation is not none { return true }
    new_reservation is some(made)
      and made.held() == made.terms.units
      and may_trade(before, caller, made.terms.bank, made.terms.permit, made.holder)
  })
}

// `keeps_history` lets only an open reservation change, so one that's changed and has a
// cancellation has just got it.
fn cancellations_are_lawful(before: State, after: State, caller: Str) -> Bool {
  after.reservations.all_changes(before.reservations, (_, _, new_reservation) => {
    reservation = new_reservation else return true
    reservation.cancellation is none
      or caller == reservation.stamp.by
      or caller == reservation.holder
      or is_regulator(caller)
  })
}

fn may_trade(state: State, seller: Str, bank_id: Id, permit_id: Id, buyer: Str) -> Bool {
  bank = state.banks.get(bank_id) else return false
  permit = state.permits.get(permit_id) else return false
  seller == bank.terms.sponsor
    and bank.status == :active
    and permit.sellers().any(name => name == seller)
    and permit.terms.watershed.starts_with(bank.terms.watershed)
    and buyer == permit.terms.holder
}

// P6. Each new record, cancellation or amendment is in its caller's name, and takes a ref that they
// hadn't used. Since a ref is never given up, they can't make a second with it.
fn refs_are_used_up(before: State, after: State, caller: Str) -> Bool {
  after.banks.all_changes(before.banks, (id, old_bank, new_bank) => {
    if old_bank is not none { return true }
    new_bank is some(bank)
      and bank.stamp.by == caller
      and takes_ref(before, after, caller, bank.terms.ref, :bank(id))
  })
    and after.permits.all_changes(before.permits, (id, old_permit, new_permit) => {
      if old_permit is not none { return true }
      new_permit is some(permit)
        and permit.stamp.by == caller
        and takes_ref(before, after, caller, permit.terms.ref, :permit(id))
    })
    and after.surveys.all_changes(before.surveys, ((bank_id, id), _, new_survey) => {
      survey = new_survey else return true
      survey.stamp.by == caller
        and takes_ref(before, after, caller, survey.terms.ref, :survey(bank_id, id))
    })
    and after.amendments.all_changes(before.amendments, ((permit_id, id), _, new_amendment) => {
      amendment = new_amendment else return true
      amendment.stamp.by == caller
        and takes_ref(before, after, caller, amendment.terms.ref, :amendment(permit_id, id))
    })
    and after.sales.all_changes(before.sales, (id, _, new_sale) => {
      sale = new_sale else return true
      sale.stamp.by == caller and takes_ref(before, after, caller, sale.terms.ref, :sale(id))
    })
    and after.reservations.all_changes(before.reservations, (id, was, new_reservation) => {
      if was is not none { return true }
      new_reservation is some(reservation)
        and reservation.stamp.by == caller
        and takes_ref(before, after, caller, reservation.terms.ref, :reservation(id))
    })
    and after.reservations.all_changes(before.reservations, (id, _, new_reservation) => {
      reservation = new_reservation else return true
      cancellation = reservation.cancellation else return true
      cancellation.stamp.by == caller
        and takes_ref(before, after, caller, cancellation.ref, :cancellation(id))
    })
}

fn takes_ref(before: State, after: State, caller: Str, ref: Str, record: RecordId) -> Bool {
  not before.refs.has((caller, ref)) and after.refs.get((caller, ref)) == some(record)
}

// R3 to R6. A new survey is its bank's next, and has its effect. Nothing else moves a bank's
// `status` or `passed`, from which Bank's own claims fix `released`, `available` and `frozen`.
fn banks_follow_surveys(before: State, after: State) -> Bool {
  after.surveys.all_changes(before.surveys, ((bank_id, id), _, new_survey) => {
    survey = new_survey else return true
    was = before.banks.get(bank_id) else return false
    bank = after.banks.get(bank_id) else return false
    id == before.surveys.count_under(bank_id) + 1 and has_effect(survey, was, bank)
  })
    and after.banks.all_changes(before.banks, (id, old_bank, new_bank) => {
      bank = new_bank else return true
      was = old_bank else return bank.status == :active and bank.passed == 0
      after.surveys.count_under(id) > before.surveys.count_under(id)
        or (bank.status == was.status and bank.passed == was.passed)
    })
}

// This doesn't call `bank.survey`, or a mistake there would change the rule along with the code.
fn has_effect(survey: Survey, was: Bank, bank: Bank) -> Bool {
  match survey.terms.finding {
    :pass(milestone) => was.status == :active
      and bank.status == :active
      and milestone == was.passed + 1
      and bank.passed == milestone
      and survey.units == bank.released - was.released
    :failure =>
      bank.status == :frozen and bank.passed == was.passed and survey.units == was.available
    :clear => was.status == :frozen
      and bank.status == :active
      and bank.passed == was.passed
      and survey.units == was.frozen
  }
}

// P10. A new amendment is a regulator's, and becomes its permit's latest. Nothing else moves that,
// and each takes a new ref, so a write that's sent again can't bring back an older list.
fn sellers_follow_amendments(before: State, after: State, caller: Str) -> Bool {
  after.amendments.all_changes(before.amendments, ((permit_id, id), _, new_amendment) => {
    amendment = new_amendment else return true
    is_regulator(caller)
      and id == before.amendments.count_under(permit_id) + 1
      and after.permits.get(permit_id) is some(permit)
      and permit.latest_amendment == amendment
  })
    and after.permits.all_changes(before.permits, (id, old_permit, new_permit) => {
      permit = new_permit else return true
      was = old_permit else return permit.latest_amendment is none
      permit.latest_amendment == was.latest_amendment
        or after.amendments.count_under(id) > before.amendments.count_under(id)
    })
}

// A survey's id is left to `banks_follow_surveys`, and an amendment's to the rule above.
fn ids_have_no_gaps(before: State, after: State) -> Bool {
  after.banks.all_changes(before.banks, (id, was, _) => {
    was is not none or before.banks.size() < id <= after.banks.size()
  })
    and after.permits.all_changes(before.permits, (id, was, _) => {
      was is not none or before.permits.size() < id <= after.permits.size()
    })
    and after.sales.all_changes(before.sales, (id, was, _) => {
      was is not none or before.sales.size() < id <= after.sales.size()
    })
    and after.reservations.all_changes(before.reservations, (id, was, _) => {
      was is not none or before.reservations.size() < id <= after.reservations.size()
    })
}
