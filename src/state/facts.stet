// What's true of all the stored data, where a rule is about one change. A new registry starts out
// with each fact, and `State.rules` proves that no change loses one. Nothing checks them as the
// server runs.
part of state

// Each is kept whether or not the others hold, and a proof assumes just those that it needs.
pub type Fact =
  | sound_refs
  | exact_reserves
  | tradable_reservations
  | not_stranded(reservation: Int)  // One for each id, since older data may lack it for some.

pub spec fn State.holds(self, fact: Fact) -> Bool {
  match fact {
    :sound_refs => @has_sound_refs()
    :exact_reserves => @has_exact_reserves()
    :tradable_reservations => @has_tradable_reservations()
    :not_stranded(id) => not @is_stranded(id)
  }
}

pub proof fn new_state_holds(fact: Fact) { claim State {}.holds(fact) }

// Data from before there were reservations starts out with every fact that's about them.
pub proof fn old_data_holds(state: State, fact: Fact) {
  require fact != :sound_refs
  require state.reservations.size() == 0
  require every id: Int {
    (state.banks.row(id)?.reserved else 0) == 0 and (state.permits.row(id)?.reserved else 0) == 0
  }

  claim state.holds(fact)
}

// A caller's ref names a record that they made with it, so a repeat can't show them another's.
pub spec fn State.has_sound_refs(self) -> Bool {
  every key: (Text, Text) {
    if @refs.row(key) is some(record) { @was_made_with(record, key.0, key.1) }
  }
}

spec fn State.was_made_with(self, record: RecordId, by: Text, ref: Text) -> Bool {
  match record {
    :bank(id) => @banks.row(id) is some(bank) and bank.stamp.by == by and bank.terms.ref == ref
    :survey(bank_id, id) => @surveys.row((bank_id, id)) is some(survey)
      and survey.stamp.by == by
      and survey.terms.ref == ref
    :permit(id) =>
      @permits.row(id) is some(permit) and permit.stamp.by == by and permit.terms.ref == ref
    :sale(id) => @sales.row(id) is some(sale) and sale.stamp.by == by and sale.terms.ref == ref
    :reservation(id) =>
      @reservations.row(id) is some(made) and made.stamp.by == by and made.terms.ref == ref
    :cancellation(id) => @reservations.row(id) is some(reservation)
      and reservation.cancellation is some(made)
      and made.stamp.by == by
      and made.ref == ref
    :amendment(permit_id, id) => @amendments.row((permit_id, id)) is some(amendment)
      and amendment.stamp.by == by
      and amendment.terms.ref == ref
  }
}

// P8, of all the rows and not just of a change.
pub spec fn State.has_exact_reserves(self) -> Bool {
  every id: Int {
    (@banks.row(id)?.reserved else 0) == @sum_held_in_bank(id)
      and (@permits.row(id)?.reserved else 0) == @sum_held_for_permit(id)
  }
}

pub spec fn State.sum_held_in_bank(self, id: Int) -> Int {
  @reservations.sum(it => held_in_bank(it, id))
}

pub spec fn State.sum_held_for_permit(self, id: Int) -> Int {
  @reservations.sum(it => held_for_permit(it, id))
}

pub spec fn held_in_bank(reservation: Reservation, id: Int) -> Int {
  if reservation.terms.bank == id { reservation.held() } else { 0 }
}

pub spec fn held_for_permit(reservation: Reservation, id: Int) -> Int {
  if reservation.terms.permit == id { reservation.held() } else { 0 }
}

// Each reservation's maker is its bank's sponsor, and its permit is in that bank's watershed.
pub spec fn State.has_tradable_reservations(self) -> Bool {
  every id: Int {
    if @reservations.row(id) is some(reservation) {
      @banks.row(reservation.terms.bank) is some(bank)
        and @permits.row(reservation.terms.permit) is some(permit)
        and reservation.stamp.by == bank.terms.sponsor
        and reservation.holder == permit.terms.holder
        and permit.terms.watershed.starts_with(bank.terms.watershed)
    }
  }
}

// Whether a reservation is open though its maker isn't one of its permit's sellers, as an older
// build could leave it.
pub spec fn State.is_stranded(self, id: Int) -> Bool {
  @reservations.row(id) is some(reservation)
    and reservation.status() == :open
    and not (@permits.row(reservation.terms.permit) is some(permit)
      and any seller in permit.sellers() { seller == reservation.stamp.by })
}
