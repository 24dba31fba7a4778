// What's true of all the stored data.
part of state

// A caller's ref names a record that they made with it, so a repeat can't show them another's.
pub spec fn State.has_sound_refs(self) -> Bool {
  every key: (Text, Text) {
    if @refs.row(key) is some(record) { @was_made_with(record, key.0, key.1) }
  }
}

pub spec fn State.was_made_with(self, record: RecordId, by: Text, ref: Text) -> Bool {
  match record {
    :bank(id) => @banks.row(id) is some(bank) and bank.stamp.by == by and bank.terms.ref == ref
    :survey(bank_id, id) => @surveys.row((bank_id, id)) is some(survey)
      and survey.stamp.by == by
      and survey.terms.ref == ref
    :permit(id) =>
      @permits.row(id) is some(permit) and permit.stamp.by == by and permit.terms.ref == ref
    :sale(id) => @sales.row(id) is some(sale) and sale.stamp.by == by and sale.terms.ref == ref
    :reservation(id) =>
      @reservations.row(id) is some(made) and made.stamp.by == by and made.terms.ref == ref
    :cancellation(id) => @reservations.row(id) is some(reservation)
      and reservation.cancellation is some(made)
      and made.stamp.by == by
      and made.ref == ref
    :amendment(permit_id, id) => @amendments.row((permit_id, id)) is some(amendment)
      and amendment.stamp.by == by
      and amendment.terms.ref == ref
  }
}

pub proof fn new_state_has_sound_refs() { claim State {}.has_sound_refs() }

// P8, of all the rows and not just of a change.
pub spec fn State.has_exact_reserves(self) -> Bool {
  every id: Int {
    (@banks.row(id)?.reserved else 0) == @sum_held_in_bank(id)
      and (@permits.row(id)?.reserved else 0) == @sum_held_for_permit(id)
  }
}

pub spec fn State.sum_held_in_bank(self, id: Int) -> Int {
  @reservations.sum(it => held_in_bank(it, id))
}

pub spec fn State.sum_held_for_permit(self, id: Int) -> Int {
  @reservations.sum(it => held_for_permit(it, id))
}

pub spec fn held_in_bank(reservation: Reservation, id: Int) -> Int {
  if reservation.terms.bank == id { reservation.held() } else { 0 }
}

pub spec fn held_for_permit(reservation: Reservation, id: Int) -> Int {
  if reservation.terms.permit == id { reservation.held() } else { 0 }
}

// Each reservation's maker is its bank's sponsor, and its permit is in that bank's watershed.
pub spec fn State.has_tradable_reservations(self) -> Bool {
  every id: Int {
    if @reservations.row(id) is some(reservation) {
      @banks.row(reservation.terms.bank) is some(bank)
        and @permits.row(reservation.terms.permit) is some(permit)
        and reservation.stamp.by == bank.terms.sponsor
        and reservation.holder == permit.terms.holder
        and permit.terms.watershed.starts_with(bank.terms.watershed)
    }
  }
}

// Whether a reservation is open though its maker isn't one of its permit's sellers. No change
// strands one, but an older build's data may have some.
pub spec fn State.is_stranded(self, id: Int) -> Bool {
  @reservations.row(id) is some(reservation)
    and reservation.status() == :open
    and not (@permits.row(reservation.terms.permit) is some(permit)
      and any seller in permit.sellers() { seller == reservation.stamp.by })
}

pub proof fn new_state_has_sound_reserves() {
  claim State {}.has_exact_reserves() and State {}.has_tradable_reservations()
  claim every id: Int { not State {}.is_stranded(id) }
}

// So has data from before there were reservations.
pub proof fn old_data_has_sound_reserves(state: State) {
  require state.reservations.size() == 0
  require every id: Int {
    (state.banks.row(id)?.reserved else 0) == 0 and (state.permits.row(id)?.reserved else 0) == 0
  }

  claim state.has_exact_reserves() and state.has_tradable_reservations()
  claim every id: Int { not state.is_stranded(id) }
}
