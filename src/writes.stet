// The writes. Each makes its checks in the order of SPEC.md's table of failures, and runs inside
// one change to the store, so requests act as if they were made one at a time.
import ./bank { Bank, BankTerms }
import ./callers { Callers, is_regulator }
import ./refusal { Refusal }
import ./state { RecordId, State }
import ./values { Stamp }

// The record that a write made, or that the write it repeats had made.
pub data Written { record: RecordId, is_repeat: Bool }

pub fn add_bank(edit state: State, stamp: Stamp, terms: BankTerms, known: Callers) -> Written {
  if not is_regulator(stamp.by) { fail Refusal.forbidden }
  if state.refs.get((stamp.by, terms.ref)) is some(earlier) {
    return repeat_of(earlier, is_same: earlier is :bank(id) and state.bank(id).terms == terms)
  }

  if not known.is_party(terms.sponsor) { fail Refusal.unknown_party }

  id = state.banks.size() + 1
  state.banks.insert(id, Bank(terms, stamp))
  use_ref(edit state, stamp.by, terms.ref, :bank(id))
}

// R10: a ref that's been used answers only for the same write again.
fn repeat_of(earlier: RecordId, is_same: Bool) -> Written {
  if not is_same { fail Refusal.ref_conflict }
  Written { record: earlier, is_repeat: true }
}

fn use_ref(edit state: State, by: Str, ref: Str, record: RecordId) -> Written {
  state.refs.insert((by, ref), record)
  Written { record, is_repeat: false }
}
