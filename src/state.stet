// The stored records: their tables, indexes and lookups.
part state/facts, state/open_reservations, state/rules

import server/saved_state { Tx }
import server/store
import ./bank { Bank, Survey }
import ./callers { is_regulator }
import ./permit { Amendment, Permit }
import ./refusal { Refusal }
import ./reservation { Reservation }
import ./sale { Sale }
import ./values { Id, Party }

pub type RecordId =
  | bank(Int)
  | survey(bank: Int, id: Int)
  | permit(Int)
  | sale(Int)
  | reservation(Int)
  | cancellation(Int)  // of the reservation with this id
  | amendment(permit: Int, id: Int)

// Ids count from 1 and nothing is deleted, so a table's next id is one more than its size.
pub type State {
  pub banks: store.Table<Int, Bank, store.InMemory, BankIndexes> = store.Table(),
  pub surveys: store.Table<(Int, Int), Survey> = store.Table(),  // by bank and id
  pub permits: store.Table<Int, Permit, store.InMemory, PermitIndexes> = store.Table(),
  pub amendments: store.Table<(Int, Int), Amendment> = store.Table(),  // by permit and id
  pub sales: store.Table<Int, Sale, store.InMemory, SaleIndexes> = store.Table(),
  pub reservations: store.Table<Int, Reservation, store.InMemory, ReservationIndexes> =
    store.Table(),
  pub refs: store.Table<(Text, Text), RecordId> = store.Table(),  // by caller and ref
}

pub State is store.Tables

// `party` finds the records that someone who isn't a regulator may see. `maker` counts
// records toward a caller's limit.
pub data BankIndexes { maker: store.Index<Text> }
pub data PermitIndexes { maker: store.Index<Text>, party: store.Index<Text> }
pub data SaleIndexes { maker: store.Index<Text>, party: store.Index<Text> }

pub data ReservationIndexes {
  maker: store.Index<Text>,
  party: store.Index<Text>,
  open: store.Index<(Int, Text)>,  // just the open ones, by `permit_and_maker`
}

BankIndexes is store.Indexes<Int, Bank> {
  fn add_keys(edit self, _id: Int, bank: Bank) { @maker.add(bank.stamp.by) }
}

pub PermitIndexes is store.Indexes<Int, Permit> {
  fn add_keys(edit self, _id: Int, permit: Permit) {
    claim every name: Text {
      @party.has(name)
        == ((old @party).has(name)
          or name == permit.terms.holder
          or any seller in permit.sellers() { seller == name })
    }

    claim every name: Text {
      @maker.has(name) == ((old @maker).has(name) or name == permit.stamp.by)
    }

    @maker.add(permit.stamp.by)
    @party.add(permit.terms.holder)
    for done, seller in permit.sellers() {
      invariant every name: Text {
        @party.has(name)
          == ((old @party).has(name)
            or name == permit.terms.holder
            or any i in 0..done { permit.sellers()[i] == name })
      }

      @party.add(seller)
    }
  }
}

pub SaleIndexes is store.Indexes<Int, Sale> {
  fn add_keys(edit self, _id: Int, sale: Sale) {
    @maker.add(sale.stamp.by)
    @party.add(sale.stamp.by)
    @party.add(sale.holder)
  }
}

pub ReservationIndexes is store.Indexes<Int, Reservation> {
  fn add_keys(edit self, _id: Int, reservation: Reservation) {
    @maker.add(reservation.stamp.by)
    @party.add(reservation.stamp.by)
    @party.add(reservation.holder)
    if reservation.status() == :open { @open.add(permit_and_maker(reservation)) }
  }
}

fn permit_and_maker(reservation: Reservation) -> (Int, Text) {
  (Int(reservation.terms.permit), reservation.stamp.by)
}

pub const database = saved_state.Database<State>.new()

pub fn State.bank(self, id: Int) -> Bank { @banks.get(id) else fail Refusal.not_found }

pub fn State.survey(self, bank_id: Int, id: Int) -> Survey {
  @surveys.get((bank_id, id)) else fail Refusal.not_found
}

pub fn State.permit(self, id: Int) -> Permit { @permits.get(id) else fail Refusal.not_found }

pub fn State.amendment(self, permit_id: Int, id: Int) -> Amendment {
  @amendments.get((permit_id, id)) else fail Refusal.not_found
}

pub fn State.sale(self, id: Int) -> Sale { @sales.get(id) else fail Refusal.not_found }

pub fn State.reservation(self, id: Int) -> Reservation {
  @reservations.get(id) else fail Refusal.not_found
}

// What counts toward a caller's limits. The store counts no higher than 1 << 50.
pub fn State.banks_made_by(self, name: Str) -> Int {
  claim result == min(@banks.contents().filter((_, bank) => bank.stamp.by == name).size(), 1 << 50)

  @banks.count_by(it => it.maker, name)
}

pub fn State.permits_made_by(self, name: Str) -> Int {
  claim result
    == min(@permits.contents().filter((_, permit) => permit.stamp.by == name).size(), 1 << 50)

  @permits.count_by(it => it.maker, name)
}

pub fn State.sales_made_by(self, name: Str) -> Int {
  claim result == min(@sales.contents().filter((_, sale) => sale.stamp.by == name).size(), 1 << 50)

  @sales.count_by(it => it.maker, name)
}

pub fn State.reservations_made_by(self, name: Str) -> Int {
  claim result
    == min(@reservations.contents().filter((_, made) => made.stamp.by == name).size(), 1 << 50)

  @reservations.count_by(it => it.maker, name)
}
