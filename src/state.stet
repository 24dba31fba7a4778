// The stored records, and the rules that every change to them has to follow.
import server/saved_state { Tx }
import server/store
import ./bank { Bank, Survey }
import ./permit { Permit }
import ./refusal { Refusal }
import ./sale { Sale }

pub type RecordId = bank(Int) | survey(bank: Int, id: Int) | permit(Int) | sale(Int)

// Ids count from 1 and nothing is deleted, so a table's next id is one more than its size.
pub type State {
  pub banks: store.Table<Int, Bank, store.InMemory, BankIndexes> = store.Table(),
  pub surveys: store.Table<(Int, Int), Survey> = store.Table(),  // by bank and id
  pub permits: store.Table<Int, Permit, store.InMemory, PermitIndexes> = store.Table(),
  pub sales: store.Table<Int, Sale, store.InMemory, SaleIndexes> = store.Table(),
  pub refs: store.Table<(Text, Text), RecordId> = store.Table(),  // by caller and ref
}

pub State is store.Tables

// `party` finds the records that someone who isn't a regulator may see. `maker` counts
// records toward a caller's limit.
pub data BankIndexes { maker: store.Index<Text> }
pub data PermitIndexes { maker: store.Index<Text>, party: store.Index<Text> }
pub data SaleIndexes { maker: store.Index<Text>, party: store.Index<Text> }

BankIndexes is store.Indexes<Int, Bank> {
  fn add_keys(edit self, _id: Int, bank: Bank) { @maker.add(bank.stamp.by) }
}

PermitIndexes is store.Indexes<Int, Permit> {
  fn add_keys(edit self, _id: Int, permit: Permit) {
    @maker.add(permit.stamp.by)
    @party.add(permit.terms.holder)
    for seller in permit.terms.sellers { @party.add(seller) }
  }
}

SaleIndexes is store.Indexes<Int, Sale> {
  fn add_keys(edit self, _id: Int, sale: Sale) {
    @maker.add(sale.stamp.by)
    @party.add(sale.stamp.by)
    @party.add(sale.holder)
  }
}

pub const database = saved_state.Database<State>.new()

pub fn State.bank(self, id: Int) -> Bank { @banks.get(id) else fail Refusal.not_found }

pub fn State.survey(self, bank_id: Int, id: Int) -> Survey {
  @surveys.get((bank_id, id)) else fail Refusal.not_found
}

pub fn State.permit(self, id: Int) -> Permit { @permits.get(id) else fail Refusal.not_found }
pub fn State.sale(self, id: Int) -> Sale { @sales.get(id) else fail Refusal.not_found }

pub State is saved_state.Stored {
  fn rules(_before: State, _after: State, edit _tx: Tx) {}
}
