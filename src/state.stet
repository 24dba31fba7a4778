// The stored records, and the rules that every change to them has to follow.
import server/saved_state { Tx }
import server/store
import ./bank { Bank }

pub type State { pub banks: store.Table<Int, Bank> = store.Table() }

pub State is store.Tables

pub const database = saved_state.Database<State>.new()

pub State is saved_state.Stored {
  fn rules(_before: State, _after: State, edit _tx: Tx) {}
}
