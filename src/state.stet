// The saved records, and the rules that every change to them has to follow.
import server/saved_state
import server/store
import ./names { Name }

pub type Allowance = Int where 0 <= it <= 1_000_000_000

pub data Customer { allowance: Allowance }

pub type State { pub readonly customers: store.Table<Name, Customer> = store.Table() }

pub State is store.Tables

pub const database = saved_state.Database<State>.new()

pub State is saved_state.Stored {
  fn rules(_before: State, _after: State, edit _tx: saved_state.Tx) {}
}

// Adds the customer if they're new.
pub fn State.set_allowance(edit self, customer: Name, allowance: Allowance) {
  @customers.put(customer, Customer { allowance })
}
