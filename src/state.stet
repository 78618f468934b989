// The saved records, and the rules that every change to them has to follow.
import server/saved_state
import server/store
import ./names { Name }
import ./permissions { Permission, PermissionId, Stamp }
import ./refusal { Refusal }

pub type Allowance = Int where 0 <= it <= 1_000_000_000

pub data Customer { allowance: Allowance }

pub data PermissionIndexes {
  // These find a customer's permissions of one kind. Copies are counted from them, so there's no
  // separate counter to keep in step.
  unused: store.Index<Name>,
  unresolved: store.Index<Name>,
  finished: store.Index<Name>,

  customer: store.Index<Name>,           // all of a customer's permissions
  to_review: store.Index<PermissionId>,  // every customer's unresolved cuts
}

pub PermissionIndexes is store.Indexes<PermissionId, Permission> {
  fn add_keys(edit self, id: PermissionId, permission: Permission) {
    @customer.add(permission.customer)
    match permission.stage {
      :unused => @unused.add(permission.customer)
      :started(_, _) | :aborted(_) => {
        @unresolved.add(permission.customer)
        @to_review.add(id)
      }
      :finished(_, _) => @finished.add(permission.customer)
      :canceled(_) | :destroyed(_, _) => {}
    }
  }
}

pub type Permissions = store.Table<PermissionId, Permission, store.InMemory, PermissionIndexes>

pub type State {
  pub readonly customers: store.Table<Name, Customer> = store.Table(),
  pub readonly permissions: Permissions = store.Table(),
}

pub State is store.Tables

pub fn State.new() -> State { State {} }

pub const database = saved_state.Database<State>.new()

pub State is saved_state.Stored {
  fn rules(_before: State, _after: State, edit _tx: saved_state.Tx) {}
}

// ## Customers

pub fn State.allowance(self, customer: Name) -> Allowance {
  @customers.get(customer)?.allowance else fail Refusal.unknown_customer
}

// What counts against a customer's allowance.
pub data Usage { finished: Int, unresolved: Int, unused: Int }

pub fn Usage.total(self) -> Int { @finished + @unresolved + @unused }

pub fn State.usage(self, customer: Name) -> Usage {
  Usage {
    finished: @permissions.count_by(it => it.finished, customer),
    unresolved: @permissions.count_by(it => it.unresolved, customer),
    unused: @permissions.count_by(it => it.unused, customer),
  }
}

// Adds the customer if they're new.
pub fn State.set_allowance(edit self, customer: Name, allowance: Allowance) {
  if allowance < @usage(customer).total() { fail Refusal.below_usage }
  @customers.put(customer, Customer { allowance })
}

// ## Permissions

pub fn State.permission(self, id: PermissionId) -> Permission {
  @permissions.get(id) else fail Refusal.unknown_permission
}

// `id` has to be new.
pub fn State.issue(edit self, id: PermissionId, customer: Name, key: Name, stamp: Stamp) {
  if @usage(customer).total() >= @allowance(customer) { fail Refusal.allowance_full }
  @permissions.insert(id, Permission(customer, key, stamp))
}

pub fn State.advance(edit self, id: PermissionId, step: fn(edit Permission) fails Refusal) {
  var permission = @permission(id)
  step(edit permission)
  @permissions.put(id, permission)
}
