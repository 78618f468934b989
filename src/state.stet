// The saved records: their tables and indexes. The parts in state/ have the changes that commands
// make to them, the store's rules that check each change, and the specs that claims are written in.
part state/changes, state/rules, state/specs

import server/saved_state
import server/store
import ./names { Name }
import ./permissions { Permission, PermissionId, Stage, Stamp }
import ./refusal { Refusal }
import ./sessions { SessionId, Sessions }

pub type Allowance = Int where 0 <= it <= 1_000_000_000
pub type Limit = Int where 0 <= it <= 1_000_000_000

// What counts against a customer's allowance, or against a key's limit.
pub data Usage { finished: Int = 0, unresolved: Int = 0, unused: Int = 0 }

pub fn Usage.total(self) -> Int { @finished + @unresolved + @unused }

// Adds `change` to the count that permissions at this stage belong to, if there is one.
fn Usage.adjust(edit self, stage: Stage, change: Int) {
  match stage {
    :unused => @unused += change
    :started(_, _) | :aborted(_) => @unresolved += change
    :finished(_, _) => @finished += change
    :canceled(_) | :destroyed(_, _) => {}
  }
}

pub data Customer { allowance: Allowance, usage: Usage }

// Whose a key is, and how many copies of it there may be.
pub data Registration { owner: Name, limit: Limit, registered: Stamp }

pub data RegistrationIndexes { owner: store.Index<Name> }

pub RegistrationIndexes is store.Indexes<Name, Registration> {
  fn add_keys(edit self, _key: Name, registration: Registration) { @owner.add(registration.owner) }
}

pub type Registrations = store.Table<Name, Registration, store.InMemory, RegistrationIndexes>

// The first three serve HISTORY, COPIES and REVIEW. The rest count each key's usage, and the
// disputed cuts. Those counts aren't saved, so they cover older records too.
pub data PermissionIndexes {
  customer: store.Index<Name>,
  key: store.Index<Name>,
  to_review: store.Index<PermissionId>,  // the unresolved cuts and the disputed ones
  finished_by_key: store.Index<Name>,
  unresolved_by_key: store.Index<Name>,
  unused_by_key: store.Index<Name>,
  disputed_by_key: store.Index<Name>,
  disputed_by_customer: store.Index<Name>,
}

pub PermissionIndexes is store.Indexes<PermissionId, Permission> {
  fn add_keys(edit self, id: PermissionId, permission: Permission) {
    @customer.add(permission.customer)
    @key.add(permission.key)
    if permission.stage is :started(_, _) | :aborted(_) or permission.is_disputed() {
      @to_review.add(id)
    }

    if permission.is_disputed() {
      @disputed_by_key.add(permission.key)
      @disputed_by_customer.add(permission.customer)
    }

    match permission.stage {
      :unused => @unused_by_key.add(permission.key)
      :started(_, _) | :aborted(_) => @unresolved_by_key.add(permission.key)
      :finished(_, _) => @finished_by_key.add(permission.key)
      :canceled(_) | :destroyed(_, _) => {}
    }
  }
}

pub type Permissions = store.Table<PermissionId, Permission, store.InMemory, PermissionIndexes>

pub type State {
  pub readonly customers: store.Table<Name, Customer> = store.Table(),
  pub readonly permissions: Permissions = store.Table(),
  pub readonly registrations: Registrations = store.Table(),
}

pub State is store.Tables

pub fn State.new() -> State { State {} }

pub const database = saved_state.Database<State>.new()
