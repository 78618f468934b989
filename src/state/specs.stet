// What the claims say of the records, counted row by row. None of this runs. Keep it apart from the
// code that it checks, or one slip would change both.
part of state

// ## What counts

// A customer's finished keys, unresolved cuts and unused permissions, counted one by one.
pub spec fn State.counted(self, name: Name) -> Int {
  @permissions.sum(permission => if permission.customer == name {
    copies_counted(permission)
  } else {
    0
  })
}

spec fn State.finished_keys(self, name: Name) -> Int {
  @permissions.sum(it => if it.customer == name and it.stage is :finished(_, _) { 1 } else { 0 })
}

spec fn State.unused_permissions(self, name: Name) -> Int {
  @permissions.sum(it => if it.customer == name and it.stage is :unused { 1 } else { 0 })
}

// The three figures in a key's usage.
spec type Figure = finished | unresolved | unused

spec fn counts_toward(permission: Permission?, key: Name, figure: Figure) -> Bool {
  permission is some(it) and it.key == key and match figure {
    :finished => it.stage is :finished(_, _)
    :unresolved => it.stage is :started(_, _) | :aborted(_)
    :unused => it.stage is :unused
  }
}

// The permissions in one of a key's figures, whichever customer they're for.
spec fn rows_in(
  permissions: Permissions,
  key: Name,
  figure: Figure,
) -> SpecMap<PermissionId, Permission> {
  permissions.contents().filter((_, permission) => counts_toward(permission, key, figure))
}

pub spec fn State.counted_for_key(self, key: Name) -> Int {
  rows_in(@permissions, key, :finished).size()
    + rows_in(@permissions, key, :unresolved).size()
    + rows_in(@permissions, key, :unused).size()
}

// Whether a station has confirmed this destroyed cut, and no locksmith has answered that. Every
// claim on disputes uses this, and so checks the code's own `Permission.is_disputed`.
pub spec fn has_open_dispute(permission: Permission?) -> Bool {
  permission is some(it)
    and it.stage is :destroyed(_, _)
    and it.dispute is not none
    and it.dismissal is none
}

pub spec fn State.disputed(self, name: Name) -> Int {
  @permissions.contents().filter((_, it) => it.customer == name and has_open_dispute(it)).size()
}

pub spec fn State.disputed_for_key(self, key: Name) -> Int {
  @permissions.contents().filter((_, it) => it.key == key and has_open_dispute(it)).size()
}

// ## Valid records

pub spec fn State.is_valid(self) -> Bool { @are_customers_valid() and @are_keys_valid() }

// No registered key is over its limit.
pub spec fn State.are_keys_valid(self) -> Bool {
  every key: Name {
    if @registrations.row(key) is some(registration) { @counted_for_key(key) <= registration.limit }
  }
}

// Nobody is over their allowance, and each figure in the saved usage is right. The unresolved cuts
// are what's left of the total.
pub spec fn State.are_customers_valid(self) -> Bool {
  every name: Name {
    match @customers.row(name) {
      some(customer) => @counted(name) <= customer.allowance
        and @counted(name)
          == customer.usage.finished + customer.usage.unresolved + customer.usage.unused
        and @finished_keys(name) == customer.usage.finished
        and @unused_permissions(name) == customer.usage.unused
      none => @counted(name) == 0 and @finished_keys(name) == 0 and @unused_permissions(name) == 0
    }
  }
}

pub proof fn new_state_is_valid() { claim State {}.is_valid() }

// ## Steps for the prover

proof fn counted_is_not_negative(state: State, name: Name) { claim state.counted(name) >= 0 }

// One of a key's figures, leaving out this permission.
spec fn figure_without(
  permissions: Permissions,
  id: PermissionId,
  key: Name,
  figure: Figure,
) -> Int {
  rows_in(permissions, key, figure).size() - Int(counts_toward(permissions.row(id), key, figure))
}

// Whether every key's figures have moved by just what happened to this permission.
spec fn figures_differ_only_at(was: Permissions, now: Permissions, id: PermissionId) -> Bool {
  every key: Name, figure: Figure {
    figure_without(now, id, key, figure) == figure_without(was, id, key, figure)
  }
}

proof fn figures_follow(was: Permissions, now: Permissions, id: PermissionId) {
  require now.differs_only_at(was, id)
  claim figures_differ_only_at(was, now, id)

  prove every key: Name, figure: Figure {
    figure_without(now, id, key, figure) == figure_without(was, id, key, figure)
  } by {
    prove rows_in(now, key, figure).without(id) == rows_in(was, key, figure).without(id)
    prove rows_in(now, key, figure).without(id).size()
      == rows_in(was, key, figure).without(id).size()
  }
}
