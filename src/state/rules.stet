// The rules that every change to the records has to follow. They check the code in changes.stet, so
// they work out for themselves what has happened.
part of state

pub State is saved_state.Stored {
  // This runs after every change, and nothing is saved if a rule is broken. Each `proved require`
  // also has to be proved of every change that the program can make.
  fn rules(before: State, after: State, edit tx: saved_state.Tx) {
    moves_forward = after.permissions.all_changes(
      before.permissions,
      (_, earlier, later) => is_step_forward(earlier, later),
    )
    kept_moving_forward = tx.keeps_rule("a permission only moves forward", moves_forward)
    proved require kept_moving_forward

    all_fit = after.customers.all_changes(
      before.customers,
      (_, _, later) => later is some(customer) and customer.usage.total() <= customer.allowance,
    )
    tx.guard_rule("nobody is over their allowance", all_fit)

    usage_adds_up = after.permissions.totals_match(
      before.permissions,
      key: permission => permission.customer,
      amount: copies_counted,
      totals: after.customers,
      totals_before: before.customers,
      total: customer => customer.usage.total(),
    )
    kept_usage = tx.keeps_rule("a customer's usage matches their permissions", usage_adds_up)
    proved require kept_usage

    limits_fit = after.registrations.all_changes(
      before.registrations,
      (key, _, _) => after.is_within_limit(key),
    )
    copies_fit = after.permissions.all_changes(
      before.permissions,
      (_, earlier, later) => after.respects_limit(earlier, later),
    )
    keys_fit = limits_fit and copies_fit
    tx.guard_rule("no key is over its limit", keys_fit)

    only_for_owners = after.permissions.all_changes(
      before.permissions,
      (_, earlier, later) => after.respects_owner(earlier, later),
    )
    kept_for_owners = tx.keeps_rule("a registered key is only cut for its owner", only_for_owners)
    proved require kept_for_owners

    names_match = after.permissions.all_changes(
      before.permissions,
      (_, earlier, later) => after.respects_request(earlier, later),
    )
    kept_names = tx.keeps_rule("a registered key is only cut under its own name", names_match)
    proved require kept_names

    if not tx.skips_proof {
      proved require if before.are_customers_valid() { after.are_customers_valid() }
      proved require if before.are_keys_valid() { after.are_keys_valid() }
      proved require if before.is_valid() { all_fit }
      proved require if before.is_valid() { keys_fit }
    }
  }
}

// A permission begins unused, is never removed, and keeps its customer, its steps and the name
// that its station asked for.
fn is_step_forward(earlier: Permission?, later: Permission?) -> Bool {
  to = later else return earlier is none
  from = earlier else return to == Permission(to.customer, to.key, to.issued)
  to.customer == from.customer
    and keeps_key(from, to)
    and to.issued == from.issued
    and (from.stage.start() is none or to.stage.start() == from.stage.start())
    and (to.stage == from.stage or can_follow(from.stage, to.stage))
    and keeps_destruction(from, to)
    and keeps_dispute(from, to)
}

table can_follow(from: Stage, to: Stage) -> Bool {
  :unused                       | :canceled(_) or :started(_, _)      => true
  :started(_, _)                | :aborted(_)                         => true
  :started(_, _) or :aborted(_) | :finished(_, _) or :destroyed(_, _) => true
  :destroyed(_, _)              | :finished(_, _)                     => true
  _                             | _                                   => false
}

// A key changes only by a correction, which takes no step and keeps the name that was asked for.
fn keeps_key(from: Permission, to: Permission) -> Bool {
  if to.key == from.key { return to.correction == from.correction }
  to.correction?.requested_key == from.requested_key()
    and to.stage == from.stage
    and to.dispute == from.dispute
    and to.dismissal == from.dismissal
}

// A destruction that's overruled stays in the record, and none is made up.
fn keeps_destruction(from: Permission, to: Permission) -> Bool {
  if from.stage is :destroyed(_, destruction) and to.stage is :finished(_, _) {
    to.overruled_destruction == destruction
  } else {
    to.overruled_destruction == from.overruled_destruction
  }
}

// A destroyed cut may be disputed once, and that dispute may then be dismissed once.
fn keeps_dispute(from: Permission, to: Permission) -> Bool {
  stays_destroyed = from.stage is :destroyed(_, _) and to.stage == from.stage
  may_dispute = stays_destroyed and from.dispute is none
  may_dismiss = stays_destroyed and from.is_disputed()
  (to.dispute == from.dispute or may_dispute) and (to.dismissal == from.dismissal or may_dismiss)
}

fn State.is_within_limit(self, key: Name) -> Bool {
  registration = @registrations.get(key) else return true
  @key_usage(key).total() <= registration.limit
}

// A permission only begins to count against a key that has room for it. Other steps can't raise the
// key's total, so they're spared the count.
fn State.respects_limit(self, earlier: Permission?, later: Permission?) -> Bool {
  to = later else return true
  counted_already = earlier is some(from) and from.key == to.key and copies_counted(from) > 0
  counted_already or @is_within_limit(to.key)
}

// A permission for a registered key is issued or started only for that key's owner.
fn State.respects_owner(self, earlier: Permission?, later: Permission?) -> Bool {
  to = later else return true
  if earlier is not none and not is_start(earlier, to) { return true }
  registration = @registrations.get(to.key) else return true
  registration.owner == to.customer
}

// A station cuts the key that it asked for. If that's registered, it's the key that the cut begins
// to count against.
fn State.respects_request(self, earlier: Permission?, later: Permission?) -> Bool {
  to = later else return true
  cuts_registered_key = is_start(earlier, to) and @registrations.has(to.requested_key())
  not cuts_registered_key or to.key == to.requested_key()
}

fn is_start(earlier: Permission?, to: Permission) -> Bool {
  earlier is some(from) and from.stage is :unused and to.stage.start() is not none
}

fn copies_counted(permission: Permission) -> Int {
  if permission.stage is :canceled(_) | :destroyed(_, _) { 0 } else { 1 }
}
