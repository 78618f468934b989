// The changes that commands make to the records, each with its refusals, and the lookups they need.
part of state

// ## Customers

pub fn State.customer(self, name: Name) -> Customer {
  @customers.get(name) else fail Refusal.unknown_customer
}

// Fails if the allowance has no room for another copy.
fn Customer.check_allowance(self) {
  if @usage.total() >= @allowance { fail Refusal.allowance_full }
}

// What's left of a customer's allowance for new permissions. Their disputed cuts may need more than
// all of it, since a cut can be disputed after its copy was given out again.
pub fn State.available(self, name: Name, customer: Customer) -> Int {
  claim if @are_customers_valid() and @customers.row(name) == customer {
    result == max(customer.allowance - @counted(name) - @disputed(name), 0)
  }

  proof counted_is_not_negative(self, name)
  max(customer.allowance - customer.usage.total() - @count_disputes(name), 0)
}

fn State.count_disputes(self, name: Name) -> Int {
  claim result == min(@disputed(name), 1 << 50)

  @permissions.count_by(it => it.disputed_by_customer, name)
}

// Adds the customer if they're new.
pub fn State.set_allowance(edit self, name: Name, allowance: Allowance) {
  usage = @customers.get(name)?.usage else Usage {}
  if allowance < usage.total() { fail Refusal.below_usage }
  @customers.put(name, Customer { allowance, usage })
}

// ## Keys

pub fn State.registration(self, key: Name) -> Registration {
  @registrations.get(key) else fail Refusal.unknown_key
}

// Counts every customer's permissions for this key, without visiting them.
pub fn State.key_usage(self, key: Name) -> Usage {
  // The store stops counting at 2^50, which is far above any limit.
  claim result.finished == min(rows_in(@permissions, key, :finished).size(), 1 << 50)
  claim result.unresolved == min(rows_in(@permissions, key, :unresolved).size(), 1 << 50)
  claim result.unused == min(rows_in(@permissions, key, :unused).size(), 1 << 50)

  Usage {
    finished: @permissions.count_by(it => it.finished_by_key, key),
    unresolved: @permissions.count_by(it => it.unresolved_by_key, key),
    unused: @permissions.count_by(it => it.unused_by_key, key),
  }
}

// What's left of a key's limit for new permissions, after every customer's disputed cuts of it.
pub fn State.available_for_key(self, key: Name, limit: Limit) -> Int {
  claim result == max(limit - @counted_for_key(key) - @disputed_for_key(key), 0)

  max(limit - @key_usage(key).total() - @count_disputes_for_key(key), 0)
}

fn State.count_disputes_for_key(self, key: Name) -> Int {
  claim result == min(@disputed_for_key(key), 1 << 50)

  @permissions.count_by(it => it.disputed_by_key, key)
}

// A repeat changes nothing, and so keeps the first one's name and time.
pub fn State.register(edit self, key: Name, owner: Name, limit: Limit, stamp: Stamp) {
  if not @customers.has(owner) { fail Refusal.unknown_customer }
  @check_owner(key, owner)
  if limit < @key_usage(key).total() { fail Refusal.below_usage }
  if @registrations.get(key)?.limit == limit { return }
  @registrations.put(key, Registration { owner, limit, registered: stamp })
}

pub fn State.unregister(edit self, key: Name) {
  if not @registrations.has(key) { fail Refusal.unknown_key }
  @registrations.remove(key)
}

// Fails if the key is registered to anyone but this customer.
fn State.check_owner(self, key: Name, customer: Name) {
  if @registrations.get(key) is some(registration) and registration.owner != customer {
    fail Refusal.other_customer
  }
}

// Fails if the key is registered, and has no room for another copy.
fn State.check_limit(self, key: Name) {
  if @registrations.get(key) is some(registration)
      and @key_usage(key).total() >= registration.limit {
    fail Refusal.key_full
  }
}

// Fails as `check_limit` does, or else if the key's disputed cuts would need all that's left. This
// doesn't call `check_limit` or `available_for_key`, since a second count slows every REQUEST.
fn State.check_limit_with_disputes(self, key: Name) {
  limit = @registrations.get(key)?.limit else return
  counted = @key_usage(key).total()
  if counted >= limit { fail Refusal.key_full }
  if counted + @count_disputes_for_key(key) >= limit { fail Refusal.disputed }
}

fn State.owns_a_key(self, customer: Name) -> Bool {
  claim result == any key: Name { @registrations.row(key)?.owner == customer }

  @registrations.count_by(it => it.owner, customer) > 0
}

// ## Permissions

pub fn State.permission(self, id: PermissionId) -> Permission {
  @permissions.get(id) else fail Refusal.unknown_permission
}

// `id` has to be new.
pub fn State.issue(edit self, id: PermissionId, name: Name, key: Name, stamp: Stamp) {
  claim figures_differ_only_at(old @permissions, @permissions, id)

  var customer = @customer(name)
  @check_owner(key, name)
  if not @registrations.has(key) and @owns_a_key(name) { fail Refusal.unknown_key }
  customer.check_allowance()
  @check_limit_with_disputes(key)
  if @available(name, customer) == 0 { fail Refusal.disputed }

  customer.usage.unused += 1
  @customers.put(name, customer)
  @permissions.insert(id, Permission(name, key, stamp))
  proof figures_follow(old @permissions, @permissions, id)
}

// Moves a permission to one of its customer's registered keys, which needs room for it if it
// counts. Naming the key that it already has changes nothing.
pub fn State.correct(edit self, id: PermissionId, key: Name, stamp: Stamp, sessions: Sessions) {
  claim figures_differ_only_at(old @permissions, @permissions, id)

  var permission = @permission(id)
  if permission.key == key { return }
  if @registration(key).owner != permission.customer { fail Refusal.other_customer }
  permission.correct(key, stamp, sessions)
  if permission.stage is not :canceled(_) | :destroyed(_, _) { @check_limit(key) }
  @permissions.put(id, permission)
  proof figures_follow(old @permissions, @permissions, id)
}

// ## A permission's steps

// Copies of a permission and its customer, whose usage leaves it out until it has taken its step.
type Draft { permission: Permission, customer: Customer }

fn State.begin_step(self, id: PermissionId) -> Draft {
  permission = @permission(id)
  var customer = @customers.get(permission.customer) else panic("customers are never removed")
  customer.usage.adjust(permission.stage, -1)
  Draft { permission, customer }
}

fn State.finish_step(edit self, id: PermissionId, take draft: Draft) {
  claim figures_differ_only_at(old @permissions, @permissions, id)

  draft.customer.usage.adjust(draft.permission.stage, 1)
  @customers.put(draft.permission.customer, draft.customer)
  @permissions.put(id, draft.permission)
  proof figures_follow(old @permissions, @permissions, id)
}

pub fn State.cancel(edit self, id: PermissionId, stamp: Stamp) {
  var draft = @begin_step(id)
  draft.permission.cancel(stamp)
  @finish_step(id, draft)
}

// A cut needs a key that's nobody else's, and that doesn't stand in for a registered one.
pub fn State.start(edit self, id: PermissionId, stamp: Stamp, session: SessionId) {
  var draft = @begin_step(id)
  draft.permission.start(stamp, session)

  key = draft.permission.key
  requested = draft.permission.requested_key()
  @check_owner(key, draft.permission.customer)
  if requested != key and @registrations.has(requested) { fail Refusal.corrected }
  @finish_step(id, draft)
}

pub fn State.confirm(edit self, id: PermissionId, stamp: Stamp) {
  var draft = @begin_step(id)
  draft.permission.confirm(stamp)
  @finish_step(id, draft)
}

// A destroyed cut will count again, so it needs a copy left of the allowance and of its key.
pub fn State.confirm_as_locksmith(edit self, id: PermissionId, stamp: Stamp, sessions: Sessions) {
  var draft = @begin_step(id)
  if draft.permission.stage is :destroyed(_, _) {
    draft.customer.check_allowance()
    @check_limit(draft.permission.key)
  }

  draft.permission.confirm_as_locksmith(stamp, sessions)
  @finish_step(id, draft)
}

pub fn State.abort(edit self, id: PermissionId, station: Name) {
  var draft = @begin_step(id)
  draft.permission.abort(station)
  @finish_step(id, draft)
}

pub fn State.destroy(edit self, id: PermissionId, stamp: Stamp, sessions: Sessions) {
  var draft = @begin_step(id)
  draft.permission.destroy(stamp, sessions)
  @finish_step(id, draft)
}

pub fn State.dismiss(edit self, id: PermissionId, stamp: Stamp) {
  var draft = @begin_step(id)
  draft.permission.dismiss(stamp)
  @finish_step(id, draft)
}
