// The saved records, and the rules that every change to them has to follow.
import server/saved_state
import server/store
import ./names { Name }
import ./permissions { Permission, PermissionId, Stage, Stamp }
import ./refusal { Refusal }
import ./sessions { Sessions }

pub type Allowance = Int where 0 <= it <= 1_000_000_000
pub type Limit = Int where 0 <= it <= 1_000_000_000

// What counts against a customer's allowance, or against a key's limit.
pub data Usage { finished: Int = 0, unresolved: Int = 0, unused: Int = 0 }

pub fn Usage.total(self) -> Int { @finished + @unresolved + @unused }

// Adds `change` to the count that permissions at this stage belong to, if there is one.
fn Usage.adjust(edit self, stage: Stage, change: Int) {
  match stage {
    :unused => @unused += change
    :started(_, _) | :aborted(_) => @unresolved += change
    :finished(_, _) => @finished += change
    :canceled(_) | :destroyed(_, _) => {}
  }
}

pub data Customer { allowance: Allowance, usage: Usage }

// Whose a key is, and how many copies of it there may be.
pub data Registration { owner: Name, limit: Limit, registered: Stamp }

pub data RegistrationIndexes { owner: store.Index<Name> }

pub RegistrationIndexes is store.Indexes<Name, Registration> {
  fn add_keys(edit self, _key: Name, registration: Registration) { @owner.add(registration.owner) }
}

pub type Registrations = store.Table<Name, Registration, store.InMemory, RegistrationIndexes>

// `unresolved` is what REVIEW lists, so it has the disputed cuts too. Those after it count each
// key's usage, and the disputed cuts. Those counts aren't saved, so they cover older records too.
pub data PermissionIndexes {
  customer: store.Index<Name>,
  key: store.Index<Name>,
  unresolved: store.Index<PermissionId>,
  finished_by_key: store.Index<Name>,
  unresolved_by_key: store.Index<Name>,
  unused_by_key: store.Index<Name>,
  disputed_by_key: store.Index<Name>,
  disputed_by_customer: store.Index<Name>,
}

pub PermissionIndexes is store.Indexes<PermissionId, Permission> {
  fn add_keys(edit self, id: PermissionId, permission: Permission) {
    @customer.add(permission.customer)
    @key.add(permission.key)
    if permission.stage is :started(_, _) | :aborted(_) or permission.is_disputed() {
      @unresolved.add(id)
    }

    if permission.is_disputed() {
      @disputed_by_key.add(permission.key)
      @disputed_by_customer.add(permission.customer)
    }

    match permission.stage {
      :unused => @unused_by_key.add(permission.key)
      :started(_, _) | :aborted(_) => @unresolved_by_key.add(permission.key)
      :finished(_, _) => @finished_by_key.add(permission.key)
      :canceled(_) | :destroyed(_, _) => {}
    }
  }
}

pub type Permissions = store.Table<PermissionId, Permission, store.InMemory, PermissionIndexes>

pub type State {
  pub readonly customers: store.Table<Name, Customer> = store.Table(),
  pub readonly permissions: Permissions = store.Table(),
  pub readonly registrations: Registrations = store.Table(),
}

pub State is store.Tables

pub fn State.new() -> State { State {} }

pub const database = saved_state.Database<State>.new()

// ## Rules

pub State is saved_state.Stored {
  // This runs after every change, and nothing is saved if a rule is broken. Each `proved require`
  // also has to be proved of every change that the program can make.
  fn rules(before: State, after: State, edit tx: saved_state.Tx) {
    moves_forward = after.permissions.all_changes(
      before.permissions,
      (_, earlier, later) => is_step_forward(earlier, later),
    )
    kept_moving_forward = tx.keeps_rule("a permission only moves forward", moves_forward)
    proved require kept_moving_forward

    all_fit = after.customers.all_changes(
      before.customers,
      (_, _, later) => later is some(customer) and customer.usage.total() <= customer.allowance,
    )
    tx.guard_rule("nobody is over their allowance", all_fit)

    usage_adds_up = after.permissions.totals_match(
      before.permissions,
      key: permission => permission.customer,
      amount: copies_counted,
      totals: after.customers,
      totals_before: before.customers,
      total: customer => customer.usage.total(),
    )
    kept_usage = tx.keeps_rule("a customer's usage matches their permissions", usage_adds_up)
    proved require kept_usage

    limits_fit = after.registrations.all_changes(
      before.registrations,
      (key, _, _) => after.is_within_limit(key),
    )
    copies_fit = after.permissions.all_changes(
      before.permissions,
      (_, earlier, later) => after.respects_limit(earlier, later),
    )
    keys_fit = limits_fit and copies_fit
    tx.guard_rule("no key is over its limit", keys_fit)

    only_for_owners = after.permissions.all_changes(
      before.permissions,
      (_, earlier, later) => after.respects_owner(earlier, later),
    )
    kept_for_owners = tx.keeps_rule("a registered key is only cut for its owner", only_for_owners)
    proved require kept_for_owners

    names_match = after.permissions.all_changes(
      before.permissions,
      (_, earlier, later) => after.respects_request(earlier, later),
    )
    kept_names = tx.keeps_rule("a registered key is only cut under its own name", names_match)
    proved require kept_names

    if not tx.skips_proof {
      proved require if before.are_customers_valid() { after.are_customers_valid() }
      proved require if before.are_keys_valid() { after.are_keys_valid() }
      proved require if before.is_valid() { all_fit }
      proved require if before.is_valid() { keys_fit }
    }
  }
}

// A permission begins unused, is never removed, and keeps its customer, its steps and the name
// that its station asked for.
fn is_step_forward(earlier: Permission?, later: Permission?) -> Bool {
  to = later else return earlier is none
  from = earlier else return to == Permission(to.customer, to.key, to.issued)
  to.customer == from.customer
    and keeps_key(from, to)
    and to.issued == from.issued
    and (from.stage.start() is none or to.stage.start() == from.stage.start())
    and (to.stage == from.stage or can_follow(from.stage, to.stage))
    and keeps_destruction(from, to)
    and keeps_dispute(from, to)
}

table can_follow(from: Stage, to: Stage) -> Bool {
  :unused                       | :canceled(_) or :started(_, _)      => true
  :started(_, _)                | :aborted(_)                         => true
  :started(_, _) or :aborted(_) | :finished(_, _) or :destroyed(_, _) => true
  :destroyed(_, _)              | :finished(_, _)                     => true
  _                             | _                                   => false
}

// A key changes only by a correction, which takes no step and keeps the name that was asked for.
fn keeps_key(from: Permission, to: Permission) -> Bool {
  if to.key == from.key { return to.correction == from.correction }
  to.correction?.requested_key == from.requested_key()
    and to.stage == from.stage
    and to.dispute == from.dispute
    and to.dismissal == from.dismissal
}

// A destruction that's overruled stays in the record, and none is made up.
fn keeps_destruction(from: Permission, to: Permission) -> Bool {
  if from.stage is :destroyed(_, destruction) and to.stage is :finished(_, _) {
    to.overruled_destruction == destruction
  } else {
    to.overruled_destruction == from.overruled_destruction
  }
}

// A destroyed cut may be disputed once, and that dispute may then be dismissed once.
fn keeps_dispute(from: Permission, to: Permission) -> Bool {
  stays_destroyed = from.stage is :destroyed(_, _) and to.stage == from.stage
  may_dispute = stays_destroyed and from.dispute is none
  may_dismiss = stays_destroyed and from.is_disputed()
  (to.dispute == from.dispute or may_dispute) and (to.dismissal == from.dismissal or may_dismiss)
}

fn State.is_within_limit(self, key: Name) -> Bool {
  registration = @registrations.get(key) else return true
  @key_usage(key).total() <= registration.limit
}

// A permission only begins to count against a key that has room for it. Other steps can't raise the
// key's total, so they're spared the count.
fn State.respects_limit(self, earlier: Permission?, later: Permission?) -> Bool {
  to = later else return true
  counted_already = earlier is some(from) and from.key == to.key and copies_counted(from) > 0
  counted_already or @is_within_limit(to.key)
}

// A permission for a registered key is issued or started only for that key's owner.
fn State.respects_owner(self, earlier: Permission?, later: Permission?) -> Bool {
  to = later else return true
  if earlier is not none and not is_start(earlier, to) { return true }
  registration = @registrations.get(to.key) else return true
  registration.owner == to.customer
}

// A station cuts the key that it asked for. If that's registered, it's the key that the cut begins
// to count against.
fn State.respects_request(self, earlier: Permission?, later: Permission?) -> Bool {
  to = later else return true
  cuts_registered_key = is_start(earlier, to) and @registrations.has(to.requested_key())
  not cuts_registered_key or to.key == to.requested_key()
}

fn is_start(earlier: Permission?, to: Permission) -> Bool {
  earlier is some(from) and from.stage is :unused and to.stage.start() is not none
}

fn copies_counted(permission: Permission) -> Int {
  if permission.stage is :canceled(_) | :destroyed(_, _) { 0 } else { 1 }
}

// A customer's finished keys, unresolved cuts and unused permissions, counted one by one.
pub spec fn State.counted(self, name: Name) -> Int {
  @permissions.sum(permission => if permission.customer == name {
    copies_counted(permission)
  } else {
    0
  })
}

proof fn counted_is_not_negative(state: State, name: Name) { claim state.counted(name) >= 0 }

spec fn State.finished_keys(self, name: Name) -> Int {
  @permissions.sum(it => if it.customer == name and it.stage is :finished(_, _) { 1 } else { 0 })
}

spec fn State.unused_permissions(self, name: Name) -> Int {
  @permissions.sum(it => if it.customer == name and it.stage is :unused { 1 } else { 0 })
}

// The three figures in a key's usage.
spec type Figure = finished | unresolved | unused

spec fn counts_toward(permission: Permission?, key: Name, figure: Figure) -> Bool {
  permission is some(it) and it.key == key and match figure {
    :finished => it.stage is :finished(_, _)
    :unresolved => it.stage is :started(_, _) | :aborted(_)
    :unused => it.stage is :unused
  }
}

// The permissions in one of a key's figures, whichever customer they're for.
spec fn rows_in(
  permissions: Permissions,
  key: Name,
  figure: Figure,
) -> SpecMap<PermissionId, Permission> {
  permissions.contents().filter((_, permission) => counts_toward(permission, key, figure))
}

pub spec fn State.counted_for_key(self, key: Name) -> Int {
  rows_in(@permissions, key, :finished).size()
    + rows_in(@permissions, key, :unresolved).size()
    + rows_in(@permissions, key, :unused).size()
}

// Whether a station has confirmed this destroyed cut, and no locksmith has answered that.
spec fn has_open_dispute(permission: Permission) -> Bool {
  permission.stage is :destroyed(_, _)
    and permission.dispute is not none
    and permission.dismissal is none
}

pub spec fn State.disputed(self, name: Name) -> Int {
  @permissions.contents().filter((_, it) => it.customer == name and has_open_dispute(it)).size()
}

pub spec fn State.disputed_for_key(self, key: Name) -> Int {
  @permissions.contents().filter((_, it) => it.key == key and has_open_dispute(it)).size()
}

// One of a key's figures, leaving out this permission.
spec fn figure_without(
  permissions: Permissions,
  id: PermissionId,
  key: Name,
  figure: Figure,
) -> Int {
  rows_in(permissions, key, figure).size() - Int(counts_toward(permissions.row(id), key, figure))
}

// Whether every key's figures have moved by just what happened to this permission.
spec fn figures_differ_only_at(was: Permissions, now: Permissions, id: PermissionId) -> Bool {
  every key: Name, figure: Figure {
    figure_without(now, id, key, figure) == figure_without(was, id, key, figure)
  }
}

proof fn figures_follow(was: Permissions, now: Permissions, id: PermissionId) {
  require now.differs_only_at(was, id)
  claim figures_differ_only_at(was, now, id)

  prove every key: Name, figure: Figure {
    figure_without(now, id, key, figure) == figure_without(was, id, key, figure)
  } by {
    prove rows_in(now, key, figure).without(id) == rows_in(was, key, figure).without(id)
    prove rows_in(now, key, figure).without(id).size()
      == rows_in(was, key, figure).without(id).size()
  }
}

pub spec fn State.is_valid(self) -> Bool { @are_customers_valid() and @are_keys_valid() }

// No registered key is over its limit.
spec fn State.are_keys_valid(self) -> Bool {
  every key: Name {
    if @registrations.row(key) is some(registration) { @counted_for_key(key) <= registration.limit }
  }
}

// Nobody is over their allowance, and each figure in the saved usage is right. The unresolved cuts
// are what's left of the total.
spec fn State.are_customers_valid(self) -> Bool {
  every name: Name {
    match @customers.row(name) {
      some(customer) => @counted(name) <= customer.allowance
        and @counted(name)
          == customer.usage.finished + customer.usage.unresolved + customer.usage.unused
        and @finished_keys(name) == customer.usage.finished
        and @unused_permissions(name) == customer.usage.unused
      none => @counted(name) == 0 and @finished_keys(name) == 0 and @unused_permissions(name) == 0
    }
  }
}

pub proof fn new_state_is_valid() { claim State {}.is_valid() }

// ## Customers

pub fn State.customer(self, name: Name) -> Customer {
  @customers.get(name) else fail Refusal.unknown_customer
}

// What's left of a customer's allowance for new permissions. Their disputed cuts may need more than
// all of it, since a cut can be disputed after its copy was given out again.
pub fn State.available(self, name: Name, customer: Customer) -> Int {
  claim if @are_customers_valid() and @customers.row(name) == customer {
    result == max(customer.allowance - @counted(name) - @disputed(name), 0)
  }

  proof counted_is_not_negative(self, name)
  max(customer.allowance - customer.usage.total() - @count_disputes(name), 0)
}

fn State.count_disputes(self, name: Name) -> Int {
  claim result == min(@disputed(name), 1 << 50)

  @permissions.count_by(it => it.disputed_by_customer, name)
}

// Adds the customer if they're new.
pub fn State.set_allowance(edit self, name: Name, allowance: Allowance) {
  usage = @customers.get(name)?.usage else Usage {}
  if allowance < usage.total() { fail Refusal.below_usage }
  @customers.put(name, Customer { allowance, usage })
}

// ## Keys

pub fn State.registration(self, key: Name) -> Registration {
  @registrations.get(key) else fail Refusal.unknown_key
}

// Counts every customer's permissions for this key, without visiting them.
pub fn State.key_usage(self, key: Name) -> Usage {
  // The store stops counting at 2^50, which is far above any limit.
  claim result.finished == min(rows_in(@permissions, key, :finished).size(), 1 << 50)
  claim result.unresolved == min(rows_in(@permissions, key, :unresolved).size(), 1 << 50)
  claim result.unused == min(rows_in(@permissions, key, :unused).size(), 1 << 50)

  Usage {
    finished: @permissions.count_by(it => it.finished_by_key, key),
    unresolved: @permissions.count_by(it => it.unresolved_by_key, key),
    unused: @permissions.count_by(it => it.unused_by_key, key),
  }
}

// What's left of a key's limit for new permissions, after every customer's disputed cuts of it.
pub fn State.available_for_key(self, key: Name, limit: Limit) -> Int {
  claim result == max(limit - @counted_for_key(key) - @disputed_for_key(key), 0)

  max(limit - @key_usage(key).total() - @count_disputes_for_key(key), 0)
}

fn State.count_disputes_for_key(self, key: Name) -> Int {
  claim result == min(@disputed_for_key(key), 1 << 50)

  @permissions.count_by(it => it.disputed_by_key, key)
}

// A repeat changes nothing, and so keeps the first one's name and time.
pub fn State.register(edit self, key: Name, owner: Name, limit: Limit, stamp: Stamp) {
  if not @customers.has(owner) { fail Refusal.unknown_customer }
  @check_owner(key, owner)
  if limit < @key_usage(key).total() { fail Refusal.below_usage }
  if @registrations.get(key)?.limit == limit { return }
  @registrations.put(key, Registration { owner, limit, registered: stamp })
}

pub fn State.unregister(edit self, key: Name) {
  if not @registrations.has(key) { fail Refusal.unknown_key }
  @registrations.remove(key)
}

// Fails if the key is registered to anyone but this customer.
fn State.check_owner(self, key: Name, customer: Name) {
  if @registrations.get(key) is some(registration) and registration.owner != customer {
    fail Refusal.other_customer
  }
}

// Fails if the key is registered, and has no room for another copy.
fn State.check_limit(self, key: Name) {
  if @registrations.get(key) is some(registration)
      and @key_usage(key).total() >= registration.limit {
    fail Refusal.key_full
  }
}

fn State.owns_a_key(self, customer: Name) -> Bool {
  claim result == any key: Name { @registrations.row(key)?.owner == customer }

  @registrations.count_by(it => it.owner, customer) > 0
}

// ## Permissions

pub fn State.permission(self, id: PermissionId) -> Permission {
  @permissions.get(id) else fail Refusal.unknown_permission
}

// `id` has to be new.
pub fn State.issue(edit self, id: PermissionId, name: Name, key: Name, stamp: Stamp) {
  claim figures_differ_only_at(old @permissions, @permissions, id)

  var customer = @customer(name)
  @check_owner(key, name)
  if not @registrations.has(key) and @owns_a_key(name) { fail Refusal.unknown_key }
  if customer.usage.total() >= customer.allowance { fail Refusal.allowance_full }
  if @registrations.get(key)?.limit is some(limit) and @available_for_key(key, limit) == 0 {
    @check_limit(key)  // A key that's full without its disputed cuts gets that reason.
    fail Refusal.disputed
  }

  if @available(name, customer) == 0 { fail Refusal.disputed }

  customer.usage.unused += 1
  @customers.put(name, customer)
  @permissions.insert(id, Permission(name, key, stamp))
  proof figures_follow(old @permissions, @permissions, id)
}

// Takes a permission through one step, and brings its customer's usage up to date. A step that
// starts its cut needs a key that's nobody else's, and that doesn't stand in for a registered one.
// One that makes it count again needs a copy left, both of the allowance and of the key's limit.
pub fn State.advance(edit self, id: PermissionId, step: fn(edit Permission) fails Refusal) {
  claim figures_differ_only_at(old @permissions, @permissions, id)

  var permission = @permission(id)
  var customer = @customers.get(permission.customer) else panic("customers are never removed")
  counted_before = customer.usage.total()
  was_unused = permission.stage is :unused
  customer.usage.adjust(permission.stage, -1)
  step(edit permission)
  customer.usage.adjust(permission.stage, 1)

  starts_a_cut = was_unused and permission.stage is :started(_, _)
  if starts_a_cut {
    @check_owner(permission.key, permission.customer)
    requested = permission.requested_key()
    if requested != permission.key and @registrations.has(requested) { fail Refusal.corrected }
  }

  takes_a_copy = customer.usage.total() > counted_before
  if takes_a_copy {
    if counted_before >= customer.allowance { fail Refusal.allowance_full }
    @check_limit(permission.key)
  }

  @customers.put(permission.customer, customer)
  @permissions.put(id, permission)
  proof figures_follow(old @permissions, @permissions, id)
}

// Moves a permission to one of its customer's registered keys, which needs room for it if it
// counts. Naming the key that it already has changes nothing.
pub fn State.correct(edit self, id: PermissionId, key: Name, stamp: Stamp, sessions: Sessions) {
  claim figures_differ_only_at(old @permissions, @permissions, id)

  var permission = @permission(id)
  if permission.key == key { return }
  if @registration(key).owner != permission.customer { fail Refusal.other_customer }
  permission.correct(key, stamp, sessions)
  if copies_counted(permission) > 0 { @check_limit(key) }
  @permissions.put(id, permission)
  proof figures_follow(old @permissions, @permissions, id)
}
