// A plain model of the shop, which gives each reply word for word. It shares no code with the
// server, and has to stay that way, or one slip would change both.
import ./steps { Connection, Customer, id_at, KeyName, Step, Verb }

// `steps` is the part of the permission's record that says who did what and when.
pub data Permission {
  id: Text,
  customer: Customer,
  key: KeyName,
  asked_for: KeyName,
  steps: Text,
  corrected: Text? = none,
  status: Text = "unused",
  was_disputed: Bool = false,
  started_on: Connection? = none,
}

pub data Registration { owner: Customer, limit: Int, signature: Text }

pub data Model {
  allowances: Map<Customer, Int> = Map(),
  registrations: Map<KeyName, Registration> = Map(),
  permissions: List<Permission> = [],
}

// ## What counts

fn Model.count(self, customer: Customer, statuses: [Str]) -> Int {
  @permissions.count(
    permission => permission.customer == customer and statuses.has(permission.status)
  )
}

fn Model.used(self, customer: Customer) -> Int {
  @count(customer, ["finished", "cutting", "interrupted", "unused"])
}

fn Model.count_of_key(self, key: KeyName, statuses: [Str]) -> Int {
  @permissions.count(permission => permission.key == key and statuses.has(permission.status))
}

fn Model.used_of_key(self, key: KeyName) -> Int {
  @count_of_key(key, ["finished", "cutting", "interrupted", "unused"])
}

fn Model.is_key_full(self, key: KeyName) -> Bool {
  @registrations.has(key) and @used_of_key(key) >= @registrations[key].limit
}

fn Model.is_anothers(self, key: KeyName, customer: Customer) -> Bool {
  @registrations.has(key) and @registrations[key].owner != customer
}

// ## Commands

// Returns the reply, which is empty if the step isn't a request.
pub fn Model.apply(edit self, step: Step, now: Moment) -> Text {
  if not is_for_own_role(step) { return "ERR forbidden" }
  match step {
    :allow(_, customer, copies) => @allow(customer, copies)
    :register(_, key, customer, limit) => @register(key, customer, limit, now)
    :unregister(_, key) => @unregister(key)
    :request(connection, customer, key) => @request(connection, customer, key, now)
    :present(connection, verb, age) => @present(connection, verb, age, now)
    :correct(_, age, key) => @correct(age, key, now)
    :reconnect(connection) => @hang_up([connection])
    :restart => @hang_up(Connection.all)
  }
}

fn is_for_own_role(step: Step) -> Bool {
  match step {
    :allow(connection, _, _)
      | :register(connection, _, _, _)
      | :unregister(connection, _)
      | :correct(connection, _, _)
      | :present(connection, :destroy | :dismiss, _) => connection.person == :lou
    :request(connection, _, _) | :present(connection, :start | :abort, _) =>
      connection.person != :lou
    :present(_, :cancel | :confirm, _) | :reconnect(_) | :restart => true
  }
}

fn Model.allow(edit self, customer: Customer, copies: Int) -> Text {
  if copies < @used(customer) { return "ERR below_usage" }
  @allowances[customer] = copies
  "OK"
}

fn Model.register(edit self, key: KeyName, customer: Customer, limit: Int, now: Moment) -> Text {
  if not @allowances.has(customer) { return "ERR unknown_customer" }
  if @is_anothers(key, customer) { return "ERR other_customer" }
  if limit < @used_of_key(key) { return "ERR below_usage" }
  if not @registrations.has(key) or @registrations[key].limit != limit {
    @registrations[key] = Registration { owner: customer, limit, signature: "lou@{now}" }
  }

  "OK"
}

fn Model.unregister(edit self, key: KeyName) -> Text {
  if @registrations.swap_remove(key) is none { "ERR unknown_key" } else { "OK" }
}

fn Model.request(
  edit self,
  connection: Connection,
  customer: Customer,
  key: KeyName,
  now: Moment,
) -> Text {
  allowance = @allowances.get(customer) else return "ERR unknown_customer"
  if @is_anothers(key, customer) { return "ERR other_customer" }
  if not @registrations.has(key)
      and @registrations.any((_, registration) => registration.owner == customer) {
    return "ERR unknown_key"
  }

  if @used(customer) >= allowance { return "ERR allowance_full" }
  if @is_key_full(key) { return "ERR key_full" }
  if @used(customer) + @count(customer, ["disputed"]) >= allowance { return "ERR disputed" }
  if @registrations.has(key)
      and @used_of_key(key) + @count_of_key(key, ["disputed"]) >= @registrations[key].limit {
    return "ERR disputed"
  }

  id = id_at(@permissions.size)
  steps = "issued={connection.person.name}@{now}"
  @permissions.push(Permission { id, customer, key, asked_for: key, steps })
  "OK {id}"
}

fn Model.present(edit self, connection: Connection, verb: Verb, age: Int, now: Moment) -> Text {
  if age >= @permissions.size { return "ERR unknown_permission" }
  at = @permissions.size - 1 - age
  permission = @permissions[at]
  if verb == :start and permission.status == "unused" {
    if @is_anothers(permission.key, permission.customer) { return "ERR other_customer" }
    if @registrations.has(permission.asked_for) and permission.asked_for != permission.key {
      return "ERR corrected"
    }
  }

  if verb == :confirm and connection.person == :lou {
    is_full = @used(permission.customer) >= @allowances[permission.customer]
    is_key_full = @is_key_full(permission.key)
    return @permissions[at].confirm_as_lou(is_full, is_key_full, now)
  }

  @permissions[at].present(connection, verb, now)
}

fn Model.hang_up(edit self, ended: [Connection]) -> Text {
  for edit permission in @permissions {
    if permission.status == "cutting"
        and ended.any(connection => permission.started_on == connection) {
      permission.status = "interrupted"
    }
  }

  ""
}

fn Model.correct(edit self, age: Int, key: KeyName, now: Moment) -> Text {
  if age >= @permissions.size { return "ERR unknown_permission" }
  at = @permissions.size - 1 - age
  permission = @permissions[at]
  if permission.key == key { return "OK" }
  if not @registrations.has(key) { return "ERR unknown_key" }
  if @is_anothers(key, permission.customer) { return "ERR other_customer" }
  if permission.status == "cutting" { return "ERR still_cutting" }
  if permission.status is "finished" | "interrupted" | "unused" and @is_key_full(key) {
    return "ERR key_full"
  }

  @permissions[at].key = key
  @permissions[at].corrected = "lou@{now}"
  "OK"
}

// ## A permission's steps

// What each verb does to a permission with each status, when the caller is one who may use it. This
// is either the new status or the refusal.
table outcome(verb: Verb, status: Str) -> Str {
  :dismiss           | "disputed"                               => "destroyed"
  :dismiss           | _                                        => "ERR not_disputed"
  :start             | "unused"                                 => "cutting"
  :cancel            | "unused" or "canceled"                   => "canceled"
  _                  | "canceled"                               => "ERR canceled"
  :start or :cancel  | _                                        => "ERR already_used"
  _                  | "unused"                                 => "ERR not_started"
  :confirm           | "cutting" or "interrupted" or "finished" => "finished"
  :abort             | "cutting" or "interrupted"               => "interrupted"
  :destroy           | "interrupted" or "destroyed"             => "destroyed"
  :destroy           | "disputed"                               => "disputed"
  :destroy           | "cutting"                                => "ERR still_cutting"
  :abort or :destroy | "finished"                               => "ERR finished"
  _                  | _                                        => "ERR destroyed"
}

fn Permission.present(edit self, connection: Connection, verb: Verb, now: Moment) -> Text {
  person = connection.person
  is_anothers = @started_on is some(first) and first.person != person
  if verb is :confirm | :abort and is_anothers { return "ERR other_station" }

  signature = "{person.name}@{now}"
  if verb == :confirm and @status == "destroyed" and not @was_disputed {
    @status = "disputed"
    @was_disputed = true
    @steps.add(" disputed={signature}")
  }

  if verb == :dismiss and @status == "destroyed" and @was_disputed { return "OK" }

  status = copy outcome(verb, @status)
  if status.starts_with("ERR") { return status }
  if status == @status { return "OK" }

  @status = status
  match verb {
    :start => {
      @started_on = connection
      @steps.add(" started={signature}")
    }
    :confirm => @steps.add(" confirmed={signature}")
    :cancel => @steps.add(" canceled={signature}")
    :destroy => @steps.add(" destroyed={signature}")
    :dismiss => @steps.add(" dismissed={signature}")
    :abort => {}
  }

  "OK"
}

fn Permission.confirm_as_lou(edit self, is_full: Bool, is_key_full: Bool, now: Moment) -> Text {
  match @status {
    "cutting" => "ERR still_cutting"
    "unused" => "ERR not_started"
    "canceled" => "ERR canceled"
    "finished" => "OK"
    "destroyed" | "disputed" if is_full => "ERR allowance_full"
    "destroyed" | "disputed" if is_key_full => "ERR key_full"
    else => {
      @status = "finished"
      @steps.add(" confirmed=lou@{now}")
      "OK"
    }
  }
}

// ## Queries

pub fn Permission.record(self) -> Text {
  ending = @corrected.map(signature => " corrected={signature} was={@asked_for.name}") else ""
  "{@id} {@status} {@customer.name} {@key.name} {@steps}{ending}"
}

fn listing(permissions: [Permission]) -> Text {
  "OK {permissions.size} end" + permissions.map(permission => "\n{permission.record()}").join("")
}

pub fn Model.review(self) -> Text {
  listing(
    @permissions.filter(permission => permission.status is "cutting" | "interrupted" | "disputed")
  )
}

pub fn Model.history(self, customer: Customer) -> Text {
  if not @allowances.has(customer) { return "ERR unknown_customer" }
  listing(@permissions.filter(permission => permission.customer == customer))
}

pub fn Model.copies(self, key: KeyName) -> Text {
  listing(@permissions.filter(permission => permission.key == key))
}

fn Model.available(self, customer: Customer) -> Int {
  max(0, @allowances[customer] - @used(customer) - @count(customer, ["disputed"]))
}

pub fn Model.balance(self, customer: Customer) -> Text {
  allowance = @allowances.get(customer) else return "ERR unknown_customer"
  "OK allowance={allowance} finished={@count(customer, ["finished"])} "
    + "unresolved={@count(customer, ["cutting", "interrupted"])} "
    + "unused={@count(customer, ["unused"])} available={@available(customer)}"
}

pub fn Model.customers(self) -> Text {
  lines =
    @allowances.map((customer, _) => "\n{customer.name} {@balance(customer).trim_prefix("OK ")}")
  "OK {lines.size} end" + lines.sorted().join("")
}

fn Model.key_line(self, key: KeyName) -> Text {
  Registration { owner, limit, signature } = @registrations[key]
  left = max(0, limit - @used_of_key(key) - @count_of_key(key, ["disputed"]))
  available = min(left, @available(owner))
  "{key.name} {owner.name} limit={limit} finished={@count_of_key(key, ["finished"])} "
    + "unresolved={@count_of_key(key, ["cutting", "interrupted"])} "
    + "unused={@count_of_key(key, ["unused"])} available={available} registered={signature}"
}

pub fn Model.key(self, key: KeyName) -> Text {
  if @registrations.has(key) { "OK {@key_line(key)}" } else { "ERR unknown_key" }
}

pub fn Model.keys(self, customer: Customer) -> Text {
  if not @allowances.has(customer) { return "ERR unknown_customer" }
  owned = KeyName.all.filter(key => @registrations.get(key)?.owner == customer)
  "OK {owned.size} end" + owned.map(key => "\n{@key_line(key)}").sorted().join("")
}
