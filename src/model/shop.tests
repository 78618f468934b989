// A plain model of the shop, which gives each reply word for word. It shares no code with the
// server, and has to stay that way, or one slip would change both.
import ./steps { Client, Connection, id_at, KeyName, Step, Verb }

// `steps` is the part of the permission's record that says who did what and when.
pub data Slip {
  id: Text,
  client: Client,
  key: KeyName,
  asked_for: KeyName,
  steps: Text,
  corrected: Text? = none,
  status: Text = "unused",
  was_disputed: Bool = false,
  started_on: Connection? = none,
}

// A registered key.
pub data Card { owner: Client, limit: Int, signature: Text }

pub data Model {
  allowances: Map<Client, Int> = Map(),
  cards: Map<KeyName, Card> = Map(),
  slips: List<Slip> = [],
}

// ## What counts

fn Model.count(self, client: Client, statuses: [Str]) -> Int {
  @slips.count(slip => slip.client == client and statuses.has(slip.status))
}

fn Model.used(self, client: Client) -> Int {
  @count(client, ["finished", "cutting", "interrupted", "unused"])
}

fn Model.count_of_key(self, key: KeyName, statuses: [Str]) -> Int {
  @slips.count(slip => slip.key == key and statuses.has(slip.status))
}

fn Model.used_of_key(self, key: KeyName) -> Int {
  @count_of_key(key, ["finished", "cutting", "interrupted", "unused"])
}

fn Model.is_key_full(self, key: KeyName) -> Bool {
  @cards.has(key) and @used_of_key(key) >= @cards[key].limit
}

fn Model.is_anothers(self, key: KeyName, client: Client) -> Bool {
  @cards.has(key) and @cards[key].owner != client
}

// ## Commands

// Returns the reply, which is empty if the step isn't a request.
pub fn Model.apply(edit self, step: Step, now: Moment) -> Text {
  if not is_for_own_role(step) { return "ERR forbidden" }
  match step {
    :allow(_, client, copies) => @allow(client, copies)
    :register(_, key, client, limit) => @register(key, client, limit, now)
    :unregister(_, key) => @unregister(key)
    :request(connection, client, key) => @request(connection, client, key, now)
    :present(connection, verb, age) => @present(connection, verb, age, now)
    :correct(_, age, key) => @correct(age, key, now)
    :reconnect(connection) => @hang_up([connection])
    :restart => @hang_up(Connection.all)
  }
}

fn is_for_own_role(step: Step) -> Bool {
  match step {
    :allow(connection, _, _)
      | :register(connection, _, _, _)
      | :unregister(connection, _)
      | :correct(connection, _, _)
      | :present(connection, :destroy | :dismiss, _) => connection.person == :lou
    :request(connection, _, _) | :present(connection, :start | :abort, _) =>
      connection.person != :lou
    :present(_, :cancel | :confirm, _) | :reconnect(_) | :restart => true
  }
}

fn Model.allow(edit self, client: Client, copies: Int) -> Text {
  if copies < @used(client) { return "ERR below_usage" }
  @allowances[client] = copies
  "OK"
}

fn Model.register(edit self, key: KeyName, client: Client, limit: Int, now: Moment) -> Text {
  if not @allowances.has(client) { return "ERR unknown_customer" }
  if @is_anothers(key, client) { return "ERR other_customer" }
  if limit < @used_of_key(key) { return "ERR below_usage" }
  if not @cards.has(key) or @cards[key].limit != limit {
    @cards[key] = Card { owner: client, limit, signature: "lou@{now}" }
  }

  "OK"
}

fn Model.unregister(edit self, key: KeyName) -> Text {
  if @cards.swap_remove(key) is none { "ERR unknown_key" } else { "OK" }
}

fn Model.request(
  edit self,
  connection: Connection,
  client: Client,
  key: KeyName,
  now: Moment,
) -> Text {
  allowance = @allowances.get(client) else return "ERR unknown_customer"
  if @is_anothers(key, client) { return "ERR other_customer" }
  if not @cards.has(key) and @cards.any((_, card) => card.owner == client) {
    return "ERR unknown_key"
  }

  if @used(client) >= allowance { return "ERR allowance_full" }
  if @is_key_full(key) { return "ERR key_full" }
  if @used(client) + @count(client, ["disputed"]) >= allowance { return "ERR disputed" }
  if @cards.has(key) and @used_of_key(key) + @count_of_key(key, ["disputed"]) >= @cards[key].limit {
    return "ERR disputed"
  }

  id = id_at(@slips.size)
  steps = "issued={connection.person.name}@{now}"
  @slips.push(Slip { id, client, key, asked_for: key, steps })
  "OK {id}"
}

fn Model.present(edit self, connection: Connection, verb: Verb, age: Int, now: Moment) -> Text {
  if age >= @slips.size { return "ERR unknown_permission" }
  at = @slips.size - 1 - age
  slip = @slips[at]
  if verb == :start and slip.status == "unused" {
    if @is_anothers(slip.key, slip.client) { return "ERR other_customer" }
    if @cards.has(slip.asked_for) and slip.asked_for != slip.key { return "ERR corrected" }
  }

  if verb == :confirm and connection.person == :lou {
    is_full = @used(slip.client) >= @allowances[slip.client]
    is_key_full = @is_key_full(slip.key)
    return @slips[at].confirm_as_lou(is_full, is_key_full, now)
  }

  @slips[at].present(connection, verb, now)
}

fn Model.hang_up(edit self, ended: [Connection]) -> Text {
  for edit slip in @slips {
    if slip.status == "cutting" and ended.any(connection => slip.started_on == connection) {
      slip.status = "interrupted"
    }
  }

  ""
}

fn Model.correct(edit self, age: Int, key: KeyName, now: Moment) -> Text {
  if age >= @slips.size { return "ERR unknown_permission" }
  at = @slips.size - 1 - age
  slip = @slips[at]
  if slip.key == key { return "OK" }
  if not @cards.has(key) { return "ERR unknown_key" }
  if @is_anothers(key, slip.client) { return "ERR other_customer" }
  if slip.status == "cutting" { return "ERR still_cutting" }
  if slip.status is "finished" | "interrupted" | "unused" and @is_key_full(key) {
    return "ERR key_full"
  }

  @slips[at].key = key
  @slips[at].corrected = "lou@{now}"
  "OK"
}

// ## A permission's steps

// What each verb does to a permission with each status, when the caller is one who may use it. This
// is either the new status or the refusal.
table outcome(verb: Verb, status: Str) -> Str {
  :dismiss           | "disputed"                               => "destroyed"
  :dismiss           | _                                        => "ERR not_disputed"
  :start             | "unused"                                 => "cutting"
  :cancel            | "unused" or "canceled"                   => "canceled"
  _                  | "canceled"                               => "ERR canceled"
  :start or :cancel  | _                                        => "ERR already_used"
  _                  | "unused"                                 => "ERR not_started"
  :confirm           | "cutting" or "interrupted" or "finished" => "finished"
  :abort             | "cutting" or "interrupted"               => "interrupted"
  :destroy           | "interrupted" or "destroyed"             => "destroyed"
  :destroy           | "disputed"                               => "disputed"
  :destroy           | "cutting"                                => "ERR still_cutting"
  :abort or :destroy | "finished"                               => "ERR finished"
  _                  | _                                        => "ERR destroyed"
}

fn Slip.present(edit self, connection: Connection, verb: Verb, now: Moment) -> Text {
  person = connection.person
  is_anothers = @started_on is some(first) and first.person != person
  if verb is :confirm | :abort and is_anothers { return "ERR other_station" }

  signature = "{person.name}@{now}"
  if verb == :confirm and @status == "destroyed" and not @was_disputed {
    @status = "disputed"
    @was_disputed = true
    @steps.add(" disputed={signature}")
  }

  if verb == :dismiss and @status == "destroyed" and @was_disputed { return "OK" }

  status = copy outcome(verb, @status)
  if status.starts_with("ERR") { return status }
  if status == @status { return "OK" }

  @status = status
  match verb {
    :start => {
      @started_on = connection
      @steps.add(" started={signature}")
    }
    :confirm => @steps.add(" confirmed={signature}")
    :cancel => @steps.add(" canceled={signature}")
    :destroy => @steps.add(" destroyed={signature}")
    :dismiss => @steps.add(" dismissed={signature}")
    :abort => {}
  }

  "OK"
}

fn Slip.confirm_as_lou(edit self, is_full: Bool, is_key_full: Bool, now: Moment) -> Text {
  match @status {
    "cutting" => "ERR still_cutting"
    "unused" => "ERR not_started"
    "canceled" => "ERR canceled"
    "finished" => "OK"
    "destroyed" | "disputed" if is_full => "ERR allowance_full"
    "destroyed" | "disputed" if is_key_full => "ERR key_full"
    else => {
      @status = "finished"
      @steps.add(" confirmed=lou@{now}")
      "OK"
    }
  }
}

// ## Queries

pub fn Slip.record(self) -> Text {
  ending = @corrected.map(signature => " corrected={signature} was={@asked_for.name}") else ""
  "{@id} {@status} {@client.name} {@key.name} {@steps}{ending}"
}

fn listing(slips: [Slip]) -> Text {
  "OK {slips.size} end" + slips.map(slip => "\n{slip.record()}").join("")
}

pub fn Model.review(self) -> Text {
  listing(@slips.filter(slip => slip.status is "cutting" | "interrupted" | "disputed"))
}

pub fn Model.history(self, client: Client) -> Text {
  if not @allowances.has(client) { return "ERR unknown_customer" }
  listing(@slips.filter(slip => slip.client == client))
}

pub fn Model.copies(self, key: KeyName) -> Text { listing(@slips.filter(slip => slip.key == key)) }

fn Model.available(self, client: Client) -> Int {
  max(0, @allowances[client] - @used(client) - @count(client, ["disputed"]))
}

pub fn Model.balance(self, client: Client) -> Text {
  allowance = @allowances.get(client) else return "ERR unknown_customer"
  "OK allowance={allowance} finished={@count(client, ["finished"])} "
    + "unresolved={@count(client, ["cutting", "interrupted"])} "
    + "unused={@count(client, ["unused"])} available={@available(client)}"
}

pub fn Model.customers(self) -> Text {
  lines = @allowances.map((client, _) => "\n{client.name} {@balance(client).trim_prefix("OK ")}")
  "OK {lines.size} end" + lines.sorted().join("")
}

fn Model.key_line(self, key: KeyName) -> Text {
  Card { owner, limit, signature } = @cards[key]
  left = max(0, limit - @used_of_key(key) - @count_of_key(key, ["disputed"]))
  available = min(left, @available(owner))
  "{key.name} {owner.name} limit={limit} finished={@count_of_key(key, ["finished"])} "
    + "unresolved={@count_of_key(key, ["cutting", "interrupted"])} "
    + "unused={@count_of_key(key, ["unused"])} available={available} registered={signature}"
}

pub fn Model.key(self, key: KeyName) -> Text {
  if @cards.has(key) { "OK {@key_line(key)}" } else { "ERR unknown_key" }
}

pub fn Model.keys(self, client: Client) -> Text {
  if not @allowances.has(client) { return "ERR unknown_customer" }
  owned = KeyName.all.filter(key => @cards.get(key)?.owner == client)
  "OK {owned.size} end" + owned.map(key => "\n{@key_line(key)}").sorted().join("")
}
