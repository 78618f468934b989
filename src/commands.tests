// Compares the server's replies with a plain model of the shop, which shares no code with it.
import ./queries

type Person = front | back | lou

// The front station has two connections.
table Connection | person: Person {
  front          | :front
  front_too      | :front
  back           | :back
  lou            | :lou
}

type Client = ada | bo
type KeyName = door | shed
type Verb = start | confirm | abort | cancel | destroy | dismiss
type Small = Int where 0 <= it <= 3

type Step =
  | allow(Connection, Client, Small)
  | register(Connection, KeyName, Client, Small)
  | unregister(Connection, KeyName)
  | request(Connection, Client, KeyName)
  | present(Connection, Verb, Small)     // The number counts back from the latest permission.
  | correct(Connection, Small, KeyName)  // So does this one.
  | reconnect(Connection)
  | restart

// The id of the permission that was issued in this position, counting from 0.
fn id_at(position: Int) -> Text {
  if position < 0 { "f".repeat(32) } else { position.zero_pad(32) }
}

// ## The model

// `steps` is the part of the permission's record that says who did what and when.
type Slip {
  id: Text,
  client: Client,
  key: KeyName,
  asked_for: KeyName,
  steps: Text,
  corrected: Text? = none,
  status: Text = "unused",
  was_disputed: Bool = false,
  started_on: Connection? = none,
}

// A registered key.
type Card { owner: Client, limit: Int, signature: Text }

type Model {
  allowances: Map<Client, Int> = Map(),
  cards: Map<KeyName, Card> = Map(),
  slips: List<Slip> = [],
}

// What each verb does to a permission with each status, when the caller is one who may use it. This
// is either the new status or the refusal.
table outcome(verb: Verb, status: Str) -> Str {
  :dismiss           | "disputed"                               => "destroyed"
  :dismiss           | _                                        => "ERR not_disputed"
  :start             | "unused"                                 => "cutting"
  :cancel            | "unused" or "canceled"                   => "canceled"
  _                  | "canceled"                               => "ERR canceled"
  :start or :cancel  | _                                        => "ERR already_used"
  _                  | "unused"                                 => "ERR not_started"
  :confirm           | "cutting" or "interrupted" or "finished" => "finished"
  :abort             | "cutting" or "interrupted"               => "interrupted"
  :destroy           | "interrupted" or "destroyed"             => "destroyed"
  :destroy           | "disputed"                               => "disputed"
  :destroy           | "cutting"                                => "ERR still_cutting"
  :abort or :destroy | "finished"                               => "ERR finished"
  _                  | _                                        => "ERR destroyed"
}

fn Model.count(self, client: Client, statuses: [Str]) -> Int {
  @slips.count(slip => slip.client == client and statuses.has(slip.status))
}

fn Model.used(self, client: Client) -> Int {
  @count(client, ["finished", "cutting", "interrupted", "unused"])
}

fn Model.count_of_key(self, key: KeyName, statuses: [Str]) -> Int {
  @slips.count(slip => slip.key == key and statuses.has(slip.status))
}

fn Model.used_of_key(self, key: KeyName) -> Int {
  @count_of_key(key, ["finished", "cutting", "interrupted", "unused"])
}

fn Model.is_key_full(self, key: KeyName) -> Bool {
  @cards.has(key) and @used_of_key(key) >= @cards[key].limit
}

fn Model.is_anothers(self, key: KeyName, client: Client) -> Bool {
  @cards.has(key) and @cards[key].owner != client
}

// Returns the reply, which is empty if the step isn't a request.
fn Model.apply(edit self, step: Step, now: Moment) -> Text {
  if not is_for_own_role(step) { return "ERR forbidden" }
  match step {
    :allow(_, client, copies) => @allow(client, copies)
    :register(_, key, client, limit) => @register(key, client, limit, now)
    :unregister(_, key) => @unregister(key)
    :request(connection, client, key) => @request(connection, client, key, now)
    :present(connection, verb, age) => @present(connection, verb, age, now)
    :correct(_, age, key) => @correct(age, key, now)
    :reconnect(connection) => @hang_up([connection])
    :restart => @hang_up(Connection.all)
  }
}

fn is_for_own_role(step: Step) -> Bool {
  match step {
    :allow(connection, _, _)
      | :register(connection, _, _, _)
      | :unregister(connection, _)
      | :correct(connection, _, _)
      | :present(connection, :destroy | :dismiss, _) => connection.person == :lou
    :request(connection, _, _) | :present(connection, :start | :abort, _) =>
      connection.person != :lou
    :present(_, :cancel | :confirm, _) | :reconnect(_) | :restart => true
  }
}

fn Model.allow(edit self, client: Client, copies: Int) -> Text {
  if copies < @used(client) { return "ERR below_usage" }
  @allowances[client] = copies
  "OK"
}

fn Model.register(edit self, key: KeyName, client: Client, limit: Int, now: Moment) -> Text {
  if not @allowances.has(client) { return "ERR unknown_customer" }
  if @is_anothers(key, client) { return "ERR other_customer" }
  if limit < @used_of_key(key) { return "ERR below_usage" }
  if not @cards.has(key) or @cards[key].limit != limit {
    @cards[key] = Card { owner: client, limit, signature: "lou@{now}" }
  }

  "OK"
}

fn Model.unregister(edit self, key: KeyName) -> Text {
  if @cards.swap_remove(key) is none { "ERR unknown_key" } else { "OK" }
}

fn Model.request(
  edit self,
  connection: Connection,
  client: Client,
  key: KeyName,
  now: Moment,
) -> Text {
  allowance = @allowances.get(client) else return "ERR unknown_customer"
  if @is_anothers(key, client) { return "ERR other_customer" }
  if not @cards.has(key) and @cards.any((_, card) => card.owner == client) {
    return "ERR unknown_key"
  }

  if @used(client) >= allowance { return "ERR allowance_full" }
  if @is_key_full(key) { return "ERR key_full" }
  if @used(client) + @count(client, ["disputed"]) >= allowance { return "ERR disputed" }
  if @cards.has(key) and @used_of_key(key) + @count_of_key(key, ["disputed"]) >= @cards[key].limit {
    return "ERR disputed"
  }

  id = id_at(@slips.size)
  steps = "issued={connection.person.name}@{now}"
  @slips.push(Slip { id, client, key, asked_for: key, steps })
  "OK {id}"
}

fn Model.present(edit self, connection: Connection, verb: Verb, age: Int, now: Moment) -> Text {
  if age >= @slips.size { return "ERR unknown_permission" }
  at = @slips.size - 1 - age
  slip = @slips[at]
  if verb == :start and slip.status == "unused" {
    if @is_anothers(slip.key, slip.client) { return "ERR other_customer" }
    if @cards.has(slip.asked_for) and slip.asked_for != slip.key { return "ERR corrected" }
  }

  if verb == :confirm and connection.person == :lou {
    is_full = @used(slip.client) >= @allowances[slip.client]
    is_key_full = @is_key_full(slip.key)
    return @slips[at].confirm_as_lou(is_full, is_key_full, now)
  }

  @slips[at].present(connection, verb, now)
}

fn Model.hang_up(edit self, ended: [Connection]) -> Text {
  for edit slip in @slips {
    if slip.status == "cutting" and ended.any(connection => slip.started_on == connection) {
      slip.status = "interrupted"
    }
  }

  ""
}

fn Model.correct(edit self, age: Int, key: KeyName, now: Moment) -> Text {
  if age >= @slips.size { return "ERR unknown_permission" }
  at = @slips.size - 1 - age
  slip = @slips[at]
  if slip.key == key { return "OK" }
  if not @cards.has(key) { return "ERR unknown_key" }
  if @is_anothers(key, slip.client) { return "ERR other_customer" }
  if slip.status == "cutting" { return "ERR still_cutting" }
  if slip.status is "finished" | "interrupted" | "unused" and @is_key_full(key) {
    return "ERR key_full"
  }

  @slips[at].key = key
  @slips[at].corrected = "lou@{now}"
  "OK"
}

fn Slip.present(edit self, connection: Connection, verb: Verb, now: Moment) -> Text {
  person = connection.person
  is_anothers = @started_on is some(first) and first.person != person
  if verb is :confirm | :abort and is_anothers { return "ERR other_station" }

  signature = "{person.name}@{now}"
  if verb == :confirm and @status == "destroyed" and not @was_disputed {
    @status = "disputed"
    @was_disputed = true
    @steps.add(" disputed={signature}")
  }

  if verb == :dismiss and @status == "destroyed" and @was_disputed { return "OK" }

  status = copy outcome(verb, @status)
  if status.starts_with("ERR") { return status }
  if status == @status { return "OK" }

  @status = status
  match verb {
    :start => {
      @started_on = connection
      @steps.add(" started={signature}")
    }
    :confirm => @steps.add(" confirmed={signature}")
    :cancel => @steps.add(" canceled={signature}")
    :destroy => @steps.add(" destroyed={signature}")
    :dismiss => @steps.add(" dismissed={signature}")
    :abort => {}
  }

  "OK"
}

fn Slip.confirm_as_lou(edit self, is_full: Bool, is_key_full: Bool, now: Moment) -> Text {
  match @status {
    "cutting" => "ERR still_cutting"
    "unused" => "ERR not_started"
    "canceled" => "ERR canceled"
    "finished" => "OK"
    "destroyed" | "disputed" if is_full => "ERR allowance_full"
    "destroyed" | "disputed" if is_key_full => "ERR key_full"
    else => {
      @status = "finished"
      @steps.add(" confirmed=lou@{now}")
      "OK"
    }
  }
}

fn Slip.record(self) -> Text {
  ending = @corrected.map(signature => " corrected={signature} was={@asked_for.name}") else ""
  "{@id} {@status} {@client.name} {@key.name} {@steps}{ending}"
}

fn listing(slips: [Slip]) -> Text {
  "OK {slips.size} end" + slips.map(slip => "\n{slip.record()}").join("")
}

fn Model.review(self) -> Text {
  listing(@slips.filter(slip => slip.status is "cutting" | "interrupted" | "disputed"))
}

fn Model.history(self, client: Client) -> Text {
  if not @allowances.has(client) { return "ERR unknown_customer" }
  listing(@slips.filter(slip => slip.client == client))
}

fn Model.copies(self, key: KeyName) -> Text { listing(@slips.filter(slip => slip.key == key)) }

fn Model.available(self, client: Client) -> Int {
  max(0, @allowances[client] - @used(client) - @count(client, ["disputed"]))
}

fn Model.balance(self, client: Client) -> Text {
  allowance = @allowances.get(client) else return "ERR unknown_customer"
  "OK allowance={allowance} finished={@count(client, ["finished"])} "
    + "unresolved={@count(client, ["cutting", "interrupted"])} "
    + "unused={@count(client, ["unused"])} available={@available(client)}"
}

fn Model.customers(self) -> Text {
  lines = @allowances.map((client, _) => "\n{client.name} {@balance(client).trim_prefix("OK ")}")
  "OK {lines.size} end" + lines.sorted().join("")
}

fn Model.key_line(self, key: KeyName) -> Text {
  Card { owner, limit, signature } = @cards[key]
  left = max(0, limit - @used_of_key(key) - @count_of_key(key, ["disputed"]))
  available = min(left, @available(owner))
  "{key.name} {owner.name} limit={limit} finished={@count_of_key(key, ["finished"])} "
    + "unresolved={@count_of_key(key, ["cutting", "interrupted"])} "
    + "unused={@count_of_key(key, ["unused"])} available={available} registered={signature}"
}

fn Model.key(self, key: KeyName) -> Text {
  if @cards.has(key) { "OK {@key_line(key)}" } else { "ERR unknown_key" }
}

fn Model.keys(self, client: Client) -> Text {
  if not @allowances.has(client) { return "ERR unknown_customer" }
  owned = KeyName.all.filter(key => @cards.get(key)?.owner == client)
  "OK {owned.size} end" + owned.map(key => "\n{@key_line(key)}").sorted().join("")
}

// ## The real code, with no network or disk

type Server {
  state: State = State.new(),
  sessions: Sessions = Sessions("0"),
  connections: Map<Connection, SessionId> = Map(),
  restarts: Int = 0,
  now: Moment = Moment.epoch(),
}

fn Server.send(edit self, connection: Connection, line: Str) -> Text {
  person = connection.person
  if not @connections.has(connection) { @connections[connection] = @sessions.begin() }
  context = Context {
    caller: Caller { role: if person == :lou { :locksmith } else { :station }, name: person.name },
    session: @connections[connection],
    sessions: @sessions,
    now: @now,
    new_id: id_at(@state.permissions.size()),
  }

  match protocol.parse(line) {
    :command(command) => run(edit @state, command, context).reply()
    :query(query) => queries.run(@state, @sessions, query)
  } catch reason {
    "ERR {reason.name}"
  }
}

// Returns the line that a step sends, which is empty if it isn't a request.
fn Server.line_for(self, step: Step) -> Text {
  latest = @state.permissions.size() - 1
  match step {
    :allow(_, client, copies) => "ALLOW {client.name} {copies}"
    :register(_, key, client, limit) => "REGISTER {key.name} {client.name} {limit}"
    :unregister(_, key) => "UNREGISTER {key.name}"
    :request(_, client, key) => "REQUEST {client.name} {key.name}"
    :present(_, verb, age) => "{verb.name.upper_ascii()} {id_at(latest - age)}"
    :correct(_, age, key) => "CORRECT {id_at(latest - age)} {key.name}"
    :reconnect(_) | :restart => ""
  }
}

// Returns the reply, which is empty if the step isn't a request.
fn Server.apply(edit self, step: Step) -> Text {
  match step {
    :allow(connection, _, _)
      | :register(connection, _, _, _)
      | :unregister(connection, _)
      | :request(connection, _, _)
      | :present(connection, _, _)
      | :correct(connection, _, _) => @send(connection, @line_for(step))
    :reconnect(connection) => {
      if @connections.swap_remove(connection) is some(session) { @sessions.end(session) }
      ""
    }
    :restart => {
      @restarts += 1
      @sessions = Sessions("{@restarts}")
      @connections.clear()
      ""
    }
  }
}

// ## Tests

fn expect_agreement(steps: [Step]) {
  var server = Server {}, model = Model {}
  for step in steps {
    server.now += 1s  // so that no two steps have the same time
    expect server.apply(step) == model.apply(step, server.now)

    // Either role may read.
    reader: Connection = if model.slips.size % 2 == 0 { :lou } else { :back }
    expect server.send(reader, "REVIEW") == model.review()
    expect server.send(reader, "CUSTOMERS") == model.customers()
    for client in Client.all {
      expect server.send(reader, "BALANCE {client.name}") == model.balance(client)
      expect server.send(reader, "HISTORY {client.name}") == model.history(client)
      expect server.send(reader, "KEYS {client.name}") == model.keys(client)
    }

    for key in KeyName.all {
      expect server.send(reader, "KEY {key.name}") == model.key(key)
      expect server.send(reader, "COPIES {key.name}") == model.copies(key)
    }

    for slip in model.slips {
      expect server.send(reader, "SHOW {slip.id}") == "OK {slip.record()}"
    }
  }
}

test "any steps in a busy shop agree with the model" (steps: List<Step>) {
  opening: List<Step> = [
    :allow(:lou, :ada, 3),
    :request(:front, :ada, :door),
    :present(:front, :start, 0),
    :request(:back, :ada, :door),
  ]
  expect_agreement(opening + steps)
}

// Generated steps seldom get as far as a dispute by themselves.
test "any steps after a write-off and a dispute agree with the model" (steps: List<Step>) {
  var opening: List<Step> = [:allow(:lou, :ada, 1)]
  for _ in 0..2 {
    opening += [
      :request(:front, :ada, :door),
      :present(:front, :start, 0),
      :restart,
      :present(:lou, :destroy, 0),
    ]
  }

  opening.push(:present(:front, :confirm, 0))
  expect_agreement(opening + steps)
}

// Returns the ways for the latest permission, which is Ada's, to reach each of its stages.
fn paths_to_each_stage() -> List<List<Step>> {
  start: Step = :present(:front, :start, 0)
  abort: Step = :present(:front, :abort, 0)
  destroy: Step = :present(:lou, :destroy, 0)
  dispute: Step = :present(:front, :confirm, 0)
  dismiss: Step = :present(:lou, :dismiss, 0)
  [
    [],
    [:present(:lou, :cancel, 0)],
    [start],
    [start, :restart],
    [start, :request(:front_too, :ada, :door), :reconnect(:front_too)],
    [start, :request(:front_too, :ada, :door), :reconnect(:front)],
    [start, :present(:front_too, :abort, 0)],
    [start, abort],
    [start, abort, :present(:front, :confirm, 0)],
    [start, abort, :present(:lou, :confirm, 0)],
    [start, abort, destroy],
    [start, abort, destroy, :allow(:lou, :ada, 0)],
    [start, abort, destroy, :present(:lou, :confirm, 0)],
    [start, abort, destroy, dispute],
    [start, abort, destroy, :allow(:lou, :ada, 0), dispute],
    [start, abort, destroy, dispute, :present(:lou, :confirm, 0)],
    [start, abort, destroy, dispute, dismiss],
    [start, abort, destroy, dispute, dismiss, :allow(:lou, :ada, 0)],
    [start, abort, destroy, dispute, dismiss, :present(:lou, :confirm, 0)],
    [start, :present(:front, :confirm, 0)],
    [start, :reconnect(:front), destroy],
  ]
}

test "each command from each caller agrees with the model, at each stage of a permission" {
  paths = paths_to_each_stage()
  var steps: List<Step> = [:allow(:lou, :ada, 1), :request(:back, :ada, :door)]
  steps.extend(paths[each(0..paths.size)])

  // No permission has the age 1.
  steps.push(:present(each(Connection.all), each(Verb.all), each(0, 1)))
  steps.push(:request(:back, :ada, :door))
  expect_agreement(steps)
}

test "each registration agrees with the model, whoever has the key and its permissions" {
  var steps: List<Step> = [:allow(:lou, :ada, 3), :request(:front, :ada, :door)]
  if each(false, true) {
    steps += [:allow(:lou, :bo, 1), :request(:front, :bo, :door)]
  }

  if each(false, true) { steps.push(:register(:lou, :door, :ada, 2)) }

  connection: Connection = each(:lou, :front)
  register: Step = :register(connection, :door, each(Client.all), each(0, 1, 2, 3))
  steps += [register, :unregister(connection, :door), :unregister(connection, :door), register]
  expect_agreement(steps)
}

test "each command agrees with the model, at each stage, once the permission's key is registered" {
  paths = paths_to_each_stage()
  var steps: List<Step> = [
    :allow(:lou, :ada, 1),
    :allow(:lou, :bo, 1),
    :request(:back, :ada, :door),
  ]
  steps.extend(paths[each(0..paths.size)])

  // The permission is for the key's owner, for someone else, or for a key that Ada didn't register.
  (key, owner) =
    each((KeyName.door, Client.ada), (KeyName.door, Client.bo), (KeyName.shed, Client.ada))
  steps.push(:register(:lou, key, owner, each(0, 1)))
  steps.push(:present(each(:front, :lou), each(Verb.all), 0))
  for client in Client.all { steps.push(:request(:back, client, :door)) }
  expect_agreement(steps)
}

test "any steps in a shop with a registered key agree with the model" (steps: List<Step>) {
  opening: List<Step> = [
    :allow(:lou, :ada, 3),
    :allow(:lou, :bo, 3),
    :request(:front, :bo, :door),
    :register(:lou, :door, :ada, 2),
    :request(:front, :ada, :door),
    :present(:front, :start, 0),
    :restart,
    :present(:lou, :destroy, 0),
  ]
  expect_agreement(opening + steps)
}

test "each correction agrees with the model, at each stage, whoever has the new key" {
  paths = paths_to_each_stage()
  var steps: List<Step> = [
    :allow(:lou, :ada, 1),
    :allow(:lou, :bo, 1),
    :request(:back, :ada, :door),
  ]
  steps.extend(paths[each(0..paths.size)])
  if each(false, true) {
    steps.push(:register(:lou, :shed, each(Client.all), each(0, 1)))
  }

  // The door is the key that it already has, and no permission has the age 1.
  for key in KeyName.all {
    steps += [:correct(:front, 0, key), :correct(:front, 1, key), :correct(:lou, 1, key)]
    for _ in 0..2 { steps.push(:correct(:lou, 0, key)) }
  }

  expect_agreement(steps)
}

test "each command agrees with the model, at each stage, between a correction and its undoing" {
  paths = paths_to_each_stage()
  var steps: List<Step> = [:allow(:lou, :ada, 1), :request(:back, :ada, :door)]
  steps.extend(paths[each(0..paths.size)])
  steps += [
    :register(:lou, :shed, :ada, each(0, 1)),
    :correct(:lou, 0, :shed),
    :present(each(:front, :lou), each(Verb.all), 0),
    :register(:lou, :door, :ada, 1),
    :correct(:lou, 0, :door),
  ]
  expect_agreement(steps)
}

test "any steps after a correction off another's key agree with the model" (steps: List<Step>) {
  opening: List<Step> = [
    :allow(:lou, :ada, 3),
    :allow(:lou, :bo, 3),
    :request(:front, :bo, :door),
    :request(:front, :ada, :door),
    :request(:front, :ada, :door),
    :register(:lou, :door, :bo, 3),
    :register(:lou, :shed, :ada, 2),
    :correct(:lou, 0, :shed),
  ]
  expect_agreement(opening + steps)
}

test "a corrected permission's start agrees with the model, at each stage, whoever has each name" {
  paths = paths_to_each_stage()
  var steps: List<Step> = [
    :allow(:lou, :ada, 1),
    :allow(:lou, :bo, 1),
    :request(:back, :ada, :door),
  ]
  steps.extend(paths[each(0..paths.size)])
  steps += [:register(:lou, :shed, :ada, 1), :correct(:lou, 0, :shed), :unregister(:lou, :shed)]
  for key in KeyName.all {
    if each(false, true) { steps.push(:register(:lou, key, each(Client.all), 1)) }
  }

  steps += [:present(:front, :start, 0), :unregister(:lou, :door), :present(:front, :start, 0)]
  expect_agreement(steps)
}

test "a disputed cut holds a copy as in the model, whoever it's for and whichever key it has now" {
  client = each(Client.all)
  var steps: List<Step> = [:allow(:lou, :ada, each(1, 2, 3)), :allow(:lou, :bo, 1)]
  for _ in 0..2 {
    steps += [
      :request(:front, client, :door),
      :present(:front, :start, 0),
      :restart,
      :present(:lou, :destroy, 0),
    ]
  }

  steps.push(:present(:front, :confirm, 0))
  if each(false, true) { steps.push(:present(:front, :confirm, 1)) }
  steps += [:register(:lou, :door, :ada, each(0, 1, 2)), :register(:lou, :shed, client, 1)]
  if each(false, true) { steps.push(:correct(:lou, 0, :shed)) }

  steps += [:request(:back, :ada, :door), :request(:back, client, :shed)]
  steps += [:request(:back, :ada, :door), :correct(:lou, 0, :shed)]
  expect_agreement(steps)
}

// ## Restoring a backup
// The model and the list of accepted commands stand for the shop's own notes.

// Returns the words of each line of a listing.
fn Server.rows(edit self, query: Str) -> List<List<Text>> {
  @send(:lou, query).lines()[1..].map(line => line.words().map(word => copy word))
}

// These three follow README.md's steps.

fn Server.cancel_unused(edit self) {
  for row in @rows("CUSTOMERS") {
    if row.has("unused=0") { continue }
    for record in @rows("HISTORY {row[0]}") {
      if record[1] == "unused" { expect @send(:lou, "CANCEL {record[0]}") == "OK" }
    }
  }
}

fn Server.send_again(edit self, accepted: [Text]) {
  for line in accepted {
    if line.cut(' ').0 is "REQUEST" | "START" | "ABORT" | "CANCEL" { continue }
    reply = @send(:lou, line)
    expect reply is "OK" | "ERR unknown_permission" | "ERR canceled" | "ERR not_disputed"
  }
}

fn Server.take_off_missing_copies(edit self, shop: Model) {
  var missing: List<Slip> = []
  for slip in shop.slips {
    if slip.status is not "finished" | "cutting" | "interrupted" | "disputed" { continue }
    shown = @send(:lou, "SHOW {slip.id}")
    if shown.words().list() is ["ERR", _] | [_, _, "canceled" | "destroyed", ..] {
      missing.push(slip)
    }
  }

  for client, allowance in shop.allowances {
    lowered = allowance - missing.count(slip => slip.client == client)
    least = what_counts(@send(:lou, "BALANCE {client.name}"))
    expect @send(:lou, "ALLOW {client.name} {max(lowered, least)}") == "OK"
  }

  for key, card in shop.cards {
    lowered = card.limit - missing.count(slip => slip.key == key)
    least = what_counts(@send(:lou, "KEY {key.name}"))
    expect @send(:lou, "REGISTER {key.name} {card.owner.name} {max(lowered, least)}") == "OK"
  }
}

fn what_counts(reply: Str) -> Int {
  ["finished", "unresolved", "unused"].sum(name => figure(reply, name) else panic("it was refused"))
}

// Returns one of the figures in a reply, or none if it's a refusal.
fn figure(reply: Str, name: Str) -> Int? { (try reply.cut_text(" {name}=").1).cut(' ').0.to_int() }

// A restore should cost the shop its unused permissions, and leave it the same copies to give out.
fn expect_restored(earlier: [Step], later: [Step]) {
  var server = Server {}, shop = Model {}
  for step in earlier { expect server.apply(step) == shop.apply(step, server.now) }
  expect server.apply(:restart) == shop.apply(:restart, server.now)
  var restored = copy server

  var accepted: List<Text> = []
  for step in later {
    line = server.line_for(step)
    reply = server.apply(step)
    expect reply == shop.apply(step, server.now)
    if reply.starts_with("OK") { accepted.push(line) }
  }

  restored.cancel_unused()
  restored.send_again(accepted)
  restored.take_off_missing_copies(shop)

  for edit slip in shop.slips {
    if slip.status == "unused" { slip.status = "canceled" }
    expect restored.send(:front, "START {slip.id}") != "OK"
  }

  for client in Client.all {
    balance = restored.send(:lou, "BALANCE {client.name}")
    expect figure(balance, "available") == figure(shop.balance(client), "available")
  }

  for key in KeyName.all {
    line = restored.send(:lou, "KEY {key.name}")
    expect line.cut_text(" limit=").0 == shop.key(key).cut_text(" limit=").0
    expect figure(line, "available") == figure(shop.key(key), "available")
  }
}

test "a restore frees no copy, wherever in a permission's life the backup was taken" {
  paths = paths_to_each_stage()
  var steps: List<Step> = [
    :allow(:lou, :ada, 3),
    :register(:lou, :door, :ada, 2),
    :request(:back, :ada, :door),
  ]
  steps.extend(paths[each(0..paths.size)])
  if each(false, true) {
    steps += [:register(:lou, :shed, :ada, 1), :correct(:lou, 0, :shed), :unregister(:lou, :door)]
  }

  if each(false, true) { steps.push(:allow(:lou, :ada, 1)) }
  backup_at = each(0..=steps.size)
  expect_restored(steps[..backup_at], steps[backup_at..])
}

test "a restore frees no copy, whatever came before and after" (
  earlier: List<Step>,
  later: List<Step>,
) {
  // Ada's one copy has gone to a second cut, and after the backup the first is disputed.
  opening: List<Step> = [
    :allow(:lou, :ada, 1),
    :register(:lou, :door, :ada, 1),
    :request(:front, :ada, :door),
    :present(:front, :start, 0),
    :restart,
    :present(:lou, :destroy, 0),
    :request(:front, :ada, :door),
    :present(:front, :start, 0),
  ]
  dispute: List<Step> = [:present(:front, :confirm, 1)]
  expect_restored(opening + earlier, dispute + later)
}
