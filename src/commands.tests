// Compares the server's replies with a plain model of the shop, which shares no code with it.
import ./queries

type Person = front | back | lou
type Client = ada | bo
type Verb = start | confirm | abort | cancel | destroy
type Small = Int where 0 <= it <= 3

type Step =
  | allow(Person, Client, Small)
  | request(Person, Client)
  | present(Person, Verb, Small)  // The number counts back from the latest permission.
  | reconnect(Person)
  | restart

// ## The model

type Slip { client: Client, status: Text = "unused", station: Person? = none }
type Model { allowances: Map<Client, Int> = Map(), slips: List<Slip> = [] }

fn Model.count(self, client: Client, statuses: [Str]) -> Int {
  @slips.count(slip => slip.client == client and statuses.has(slip.status))
}

fn Model.used(self, client: Client) -> Int {
  @count(client, ["finished", "cutting", "interrupted", "unused"])
}

// Returns whether the step is accepted.
fn Model.apply(edit self, step: Step) -> Bool {
  match step {
    :allow(person, client, copies) => {
      if person != :lou or copies < @used(client) { return false }
      @allowances[client] = copies
    }
    :request(person, client) => {
      allowance = @allowances.get(client) else return false
      if person == :lou or @used(client) >= allowance { return false }
      @slips.push(Slip { client })
    }
    :present(person, verb, age) => {
      if age >= @slips.size { return false }
      edit slip = @slips[@slips.size - 1 - age]
      is_own = slip.station == person
      slip.status = match verb {
        :start if person != :lou and slip.status == "unused" => "cutting"
        :cancel if slip.status is "unused" | "canceled" => "canceled"
        :confirm if is_own and slip.status != "destroyed" => "finished"
        :abort if is_own and slip.status is "cutting" | "interrupted" => "interrupted"
        :destroy if person == :lou and slip.status is "interrupted" | "destroyed" => "destroyed"
        else => return false
      }

      if verb is :start { slip.station = person }
    }
    :reconnect(_) | :restart => for edit slip in @slips {
      is_affected = if step is :reconnect(person) { slip.station == person } else { true }
      if is_affected and slip.status == "cutting" { slip.status = "interrupted" }
    }
  }

  true
}

fn Model.balance(self, client: Client) -> Text {
  allowance = @allowances.get(client) else return "ERR unknown_customer"
  "OK allowance={allowance} finished={@count(client, ["finished"])} "
    + "unresolved={@count(client, ["cutting", "interrupted"])} "
    + "unused={@count(client, ["unused"])} available={allowance - @used(client)}"
}

// ## The real code, with no network or disk

type Server {
  state: State = State.new(),
  sessions: Sessions = Sessions("0"),
  connections: Map<Person, SessionId> = Map(),
  restarts: Int = 0,
}

fn id_at(position: Int) -> Text {
  if position < 0 { "f".repeat(32) } else { position.zero_pad(32) }
}

fn Server.send(edit self, person: Person, line: Str) -> Text {
  if not @connections.has(person) { @connections[person] = @sessions.begin() }
  context = Context {
    caller: Caller { role: if person == :lou { :locksmith } else { :station }, name: person.name },
    session: @connections[person],
    sessions: @sessions,
    now: Moment.epoch(),
    new_id: id_at(@state.permissions.size()),
  }

  match protocol.parse(line) {
    :command(command) => run(edit @state, command, context)
    :query(query) => queries.run(@state, @sessions, query)
  } catch reason {
    "ERR {reason.name}"
  }
}

fn Server.apply(edit self, step: Step) -> Bool {
  reply = match step {
    :allow(person, client, copies) => @send(person, "ALLOW {client.name} {copies}")
    :request(person, client) => @send(person, "REQUEST {client.name} door")
    :present(person, verb, age) => {
      @send(person, "{verb.name.upper_ascii()} {id_at(@state.permissions.size() - 1 - age)}")
    }
    :reconnect(person) => {
      if @connections.swap_remove(person) is some(session) { @sessions.end(session) }
      return true
    }
    :restart => {
      @restarts += 1
      @sessions = Sessions("{@restarts}")
      @connections.clear()
      return true
    }
  }

  reply.starts_with("OK")
}

// ## Tests

fn expect_agreement(steps: [Step]) {
  var server = Server {}, model = Model {}
  for step in steps {
    expect server.apply(step) == model.apply(step)
    for client in Client.all {
      expect server.send(:lou, "BALANCE {client.name}") == model.balance(client)
    }

    for position, slip in model.slips {
      id = id_at(position)
      expect server.send(:lou, "SHOW {id}").starts_with("OK {id} {slip.status} {slip.client.name} ")
    }
  }
}

test "any steps in a busy shop agree with the model" (steps: List<Step>) {
  opening: List<Step> = [
    :allow(:lou, :ada, 3),
    :request(:front, :ada),
    :present(:front, :start, 0),
    :request(:back, :ada),
  ]
  expect_agreement(opening + steps)
}

test "each command from each caller agrees with the model, at each stage of a permission" {
  start: Step = :present(:front, :start, 0)
  paths: List<List<Step>> = [
    [],
    [:present(:lou, :cancel, 0)],
    [start],
    [start, :restart],
    [start, :present(:front, :abort, 0)],
    [start, :present(:front, :confirm, 0)],
    [start, :reconnect(:front), :present(:lou, :destroy, 0)],
  ]

  var steps: List<Step> = [:allow(:lou, :ada, 1), :request(:back, :ada)]
  steps.extend(paths[each(0..paths.size)])
  steps.push(:present(each(Person.all), each(Verb.all), 0))
  steps.push(:request(:back, :ada))
  expect_agreement(steps)
}
