// Takes the real parser, commands and queries through the model's steps, with no network or disk.
import /src/commands { Context }
import /src/protocol
import /src/queries
import /src/sessions { SessionId, Sessions }
import /src/staff { Caller }
import /src/state { State }
import ./steps { Connection, id_at, Step }

pub type Server {
  state: State = State.new(),
  sessions: Sessions = Sessions("0"),
  connections: Map<Connection, SessionId> = Map(),
  restarts: Int = 0,
  pub now: Moment = Moment.epoch(),
}

pub fn Server.new() -> Server { Server {} }

pub fn Server.send(edit self, connection: Connection, line: Str) -> Text {
  person = connection.person
  if not @connections.has(connection) { @connections[connection] = @sessions.begin() }
  context = Context {
    caller: Caller { role: if person == :lou { :locksmith } else { :station }, name: person.name },
    session: @connections[connection],
    sessions: @sessions,
    now: @now,
    new_id: id_at(@state.permissions.size()),
  }

  match protocol.parse(line) {
    :command(command) => commands.run(edit @state, command, context).reply()
    :query(query) => queries.run(@state, @sessions, query)
  } catch reason {
    "ERR {reason.name}"
  }
}

// Returns the line that a step sends, which is empty if it isn't a request.
pub fn Server.line_for(self, step: Step) -> Text {
  latest = @state.permissions.size() - 1
  match step {
    :allow(_, customer, copies) => "ALLOW {customer.name} {copies}"
    :register(_, key, customer, limit) => "REGISTER {key.name} {customer.name} {limit}"
    :unregister(_, key) => "UNREGISTER {key.name}"
    :request(_, customer, key) => "REQUEST {customer.name} {key.name}"
    :present(_, verb, age) => "{verb.name.upper_ascii()} {id_at(latest - age)}"
    :correct(_, age, key) => "CORRECT {id_at(latest - age)} {key.name}"
    :reconnect(_) | :restart => ""
  }
}

// Returns the reply, which is empty if the step isn't a request.
pub fn Server.apply(edit self, step: Step) -> Text {
  match step {
    :allow(connection, _, _)
      | :register(connection, _, _, _)
      | :unregister(connection, _)
      | :request(connection, _, _)
      | :present(connection, _, _)
      | :correct(connection, _, _) => @send(connection, @line_for(step))
    :reconnect(connection) => {
      if @connections.swap_remove(connection) is some(session) { @sessions.end(session) }
      ""
    }
    :restart => {
      @restarts += 1
      @sessions = Sessions("{@restarts}")
      @connections.clear()
      ""
    }
  }
}
