// Handles one connection. A command gets its reply only once its change is safely on disk.
import error
import net
import tasks
import server/listener
import server/rules
import server/saved_state
import ./commands { Context, Outcome }
import ./protocol
import ./queries
import ./refusal { Refusal }
import ./sessions { LiveSessions, Session, SessionId }
import ./staff { Caller, Staff }
import ./state { database, State }

const max_line_size = 1_024
const login_timeout = 30s

pub const options: listener.Options = listener.Options {
  idle_timeout: 5m,
  request_read_timeout: 30s,
  shutdown_timeout: 4s,
  files_per_connection: 0,
}

pub fn handle_connection(edit connection: listener.Connection, staff: Staff) {
  // A connection has no way to change the records but `save`.
  claim never uses saved_state.Store except [save, saved_state.Database.state]

  caller = log_in(edit connection, staff) catch Refusal(reason) {
    return connection.send("ERR {reason.name}\n")
  }

  connection.send("OK {caller.name}\n")
  serve_requests(edit connection, caller)
}

fn log_in(edit connection: listener.Connection, staff: Staff) -> Caller {
  connection.idle_timeout = login_timeout
  connection.mark_idle()
  line = connection.read_line(max_line_size)
  connection.idle_timeout = options.idle_timeout

  (role, token) = protocol.parse_login(line) else fail Refusal.login_required
  staff.identify(connection.socket, role, token)
}

fn serve_requests(edit connection: listener.Connection, caller: Caller) {
  // A request is only answered with OK if `respond` succeeded, and then with just what it returned.
  claim before listener.Connection.send(_, bytes) {
    bytes.starts_with("ERR ") or (last respond returned reply and bytes == "{reply}\n".bytes)
  }

  session = Session()
  loop {
    connection.mark_idle()  // A shutdown doesn't wait for a connection that is between requests.
    line = connection.read_line(max_line_size)
    reply = respond(line, caller, session.id) catch e {
      match e {
        // The client may be speaking another protocol, so its later lines mustn't run as commands.
        Refusal(:unknown_command) => return connection.send("ERR unknown_command\n")
        Refusal(reason) => "ERR {reason.name}"
        error.Error(failure) => {
          Log.line("can't save a change: {failure}")
          if failure.had_no_effect() { "ERR not_saved" } else { "ERR maybe_saved" }
        }
      }
    }

    connection.send("{reply}\n")
  }
}

fn respond(line: [u8], caller: Caller, session: SessionId) -> Text {
  // A command succeeds only if that very command was saved, and gets the reply to its outcome.
  claim before save(command, _, _) { protocol.parse(line) returned :command(command) }
  claim if succeeds {
    after protocol.parse(_) returned :command(_) {
      any save(_, _, _) returned outcome { result == outcome.reply() }
    }
  }

  match protocol.parse(line) {
    :query(query) => queries.run(database.state(), LiveSessions.snapshot(), query)
    :command(command) => {
      outcome = save(command, caller, session)
      if outcome is :too_late(id) {
        Log.line("warning: {caller.name} confirmed {id}, whose blank is recorded as destroyed")
      }

      outcome.reply()
    }
  }
}

// Checks and carries out the command in one change, so that nothing can come between the two.
fn save(command: protocol.Command, caller: Caller, session: SessionId) -> Outcome {
  // The outcome is the command's own, and comes only once the store has said that it's on disk.
  claim if succeeds {
    saved_state.Database<State>.change<Outcome> returned result
      and commands.run(_, command, _) returned result
  }

  // It makes no other change.
  claim saved_state.Database.change.calls.size <= 1

  // The command is told who is really connected.
  claim before commands.run(_, _, context) {
    any LiveSessions.snapshot() returned live { identical(live, context.sessions) }
  }

  sessions = LiveSessions.snapshot()
  database.change(rules.no_caller(), (state, tx) => {
    claim before commands.run(_, _, given) { given.now == old tx.now }

    // The records change by what this command does to them, no more and no less. So the claims on
    // `commands.run` hold of what's saved.
    claim before commands.run(found, given, _) { identical(found, old state) and given == command }
    claim if succeeds {
      any commands.run(left, _, _) returned _ { identical(left, state) }
    }

    context = Context { caller, session, sessions, now: tx.now, new_id: tx.new_id() }
    commands.run(edit state, command, context)
  })
}

pub fn send_goodbye(socket: net.Conn, reason: listener.EndReason) {
  match reason {
    :full => _ = Net.write(socket, "BYE full\n")
    :idle => _ = Net.write(socket, "BYE idle\n")
    :draining => _ = Net.write(socket, "BYE stopping\n")
    :too_long => _ = Net.write(socket, "BYE too_long\n")
    :stopped(_) | :closed | :aborted => {}
  }
}
