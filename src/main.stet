// keycut --listen HOST:PORT
//
// Issues single-use permissions to copy restricted keys. README.md has the settings and the
// protocol.
import cli
import net
import system
import tasks
import uuid
import server/listener
import server/saved_state
import ./commands
import ./sessions { LiveSessions, Session, Sessions }
import ./staff { Staff }
import ./state { database }
import ./talk

// A stranger can neither read the records nor change them.
claim before saved_state.Database.state(_) inside talk.handle_connection {
  Staff.identify returned _
}

claim before saved_state.Database.change(_, _, _) inside talk.handle_connection {
  Staff.identify returned _
}

// Each command is run for whoever logged in on its connection, and in that connection's session.
claim before commands.run(_, _, context) inside talk.handle_connection {
  Staff.identify returned context.caller
    and any Session.new() returned session { session.id == context.session }
}

data Options is cli.Cli {
  listen: net.Address,  // where stations and locksmiths connect
}

fn serve(address: net.Address, staff: Staff) {
  has_listened = listener.serve(
    address.host,
    address.port,
    talk.options,
    port => Console.line("listening on {address.line_with_port(port)}"),
    connection => talk.handle_connection(edit connection, staff),
    talk.send_goodbye,
  )
  if not has_listened { tasks.quit(1) }
}

fn main() {
  system.private_file_modes()  // so that this machine's other users can't read what it saves
  options = cli.read<Options>("keycut")
  staff = Staff.from_env()
  run = uuid.v4(Random.bytes(16))
  with saved_state.Store = database.open(), LiveSessions = Sessions("{run}") {
    database.upkeep().run(() => serve(options.listen, staff))
  }
}
