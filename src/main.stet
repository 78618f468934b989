// keycut --listen HOST:PORT
//
// Issues single-use permissions to copy restricted keys. README.md has the settings and the
// protocol.
import cli
import net
import system
import tasks
import uuid
import server/listener
import server/saved_state
import ./sessions { LiveSessions, Sessions }
import ./staff { Staff }
import ./state { database }
import ./talk

data Options is cli.Cli {
  listen: net.Address,  // where stations and locksmiths connect
}

fn serve(address: net.Address, staff: Staff) {
  has_listened = listener.serve(
    address.host,
    address.port,
    talk.options,
    port => Console.line("listening on {address.line_with_port(port)}"),
    connection => talk.handle_connection(edit connection, staff),
    talk.send_goodbye,
  )
  if not has_listened { tasks.quit(1) }
}

fn main() {
  system.private_file_modes()  // so that this machine's other users can't read what it saves
  options = cli.read<Options>("keycut")
  staff = Staff.from_env()
  run = uuid.v4(Random.bytes(16))
  with saved_state.Store = database.open(), LiveSessions = Sessions("{run}") {
    database.upkeep().run(() => serve(options.listen, staff))
  }
}
