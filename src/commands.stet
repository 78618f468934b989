// Carries out the requests that change the records, and decides who may make each.
import ./protocol { Command }
import ./refusal { Refusal }
import ./staff { Caller, Role }
import ./state { State }

table may_run(command: Command, role: Role) -> Bool {
  :allow(_, _) | :locksmith => true
  _            | _          => false
}

// Returns the reply.
pub fn run(edit state: State, command: Command, caller: Caller) -> Text {
  if not may_run(command, caller.role) { fail Refusal.forbidden }

  match command {
    :allow(customer, allowance) => state.set_allowance(customer, allowance)
  }

  "OK"
}
