// Carries out the requests that change the records, and decides who may make each.
import ./permissions { PermissionId, Stamp }
import ./protocol { Command }
import ./refusal { Refusal }
import ./sessions { SessionId, Sessions }
import ./staff { Caller, Role }
import ./state { State }

// What a command has to know besides the records.
pub data Context {
  caller: Caller,
  session: SessionId,
  sessions: Sessions,
  now: Moment,
  new_id: PermissionId,
}

table may_run(command: Command, role: Role) -> Bool {
  :allow(_, _)   | :locksmith => true
  :destroy(_)    | :locksmith => true
  :request(_, _) | :station   => true
  :start(_)      | :station   => true
  :confirm(_)    | :station   => true
  :abort(_)      | :station   => true
  :cancel(_)     | _          => true
  _              | _          => false
}

// Returns the reply.
pub fn run(edit state: State, command: Command, context: Context) -> Text {
  if not may_run(command, context.caller.role) { fail Refusal.forbidden }

  stamp = Stamp { by: context.caller.name, at: context.now }
  match command {
    :allow(customer, allowance) => state.set_allowance(customer, allowance)
    :request(customer, key) => {
      state.issue(context.new_id, customer, key, stamp)
      return "OK {context.new_id}"
    }
    :cancel(id) => state.advance(id, permission => permission.cancel(stamp))
    :start(id) => state.advance(id, permission => permission.start(stamp, context.session))
    :confirm(id) => state.advance(id, permission => permission.confirm(stamp))
    :abort(id) => state.advance(id, permission => permission.abort(stamp.by))
    :destroy(id) => state.advance(id, permission => permission.destroy(stamp, context.sessions))
  }

  "OK"
}
