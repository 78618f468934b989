// Carries out the requests that change the records, and decides who may make each.
import ./names { Name }
import ./permissions { PermissionId, Stage, Stamp }
import ./protocol { Command }
import ./refusal { Refusal }
import ./sessions { SessionId, Sessions }
import ./staff { Caller, Role }
import ./state { State }

// What a command has to know besides the records.
pub data Context {
  caller: Caller,
  session: SessionId,
  sessions: Sessions,
  now: Moment,
  new_id: PermissionId,
}

table may_run(command: Command, role: Role) -> Bool {
  :allow(_, _)   | :locksmith => true
  :destroy(_)    | :locksmith => true
  :request(_, _) | :station   => true
  :start(_)      | :station   => true
  :confirm(_)    | :station   => true
  :abort(_)      | :station   => true
  :cancel(_)     | _          => true
  _              | _          => false
}

spec fn stage_of(state: State, id: PermissionId) -> Stage? { state.permissions.row(id)?.stage }

spec fn allowance_of(state: State, name: Name) -> Int {
  state.customers.row(name)?.allowance else 0
}

spec fn is_interrupted(stage: Stage?, sessions: Sessions) -> Bool {
  match stage {
    some(:started(_, session)) => sessions.has_ended(session)
    some(:aborted(_)) => true
    else => false
  }
}

spec fn may_have_made_a_key(stage: Stage?) -> Bool {
  stage is some(:started(_, _) | :aborted(_) | :finished(_, _))
}

// Returns the reply.
pub fn run(edit state: State, command: Command, context: Context) -> Text {
  spec is_station = context.caller.role is :station
  spec is_locksmith = context.caller.role is :locksmith

  // A station gets a permission exactly when the customer has a copy left.
  claim if command is :request(name, _) and (old state).is_valid() {
    succeeds == (is_station and (old state).counted(name) < allowance_of(old state, name))
  }

  // That permission is recorded against the customer who was named.
  claim if command is :request(name, _) and succeeds {
    state.permissions.row(context.new_id)?.customer == name
      and stage_of(state, context.new_id) is some(:unused)
  }

  // A station may start a cut exactly when the permission is unused, and that uses it up.
  claim if command is :start(id) {
    succeeds == (is_station and stage_of(old state, id) is some(:unused))
      and (fails or stage_of(state, id) is some(:started(_, _)))
  }

  // A cut stops counting only when it's interrupted and a locksmith destroys that very blank.
  claim every id: PermissionId {
    if may_have_made_a_key(stage_of(old state, id))
        and not may_have_made_a_key(stage_of(state, id)) {
      command == :destroy(id)
        and is_locksmith
        and is_interrupted(stage_of(old state, id), context.sessions)
    }
  }

  // A locksmith can always do that.
  claim if command is :destroy(id)
      and is_locksmith
      and is_interrupted(stage_of(old state, id), context.sessions) {
    succeeds and stage_of(state, id) is some(:destroyed(_, _))
  }

  // Only a locksmith changes an allowance.
  claim if not is_locksmith {
    every name: Name { allowance_of(state, name) == allowance_of(old state, name) }
  }

  if not may_run(command, context.caller.role) { fail Refusal.forbidden }

  stamp = Stamp { by: context.caller.name, at: context.now }
  match command {
    :allow(customer, allowance) => state.set_allowance(customer, allowance)
    :request(customer, key) => {
      state.issue(context.new_id, customer, key, stamp)
      return "OK {context.new_id}"
    }
    :cancel(id) => state.advance(id, permission => permission.cancel(stamp))
    :start(id) => state.advance(id, permission => permission.start(stamp, context.session))
    :confirm(id) => state.advance(id, permission => permission.confirm(stamp))
    :abort(id) => state.advance(id, permission => permission.abort(stamp.by))
    :destroy(id) => state.advance(id, permission => permission.destroy(stamp, context.sessions))
  }

  "OK"
}
