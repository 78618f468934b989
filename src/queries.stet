// Answers the requests that only read. Both roles may make them.
import ./names { Name }
import ./permissions { Permission, PermissionId, Stamp }
import ./protocol { Query }
import ./sessions { Sessions }
import ./state { State }

// Returns the reply.
pub fn run(state: State, sessions: Sessions, query: Query) -> Text {
  match query {
    :ping => "OK"
    :balance(customer) => balance(state, customer)
    :show(id) => "OK {describe(id, state.permission(id), sessions)}"
  }
}

fn balance(state: State, customer: Name) -> Text {
  allowance = state.allowance(customer)
  usage = state.usage(customer)
  counts = "finished={usage.finished} unresolved={usage.unresolved} unused={usage.unused}"
  "OK allowance={allowance} {counts} available={allowance - usage.total()}"
}

fn describe(id: PermissionId, permission: Permission, sessions: Sessions) -> Text {
  later_steps = match permission.stage {
    :unused => ""
    :canceled(cancellation) => step("canceled", cancellation)
    :started(start, _) | :aborted(start) => step("started", start)
    :finished(start, confirmation) => step("started", start) + step("confirmed", confirmation)
    :destroyed(start, destruction) => step("started", start) + step("destroyed", destruction)
  }

  summary = "{id} {permission.status(sessions).name} {permission.customer} {permission.key}"
  summary + step("issued", permission.issued) + later_steps
}

fn step(label: Str, stamp: Stamp) -> Text { " {label}={stamp.by}@{stamp.at}" }
