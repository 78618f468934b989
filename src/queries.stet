// Answers the requests that only read. Both roles may make them.
import ./names { Name }
import ./protocol { Query }
import ./state { State }

// Returns the reply.
pub fn run(state: State, query: Query) -> Text {
  match query {
    :balance(customer) => balance(state, customer)
  }
}

fn balance(state: State, customer: Name) -> Text {
  allowance = state.allowance(customer)
  usage = state.usage(customer)
  counts = "finished={usage.finished} unresolved={usage.unresolved} unused={usage.unused}"
  "OK allowance={allowance} {counts} available={allowance - usage.total()}"
}
