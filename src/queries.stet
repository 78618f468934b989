// Answers the requests that only read. Both roles may make them.
import ./permissions { Permission, PermissionId, Stamp }
import ./protocol { Query }
import ./refusal { Refusal }
import ./sessions { Sessions }
import ./state { Customer, State }

const page_size = 100

// Returns the reply.
pub fn run(state: State, sessions: Sessions, query: Query) -> Text {
  match query {
    :ping => "OK"
    :balance(customer) => balance(state.customer(customer))
    :show(id) => "OK {describe(id, state.permission(id), sessions)}"
    :history(customer, after) => {
      if not state.customers.has(customer) { fail Refusal.unknown_customer }
      rows = state.permissions.all_with_key(it => it.customer, customer).after(after)
      page(rows.limit(page_size + 1).to_list(), sessions)
    }
    :review(after) => {
      rows = state.permissions.all_by(it => it.unresolved).after(after)
      page(rows.limit(page_size + 1).to_list(), sessions)
    }
  }
}

fn balance(customer: Customer) -> Text {
  Customer { allowance, usage } = customer
  counts = "finished={usage.finished} unresolved={usage.unresolved} unused={usage.unused}"
  "OK allowance={allowance} {counts} available={allowance - usage.total()}"
}

// A row beyond the page's size isn't sent, and only shows that there are more.
fn page(rows: [(PermissionId, Permission)], sessions: Sessions) -> Text {
  shown = rows.first_items(page_size)
  var reply = "OK {shown.size} {if rows.size > page_size { "more" } else { "end" }}"
  for (id, permission) in shown { reply.add("\n{describe(id, permission, sessions)}") }
  reply
}

fn describe(id: PermissionId, permission: Permission, sessions: Sessions) -> Text {
  later_steps = match permission.stage {
    :unused => ""
    :canceled(cancellation) => step("canceled", cancellation)
    :started(start, _) | :aborted(start) => step("started", start)
    :finished(start, confirmation) => step("started", start) + step("confirmed", confirmation)
    :destroyed(start, destruction) => step("started", start) + step("destroyed", destruction)
  }

  summary = "{id} {permission.status(sessions).name} {permission.customer} {permission.key}"
  summary + step("issued", permission.issued) + later_steps
}

fn step(label: Str, stamp: Stamp) -> Text { " {label}={stamp.by}@{stamp.at}" }
