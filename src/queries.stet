// Answers the requests that only read. Both roles may make them.
import ./names { Name }
import ./permissions { Correction, Permission, PermissionId, Stamp }
import ./protocol { Query }
import ./refusal { Refusal }
import ./sessions { Sessions }
import ./state { Customer, has_open_dispute, Registration, State, Usage }

const page_size = 100

type Row = (PermissionId, Permission)
type KeyRow = (Name, Registration)
type CustomerRow = (Name, Customer)

// Returns the reply.
pub fn run(state: State, sessions: Sessions, query: Query) -> Text {
  match query {
    :ping => "OK"
    :balance(customer) => "OK {balance(state, customer, state.customer(customer))}"
    :customers(after) => {
      rows = customer_rows(state, after)
      page(rows, ((name, customer)) => "{name} {balance(state, name, customer)}")
    }
    :show(id) => "OK {describe(id, state.permission(id), sessions)}"
    :history(customer, after) => {
      if not state.customers.has(customer) { fail Refusal.unknown_customer }
      permission_page(history_rows(state, customer, after), sessions)
    }
    :review(after) => permission_page(review_rows(state, after), sessions)
    :key(key) => "OK {describe_key(state, key, state.registration(key))}"
    :keys(customer, after) => {
      if not state.customers.has(customer) { fail Refusal.unknown_customer }
      rows = key_rows(state, customer, after)
      page(rows, ((key, registration)) => describe_key(state, key, registration))
    }
    :copies(key, after) => permission_page(copies_rows(state, key, after), sessions)
  }
}

// Whether an id or a name is in the stretch that a page's rows cover, which begins after `after`.
// It runs to the end of the records, unless there are enough rows to show that there are more.
spec fn is_covered<V: Exact>(id: Text, after: Text?, rows: [(Text, V)]) -> Bool {
  (after is none or (after is some(cursor) and id > cursor))
    and (rows.size <= page_size or id <= rows[rows.size - 1].0)
}

spec fn needs_review(permission: Permission) -> Bool {
  permission.stage is :started(_, _) | :aborted(_) or has_open_dispute(permission)
}

fn review_rows(state: State, after: PermissionId?) -> List<Row> {
  // A review has only unresolved and disputed cuts, and hides none of them from the locksmith.
  claim every row in result {
    state.permissions.row(row.0) == row.1 and needs_review(row.1)
  }

  claim every id: PermissionId {
    if state.permissions.row(id) is some(permission)
        and needs_review(permission)
        and is_covered(id, after, result) {
      any row in result { row.0 == id }
    }
  }

  state.permissions.all_by(it => it.to_review).after(after).limit(page_size + 1).to_list()
}

fn history_rows(state: State, customer: Name, after: PermissionId?) -> List<Row> {
  // A history has only that customer's permissions, and leaves none out.
  claim every row in result {
    state.permissions.row(row.0) == row.1 and row.1.customer == customer
  }

  claim every id: PermissionId {
    if state.permissions.row(id)?.customer == customer and is_covered(id, after, result) {
      any row in result { row.0 == id }
    }
  }

  rows = state.permissions.all_with_key(it => it.customer, customer).after(after)
  rows.limit(page_size + 1).to_list()
}

fn copies_rows(state: State, key: Name, after: PermissionId?) -> List<Row> {
  // This has only that key's permissions, and leaves none out, whichever customer they're for.
  claim every row in result { state.permissions.row(row.0) == row.1 and row.1.key == key }

  claim every id: PermissionId {
    if state.permissions.row(id)?.key == key and is_covered(id, after, result) {
      any row in result { row.0 == id }
    }
  }

  state.permissions.all_with_key(it => it.key, key).after(after).limit(page_size + 1).to_list()
}

fn key_rows(state: State, customer: Name, after: Name?) -> List<KeyRow> {
  // This has only that customer's keys, and leaves none out.
  claim every row in result {
    state.registrations.row(row.0) == row.1 and row.1.owner == customer
  }

  claim every key: Name {
    if state.registrations.row(key)?.owner == customer and is_covered(key, after, result) {
      any row in result { row.0 == key }
    }
  }

  rows = state.registrations.all_with_key(it => it.owner, customer).after(after)
  rows.limit(page_size + 1).to_list()
}

fn customer_rows(state: State, after: Name?) -> List<CustomerRow> {
  // This has only real customers, and leaves none out.
  claim every row in result { state.customers.row(row.0) == row.1 }

  claim every name: Name {
    if state.customers.row(name) is not none and is_covered(name, after, result) {
      any row in result { row.0 == name }
    }
  }

  state.customers.all().after(after).limit(page_size + 1).to_list()
}

fn balance(state: State, name: Name, customer: Customer) -> Text {
  Customer { allowance, usage } = customer
  "allowance={allowance} {counts(usage)} available={state.available(name, customer)}"
}

fn describe_key(state: State, key: Name, registration: Registration) -> Text {
  Registration { owner, limit, registered } = registration
  customer = state.customers.get(owner) else panic("customers are never removed")
  usage = state.key_usage(key)
  available = min(state.available_for_key(key, limit), state.available(owner, customer))
  summary = "{key} {owner} limit={limit} {counts(usage)} available={available}"
  summary + step("registered", registered)
}

fn counts(usage: Usage) -> Text {
  "finished={usage.finished} unresolved={usage.unresolved} unused={usage.unused}"
}

// A row beyond the page's size isn't sent, and only shows that there are more.
fn page<T>(rows: [T], describe_row: fn(T) -> Text) -> Text {
  shown = rows.first_items(page_size)
  var reply = "OK {shown.size} {if rows.size > page_size { "more" } else { "end" }}"
  for row in shown { reply.add("\n{describe_row(row)}") }
  reply
}

fn permission_page(rows: [Row], sessions: Sessions) -> Text {
  page(rows, ((id, permission)) => describe(id, permission, sessions))
}

fn describe(id: PermissionId, permission: Permission, sessions: Sessions) -> Text {
  later_steps = match permission.stage {
    :unused => ""
    :canceled(cancellation) => step("canceled", cancellation)
    :started(start, _) | :aborted(start) => step("started", start)
    :finished(start, confirmation) => {
      overruled = permission.overruled_destruction.map(it => write_off(it, permission)) else ""
      step("started", start) + overruled + step("confirmed", confirmation)
    }
    :destroyed(start, destruction) => step("started", start) + write_off(destruction, permission)
  }

  summary = "{id} {permission.status(sessions).name} {permission.customer} {permission.key}"
  correction = permission.correction.map(describe_correction) else ""
  summary + step("issued", permission.issued) + later_steps + correction
}

fn describe_correction(correction: Correction) -> Text {
  step("corrected", correction.corrected) + " was={correction.requested_key}"
}

// A destruction, and any dispute and dismissal that followed it.
fn write_off(destruction: Stamp, permission: Permission) -> Text {
  var steps = step("destroyed", destruction)
  if permission.dispute is some(dispute) { steps.add(step("disputed", dispute)) }
  if permission.dismissal is some(dismissal) { steps.add(step("dismissed", dismissal)) }
  steps
}

fn step(label: Str, stamp: Stamp) -> Text { " {label}={stamp.by}@{stamp.at}" }
