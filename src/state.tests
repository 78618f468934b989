// These tests break each rule in `State.rules` on purpose, which the commands never do.
import ./sessions { SessionId }

fn stamp(by: Name) -> Stamp { Stamp { by, at: Moment.epoch() } }

fn started_by(station: Name) -> Permission {
  var permission = Permission("ada", "door", stamp("front"))
  permission.start(stamp(station), SessionId { run: "", number: 0 })
  permission
}

// Returns the rule that this edit breaks. Ada begins with two copies allowed, and one cut started.
fn broken_by(make_edit: fn(edit State) fails Refusal) -> Text {
  var before = State.new()
  before.set_allowance("ada", 2)
  before.issue("cut", "ada", "door", stamp("front"))
  before.advance("cut", permission => { permission = started_by("front") })

  var after = copy before, tx = saved_state.fake_tx("", Moment.epoch())
  make_edit(edit after)
  saved_state.run_rules(before, after, edit tx)
  if tx.broken_rule is some(rule) { "{rule.text()}" } else { "" }
}

test "a fair change breaks no rule" {
  expect broken_by(state => state.issue("next", "ada", "door", stamp("back"))) == ""
}

test "a cut can't be undone, started again or removed" {
  rule = "a permission only moves forward"
  unused = Permission("ada", "door", stamp("front"))
  expect broken_by(state => state.permissions.put("cut", unused)) == rule
  expect broken_by(state => state.permissions.put("cut", started_by("back"))) == rule
  expect broken_by(state => state.permissions.remove("cut")) == rule
}

test "an allowance can't drop below what's in use" {
  customer = Customer { allowance: 0, usage: Usage { unresolved: 1 } }
  expect broken_by(state => state.customers.put("ada", customer))
    == "nobody is over their allowance"
}

test "a cut can't be left out of its customer's usage" {
  customer = Customer { allowance: 2, usage: Usage {} }
  expect broken_by(state => state.customers.put("ada", customer))
    == "a customer's usage matches their permissions"
}
