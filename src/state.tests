// These tests break each rule in `State.rules` on purpose, which the commands never do.

fn stamp(by: Name, after: Duration = 0s) -> Stamp { Stamp { by, at: Moment.epoch() + after } }

fn started_by(station: Name) -> Permission {
  var permission = Permission("ada", "door", stamp("front"))
  permission.start(stamp(station), SessionId { run: "", number: 0 })
  permission
}

// Returns the rule that this edit breaks. Ada begins with two copies allowed, and one cut started.
fn broken_by(make_edit: fn(edit State) fails Refusal) -> Text {
  var before = State.new()
  before.set_allowance("ada", 2)
  before.issue("cut", "ada", "door", stamp("front"))
  before.start("cut", stamp("front"), SessionId { run: "", number: 0 })
  broken_from(before, make_edit)
}

fn broken_from(before: State, make_edit: fn(edit State) fails Refusal) -> Text {
  var after = copy before, tx = saved_state.fake_tx("", Moment.epoch())
  make_edit(edit after)
  saved_state.run_rules(before, after, edit tx)
  if tx.broken_rule is some(rule) { "{rule.text()}" } else { "" }
}

test "a fair change breaks no rule" {
  expect broken_by(state => state.issue("next", "ada", "door", stamp("back"))) == ""
}

test "a cut can't be undone, started again or removed" {
  rule = "a permission only moves forward"
  unused = Permission("ada", "door", stamp("front"))
  expect broken_by(state => state.permissions.put("cut", unused)) == rule
  expect broken_by(state => state.permissions.put("cut", started_by("back"))) == rule
  expect broken_by(state => state.permissions.remove("cut")) == rule
}

test "a permission's customer, key and issue can't be rewritten" {
  var forgery = each(
    Permission("bo", "door", stamp("front")),
    Permission("ada", "safe", stamp("front")),
    Permission("ada", "door", stamp("back")),
    Permission("ada", "door", stamp("front", after: 1ms)),
  )
  forgery.start(stamp("front"), SessionId { run: "", number: 0 })
  if each(false, true) { forgery.confirm(stamp("front")) }  // nor along with a fair step

  expect broken_by(state => state.permissions.put("cut", forgery))
    == "a permission only moves forward"
}

// Returns a permission that has taken these steps. One with a * is a second later, and `start#` is
// on another connection. A key's name is a correction to that key.
fn after_steps(steps: Str) -> Permission {
  var permission = Permission("ada", "door", stamp("front"))
  for step in steps.words() {
    signed = stamp("front", after: if step.ends_with("*") { 1s } else { 0s })
    match step.trim_suffix("*") {
      "cancel" => permission.cancel(signed)
      "start" => permission.start(signed, SessionId { run: "old", number: 0 })
      "start#" => permission.start(signed, SessionId { run: "old", number: 1 })
      "abort" => permission.abort("front")
      "confirm" | "dispute" => permission.confirm(signed)
      "destroy" => permission.destroy(signed, Sessions("new"))
      "dismiss" => permission.dismiss(signed)
      "overrule" => permission.confirm_as_locksmith(signed, Sessions("new"))
      "door" | "shed" | "gate" => {
        permission.correct(Name(step.trim_suffix("*")), signed, Sessions("new"))
      }
      else => panic("there's no such step")
    }
  }

  permission
}

test "these are the only ways for a permission to move" {
  // Each history is followed by those that may replace it.
  moves: List<(Text, List<Text>)> = [
    ("", ["cancel", "cancel*", "start", "start*", "start#"]),
    ("cancel", []),
    ("cancel*", []),
    (
      "start",
      ["start abort", "start confirm", "start confirm*", "start destroy", "start destroy*"],
    ),
    (
      "start#",
      ["start abort", "start confirm", "start confirm*", "start destroy", "start destroy*"],
    ),
    ("start*", ["start* confirm"]),
    ("start abort", ["start confirm", "start confirm*", "start destroy", "start destroy*"]),
    ("start confirm", []),
    ("start confirm*", []),
    ("start* confirm", []),
    (
      "start destroy",
      [
        "start destroy overrule",
        "start destroy overrule*",
        "start destroy dispute",
        "start destroy dispute*",
      ],
    ),
    ("start destroy*", ["start destroy* overrule"]),
    ("start destroy overrule", []),
    ("start destroy overrule*", []),
    ("start destroy* overrule", []),
    (
      "start destroy dispute",
      [
        "start destroy dispute overrule",
        "start destroy dispute dismiss",
        "start destroy dispute dismiss*",
      ],
    ),
    ("start destroy dispute*", []),
    ("start destroy dispute overrule", []),
    ("start destroy dispute dismiss", ["start destroy dispute dismiss overrule"]),
    ("start destroy dispute dismiss*", []),
    ("start destroy dispute dismiss overrule", []),
  ]
  for (from, allowed) in moves {
    expect is_step_forward(none, after_steps(from)) == from.is_empty()
    expect not is_step_forward(after_steps(from), none)
    for (to, _) in moves {
      expect is_step_forward(after_steps(from), after_steps(to)) == (to == from or allowed.has(to))
    }
  }
}

test "a correction takes no step, and no step loses or rewrites a correction" {
  (from, to, is_allowed) = each(
    ("", "shed", true),
    ("shed", "shed gate*", true),
    ("shed", "shed door*", true),
    ("shed", "shed start", true),
    ("start confirm", "start confirm shed", true),
    ("", "door", false),
    ("", "shed start", false),
    ("start destroy", "start destroy dispute shed", false),
    ("start destroy dispute", "start destroy dispute dismiss shed", false),
    ("shed", "", false),
    ("shed", "shed*", false),
    ("shed door", "start", false),
  )
  expect is_step_forward(after_steps(from), after_steps(to)) == is_allowed
}

test "the name that a station asked for can't be rewritten or made up" {
  var forgery = Permission("ada", "safe", stamp("front"))
  forgery.correct(Name(each("shed", "gate")), stamp("front"), Sessions("new"))
  expect not is_step_forward(after_steps(each("", "shed")), forgery)
  expect not is_step_forward(none, forgery)
}

test "an allowance can't drop below what's in use" {
  customer = Customer { allowance: 0, usage: Usage { unresolved: 1 } }
  expect broken_by(state => state.customers.put("ada", customer))
    == "nobody is over their allowance"
}

test "a cut can't be left out of its customer's usage" {
  customer = Customer { allowance: 2, usage: Usage {} }
  expect broken_by(state => state.customers.put("ada", customer))
    == "a customer's usage matches their permissions"
}

test "a key's limit can't drop below what's in use, or be passed by a new permission" {
  rule = "no key is over its limit"
  registration = Registration { owner: "ada", limit: 0, registered: stamp("lou") }
  expect broken_by(state => state.registrations.put("door", registration)) == rule

  var before = State.new()
  before.set_allowance("ada", 2)
  before.register("door", "ada", 0, stamp("lou"))
  expect broken_from(before, state => {
    state.permissions.put("cut", after_steps(""))
    state.customers.put("ada", Customer { allowance: 2, usage: Usage { unused: 1 } })
  }) == rule
}

test "a key's limit can't be passed by a destroyed cut that counts again" {
  var before = State.new()
  before.set_allowance("ada", 2)
  before.permissions.put("cut", after_steps("start destroy"))
  before.register("door", "ada", 0, stamp("lou"))
  expect broken_from(before, state => {
    state.permissions.put("cut", after_steps("start destroy overrule"))
    state.customers.put("ada", Customer { allowance: 2, usage: Usage { finished: 1 } })
  }) == "no key is over its limit"
}

test "a key's limit can't be passed by a correction" {
  var before = State.new()
  before.set_allowance("ada", 2)
  before.issue("cut", "ada", "door", stamp("front"))
  before.register("shed", "ada", 0, stamp("lou"))
  expect broken_from(before, state => state.permissions.put("cut", after_steps("shed")))
    == "no key is over its limit"
}

test "a registered key can't be issued or started for anyone but its owner" {
  (owner, rule) = each(("ada", ""), ("bo", "a registered key is only cut for its owner"))
  registration = Registration { owner: Name(owner), limit: 9, registered: stamp("lou") }
  expect broken_by(state => {
    state.issue("next", "ada", "door", stamp("back"))
    state.registrations.put("door", registration)
  }) == rule

  var state = State.new()
  state.registrations.put("door", registration)
  expect state.respects_owner(after_steps(""), after_steps("start")) == (owner == "ada")
  expect state.respects_owner(after_steps(""), after_steps("cancel"))
  expect state.respects_owner(after_steps("start"), after_steps("start confirm"))
}

test "a registered key's cut can't start under another name" {
  (registered, corrections, rule) = each(
    ("door", "shed", "a registered key is only cut under its own name"),
    ("door", "shed gate", "a registered key is only cut under its own name"),
    ("door", "shed door", ""),
    ("shed", "shed", ""),
    ("shed", "shed gate", ""),
  )
  var before = State.new()
  before.set_allowance("ada", 2)
  before.issue("cut", "ada", "door", stamp("front"))
  before.permissions.put("cut", after_steps(corrections))
  before.register(Name(registered), "ada", 9, stamp("lou"))
  expect broken_from(before, state => {
    state.permissions.put("cut", after_steps("{corrections} start"))
    state.customers.put("ada", Customer { allowance: 2, usage: Usage { unresolved: 1 } })
  }) == rule
}
