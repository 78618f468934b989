// Helpers for the tests in tests/, which run the real main on a simulated network, disk and clock.
// Each rule's tests are in one file there, and each test sets up a shop of its own.
//
// For a new command, copy these:
// - For its replies, "a copy counts from its permission to its finished key", in tests/cuts.tests.
// - For a race, "when two stations present a permission together, one cut starts", in that file.
// - For crashes and a bad disk, "whatever fails, an acknowledged cancellation is kept, and frees
//   one copy", in tests/allowances.tests. `simulate` runs it again with a fault at each point.
//
// Then add its verb to the test of bad arguments in tests/connections.tests and the test of a
// stranger in tests/logins.tests, and give it a step in model/.
import time
import server/scenarios {
  close, kill, power_loss, send_sigterm, set_disk_fault, start, wait, write_bytes,
}

with scenarios

// ## The server and its connections

// Starts the server, with the locksmith Lou logged in on the connection "lou".
pub fn with_server(scenario: fn()) {
  scenarios.run(
    main,
    settings: [
      "--listen",
      "127.0.0.1:8090",
      "STATION_TOKENS=front:test-token-for-front,back:test-token-for-back",
      "LOCKSMITH_TOKENS=lou:test-token-for-lou,mia:test-token-for-mia",
    ],
    () => {
      log_in("lou")
      scenario()
    },
  )
}

// Starts the server with both stations logged in too, and an allowance for the customer Ada.
pub fn with_shop(allowance: Int, scenario: fn()) {
  with_server(() => {
    log_in("front")
    log_in("back")
    expect send("lou", "ALLOW ada {allowance}") == "OK"
    scenario()
  })
}

// Logs in on a connection that has the caller's name, or a name such as "front 2" for another one.
pub fn log_in(connection: Str) {
  name = connection.cut(' ').0
  role = if name is "lou" | "mia" { "locksmith" } else { "station" }
  expect send(connection, "LOGIN {role} test-token-for-{name}") == "OK {name}"
}

// Sends a request on the named connection, which stays open. The reply is empty if there wasn't
// one. A shutdown's goodbye may follow the reply, and isn't part of it.
pub fn send(connection: Str, request: Str) -> Text {
  received = write_bytes(connection, "{request}\n", 10s).bytes().utf8_lossy()
  received.trim_suffix("BYE stopping\n").trim_end()
}

// Has Lou send each of these commands, which all have to get OK.
pub fn lou_sends(commands: [Text]) {
  for command in commands { expect send("lou", command) == "OK" }
}

// Sends a request to a slow disk, and hangs up and logs in again before it's saved.
pub fn abandon(connection: Str, request: Str) {
  set_disk_fault(:slow(2s))
  expect write_bytes(connection, "{request}\n", 100ms).bytes().is_empty()
  close(connection)
  log_in(connection)
}

// Replaces every connection, as the clients do after the server has restarted.
pub fn reconnect() {
  for name in ["lou", "front", "back"] {
    close(name)
    log_in(name)
  }
}

pub fn restart(stop: fn()) {
  stop()
  start([])
  reconnect()
}

// ## Reading the records

// Returns a reply's lines without their times, so that "issued=front@…" is "issued=front".
pub fn listing(query: Str) -> List<Text> {
  send("lou", query).lines().map(line => line.words().map(word => copy word.cut('@').0).join(" "))
}

// Returns what SHOW or KEY shows, without its OK or its times, or else the refusal.
pub fn shown(query: Str) -> Text { listing(query).join("\n").trim_prefix("OK ") }

pub fn status(id: Str) -> Text {
  ["OK", _, word, ..] = send("lou", "SHOW {id}").words().list() else panic("SHOW was refused")
  word
}

pub fn balance(customer: Str = "ada") -> Text {
  send("lou", "BALANCE {customer}").trim_prefix("OK ")
}

// Returns the time of a step in a permission's record.
pub fn time_of(id: Str, step: Str) -> Moment {
  word = send("lou", "SHOW {id}").words().first_where(word => word.starts_with("{step}="))
    else panic("the record doesn't have that step")
  time.parse(word.cut('@').1 else "") else panic("the step has no time")
}

// ## Bringing a permission to each stage

// Gets a permission, and returns its id.
pub fn request(station: Str, customer: Str = "ada", key: Str = "door") -> Text {
  reply = send(station, "REQUEST {customer} {key}")
  reply.strip_prefix("OK ") else panic("the request was refused")
}

// Takes a permission through one step, and returns its id.
pub fn present(caller: Str, verb: Str, id: Str) -> Text {
  expect send(caller, "{verb} {id}") == "OK"
  id
}

// Gets a permission, starts its cut, and returns its id.
pub fn start_cut(station: Str, customer: Str = "ada", key: Str = "door") -> Text {
  present(station, "START", request(station, customer, key))
}

pub fn finished_cut(station: Str, customer: Str = "ada", key: Str = "door") -> Text {
  present(station, "CONFIRM", start_cut(station, customer, key))
}

pub type Interruption =
  | abort
  | disconnect
  | bad_line
  | long_line
  | silence
  | shutdown
  | crash
  | power_failure

// Interrupts a cut that front started, and leaves Lou and both stations logged in.
pub fn interrupt(id: Str, interruption: Interruption) {
  match interruption {
    :abort => expect send("front", "ABORT {id}") == "OK"
    :disconnect => {
      close("front")
      log_in("front")
    }
    :bad_line | :long_line => {
      line = if interruption is :bad_line { "HELLO" } else { "a".repeat(2_000) }
      expect write_bytes("front", "{line}\n", 1s).is_closed()
      expect status(id) == "interrupted"
      close("front")
      log_in("front")
    }
    :silence => {
      for _ in 0..2 {
        wait(3m)
        for name in ["lou", "back"] { expect send(name, "PING") == "OK" }
      }

      expect write_bytes("front", "", 1s).bytes() == "BYE idle\n"
      expect status(id) == "interrupted"
      close("front")
      log_in("front")
    }
    :shutdown => restart(send_sigterm)
    :crash => restart(kill)
    :power_failure => restart(power_loss)
  }
}

// Returns the id of a cut that front gave up on, and whose blank Lou has recorded as destroyed.
pub fn destroyed_cut(customer: Str = "ada", key: Str = "door") -> Text {
  id = start_cut("front", customer, key)
  interrupt(id, :abort)
  present("lou", "DESTROY", id)
}

// Returns the id of a destroyed cut that front has then confirmed.
pub fn disputed_cut(customer: Str = "ada", key: Str = "door") -> Text {
  id = destroyed_cut(customer, key)
  expect send("front", "CONFIRM {id}") == "ERR destroyed"
  id
}

// ## Expectations

// Takes a step a little later, and expects the record to have a time from while it was under way.
// `act` returns the permission's id.
pub fn expect_timed(step: Str, act: fn() -> Text) -> Text {
  wait(10s)
  earliest = Clock.now()
  id = act()
  latest = Clock.now()
  expect earliest <= time_of(id, step) <= latest
  id
}

// Expects what's seen after a fault to be what the reply promised. Look just once, since an
// unanswered change may still be on its way to the disk.
pub fn expect_promise_kept(reply: Str, seen: Str, before: Str, after: Str) {
  match reply {
    "OK" => expect seen == after
    "ERR not_saved" => expect seen == before
    "ERR maybe_saved" | "" => expect seen == before or seen == after
    else => panic("no fault explains that reply")
  }
}
