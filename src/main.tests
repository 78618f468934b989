// These tests run the real main on a simulated network, disk and clock.
import tasks
import time
import server/scenarios {
  checkpoint, close, count_writes_containing, kill, power_loss, send_sigterm, set_disk_fault, start,
  wait, write_bytes,
}

with scenarios

// ## The server and its connections

// Starts the server, with the locksmith Lou logged in on the connection "lou".
pub fn with_server(scenario: fn()) {
  scenarios.run(
    main,
    settings: [
      "--listen",
      "127.0.0.1:8090",
      "STATION_TOKENS=front:test-token-for-front,back:test-token-for-back",
      "LOCKSMITH_TOKENS=lou:test-token-for-lou,mia:test-token-for-mia",
    ],
    () => {
      log_in("lou")
      scenario()
    },
  )
}

// Starts the server with both stations logged in too, and an allowance for the customer Ada.
pub fn with_shop(allowance: Int, scenario: fn()) {
  with_server(() => {
    log_in("front")
    log_in("back")
    expect send("lou", "ALLOW ada {allowance}") == "OK"
    scenario()
  })
}

// Logs in on a connection that has the caller's name, or a name such as "front 2" for another one.
pub fn log_in(connection: Str) {
  name = connection.cut(' ').0
  role = if name is "lou" | "mia" { "locksmith" } else { "station" }
  expect send(connection, "LOGIN {role} test-token-for-{name}") == "OK {name}"
}

// Sends a request on the named connection, which stays open. The reply is empty if there wasn't
// one. A shutdown's goodbye may follow the reply, and isn't part of it.
pub fn send(connection: Str, request: Str) -> Text {
  received = write_bytes(connection, "{request}\n", 10s).bytes().utf8_lossy()
  received.trim_suffix("BYE stopping\n").trim_end()
}

// Has Lou send each of these commands, which all have to get OK.
pub fn lou_sends(commands: [Text]) {
  for command in commands { expect send("lou", command) == "OK" }
}

// Sends a request to a slow disk, and hangs up and logs in again before it's saved.
pub fn abandon(connection: Str, request: Str) {
  set_disk_fault(:slow(2s))
  expect write_bytes(connection, "{request}\n", 100ms).bytes().is_empty()
  close(connection)
  log_in(connection)
}

// Replaces every connection, as the clients do after the server has restarted.
pub fn reconnect() {
  for name in ["lou", "front", "back"] {
    close(name)
    log_in(name)
  }
}

pub fn restart(stop: fn()) {
  stop()
  start([])
  reconnect()
}

// ## Reading the records

// Returns a reply's lines without their times, so that "issued=front@…" is "issued=front".
pub fn listing(query: Str) -> List<Text> {
  send("lou", query).lines().map(line => line.words().map(word => copy word.cut('@').0).join(" "))
}

// Returns what SHOW or KEY shows, without its OK or its times, or else the refusal.
pub fn shown(query: Str) -> Text { listing(query).join("\n").trim_prefix("OK ") }

pub fn status(id: Str) -> Text {
  ["OK", _, word, ..] = send("lou", "SHOW {id}").words().list() else panic("SHOW was refused")
  word
}

pub fn balance(customer: Str = "ada") -> Text {
  send("lou", "BALANCE {customer}").trim_prefix("OK ")
}

// Returns the time of a step in a permission's record.
pub fn time_of(id: Str, step: Str) -> Moment {
  word = send("lou", "SHOW {id}").words().first_where(word => word.starts_with("{step}="))
    else panic("the record doesn't have that step")
  time.parse(word.cut('@').1 else "") else panic("the step has no time")
}

// ## Bringing a permission to each stage

// Gets a permission, and returns its id.
pub fn request(station: Str, customer: Str = "ada", key: Str = "door") -> Text {
  reply = send(station, "REQUEST {customer} {key}")
  reply.strip_prefix("OK ") else panic("the request was refused")
}

// Takes a permission through one step, and returns its id.
pub fn present(caller: Str, verb: Str, id: Str) -> Text {
  expect send(caller, "{verb} {id}") == "OK"
  id
}

// Gets a permission, starts its cut, and returns its id.
pub fn start_cut(station: Str, customer: Str = "ada", key: Str = "door") -> Text {
  present(station, "START", request(station, customer, key))
}

pub fn finished_cut(station: Str, customer: Str = "ada", key: Str = "door") -> Text {
  present(station, "CONFIRM", start_cut(station, customer, key))
}

pub type Interruption =
  | abort
  | disconnect
  | bad_line
  | long_line
  | silence
  | shutdown
  | crash
  | power_failure

// Interrupts a cut that front started, and leaves Lou and both stations logged in.
pub fn interrupt(id: Str, interruption: Interruption) {
  match interruption {
    :abort => expect send("front", "ABORT {id}") == "OK"
    :disconnect => {
      close("front")
      log_in("front")
    }
    :bad_line | :long_line => {
      line = if interruption is :bad_line { "HELLO" } else { "a".repeat(2_000) }
      expect write_bytes("front", "{line}\n", 1s).is_closed()
      expect status(id) == "interrupted"
      close("front")
      log_in("front")
    }
    :silence => {
      for _ in 0..2 {
        wait(3m)
        for name in ["lou", "back"] { expect send(name, "PING") == "OK" }
      }

      expect write_bytes("front", "", 1s).bytes() == "BYE idle\n"
      expect status(id) == "interrupted"
      close("front")
      log_in("front")
    }
    :shutdown => restart(send_sigterm)
    :crash => restart(kill)
    :power_failure => restart(power_loss)
  }
}

// Returns the id of a cut that front gave up on, and whose blank Lou has recorded as destroyed.
pub fn destroyed_cut(customer: Str = "ada", key: Str = "door") -> Text {
  id = start_cut("front", customer, key)
  interrupt(id, :abort)
  present("lou", "DESTROY", id)
}

// Returns the id of a destroyed cut that front has then confirmed.
pub fn disputed_cut(customer: Str = "ada", key: Str = "door") -> Text {
  id = destroyed_cut(customer, key)
  expect send("front", "CONFIRM {id}") == "ERR destroyed"
  id
}

// ## Expectations

// Takes a step a little later, and expects the record to have a time from while it was under way.
// `act` returns the permission's id.
pub fn expect_timed(step: Str, act: fn() -> Text) -> Text {
  wait(10s)
  earliest = Clock.now()
  id = act()
  latest = Clock.now()
  expect earliest <= time_of(id, step) <= latest
  id
}

// Expects what's seen after a fault to be what the reply promised. Look just once, since an
// unanswered change may still be on its way to the disk.
pub fn expect_promise_kept(reply: Str, seen: Str, before: Str, after: Str) {
  match reply {
    "OK" => expect seen == after
    "ERR not_saved" => expect seen == before
    "ERR maybe_saved" | "" => expect seen == before or seen == after
    else => panic("no fault explains that reply")
  }
}

// ## Faults
// Each of these runs many times, with a crash, a power loss or a bad disk at a different point.

// A repeat and a query write nothing, so they could be answered before the first request is saved.
test "whatever fails, nobody is told of a change that's then lost" {
  with_shop(1, () => {
    id = request("front")
    set_disk_fault(:slow(50ms))
    (first, second, shown) = simulate(() => {
      tasks.all(
        () => send("front", "CANCEL {id}"),
        () => send("back", "CANCEL {id}"),
        () => {
          wait(20ms)
          send("lou", "SHOW {id}")
        },
      )
    })

    restart(power_loss)
    if first == "OK" or second == "OK" or shown.starts_with("OK {id} canceled") {
      expect status(id) == "canceled"
    }
  })
}

// ## Logging in

test "a connection is closed unless it begins with the right token for its role" {
  with_server(() => {
    attempts: List<(Text, Text)> = [
      ("ALLOW ada 9", "login_required"),
      ("LOGIN locksmith", "login_required"),
      ("LOGIN owner test-token-for-lou", "login_required"),
      ("LOGIN locksmith lou", "bad_token"),
      ("LOGIN locksmith test-token-for-front", "bad_token"),
      ("LOGIN station test-token-for-lou", "bad_token"),
    ]
    for (line, reason) in attempts {
      reply = write_bytes(line, "{line}\nALLOW ada 9\n", 1s)
      expect reply.bytes() == "ERR {reason}\n"
      expect reply.is_closed()
    }
  })
}

test "a stranger gets the same reply whether or not what they name exists, and changes nothing" {
  with_shop(2, () => {
    cut = start_cut("front")
    interrupt(cut, :abort)
    unused = request("front")
    records = send("lou", "HISTORY ada")
    expect send("lou", "REGISTER door ada 2") == "OK"
    registration = send("lou", "KEY door")

    var lines: List<Text> = ["REVIEW", "CUSTOMERS", "PING"]
    for name in ["ada", "bo"] {
      lines += ["ALLOW {name} 9", "REQUEST {name} door", "BALANCE {name}", "HISTORY {name}"]
      lines.push("KEYS {name}")
    }

    for key in ["door", "shed"] {
      lines += ["REGISTER {key} ada 9", "UNREGISTER {key}", "KEY {key}", "COPIES {key}"]
    }

    for id in [cut, unused, "f".repeat(32)] {
      for verb in ["START", "CONFIRM", "ABORT", "DESTROY", "DISMISS", "CANCEL", "SHOW"] {
        lines.push("{verb} {id}")
      }

      for key in ["door", "shed"] { lines.push("CORRECT {id} {key}") }
    }

    for line in lines {
      expect send("stranger", line) == "ERR login_required"
      close("stranger")
    }

    expect send("lou", "HISTORY ada") == records
    expect send("lou", "KEY door") == registration
    expect send("lou", "KEY shed") == "ERR unknown_key"
    expect balance() == "allowance=2 finished=0 unresolved=1 unused=1 available=0"
  })
}

test "a token that's nearly right is refused like any other, and no token is logged or saved" {
  with_shop(1, () => {
    since = checkpoint()
    _ = start_cut("front")
    for token in ["x", "test-token-for-lo", "test-token-for-louu", "TEST-TOKEN-FOR-LOU"] {
      expect send(token, "LOGIN locksmith {token}") == "ERR bad_token"
    }

    expect send("stranger", "LOGIN station test-token-for-lou") == "ERR bad_token"
    restart(send_sigterm)
    expect not since.was_logged("test-token") and not since.output().contains("test-token")
    expect count_writes_containing("test-token") == 0
  })
}

test "a station can't become a locksmith by logging in again" {
  with_shop(1, () => {
    reply = write_bytes("front", "LOGIN locksmith test-token-for-lou\nALLOW ada 9\n", 1s)
    expect reply.bytes() == "ERR unknown_command\n" and reply.is_closed()
    expect balance() == "allowance=1 finished=0 unresolved=0 unused=0 available=1"
  })
}

test "a withdrawn token is refused, and its station's cut still counts" {
  with_shop(1, () => {
    id = start_cut("front")
    send_sigterm()
    start(["STATION_TOKENS=back:test-token-for-back"])
    for name in ["lou", "front"] { close(name) }
    log_in("lou")

    expect send("front", "LOGIN station test-token-for-front") == "ERR bad_token"
    expect listing("REVIEW") == ["OK 1 end", "{id} interrupted ada door issued=front started=front"]
  })
}

test "a client that doesn't log in is sent away sooner than one that has" {
  with_server(() => {
    _ = write_bytes("stranger", "", 1s)
    wait(1m)
    expect write_bytes("stranger", "", 1s).is_closed()
    expect send("lou", "ALLOW ada 1") == "OK"
  })
}

test "the server doesn't start with a token in both roles, or with a bad name" {
  with_server(() => {
    send_sigterm()
    since = checkpoint()
    start(["STATION_TOKENS={each("front:test-token-for-lou", "Front:test-token-for-front")}"])
    expect since.exit_codes() == [2]
  })
}

// Expects the server to exit with 2 before it listens, naming the setting and not this token.
fn expect_token_refused(settings: [Text], setting: Str, token: Str) {
  since = checkpoint()
  start(settings)
  expect since.exit_codes() == [2] and since.output().is_empty()
  expect since.was_logged(setting) and not since.was_logged(token)
}

test "a short token stops the server from starting, until it's made longer" {
  with_shop(1, () => {
    send_sigterm()
    expect_token_refused(["LOCKSMITH_TOKENS=lou:1234"], "LOCKSMITH_TOKENS", "1234")

    locksmiths = "LOCKSMITH_TOKENS=lou:test-token-for-lou"
    stations = "STATION_TOKENS=front:0123456789abcdef,back:fedcba987654321"
    expect_token_refused([locksmiths, stations], "STATION_TOKENS", "fedcba987654321")

    start([locksmiths, "{stations}0"])
    expect send("front 2", "LOGIN station 0123456789abcdef") == "OK front"
    expect send("back 2", "LOGIN station fedcba9876543210") == "OK back"
  })
}

// The library reads tokens as `name:token` pairs or as JSON, where a character may be an escape.
type TokenForm = pairs | json | escaped_json

fn token_setting(form: TokenForm, staff: [(Text, Text)]) -> Text {
  entries = staff.map(((name, token)) => match form {
    :pairs => "{name}:{token}"
    :json => "\"{token}\":\"{name}\""
    :escaped_json => "\"{token.char_list().map(c => "\\u{Int(c).hex(4)}").join("")}\": \"{name}\""
  })

  if form is :pairs { entries.join(",") } else { " \{{entries.join(",")}}" }
}

test "the server starts exactly when every token has 16 bytes, wherever and however it's written" {
  (setting, role) = each(("STATION_TOKENS", "station"), ("LOCKSMITH_TOKENS", "locksmith"))
  size = each(4, 15, 16, 17)
  beginning = each("", "z:", "é")
  token = beginning + "z".repeat(size - beginning.size)

  // A long name mustn't make up for a short token, nor a short name spoil a long one.
  name = "n".repeat(20)
  var staff: List<(Text, Text)> = [("a", "a".repeat(16)), ("b", "b".repeat(16))]
  staff.insert(each(0..=2), (name, token))
  settings = ["{setting}={token_setting(each(TokenForm.all), staff)}"]

  with_server(() => {
    send_sigterm()
    if size < 16 {
      expect_token_refused(settings, setting, token)
    } else {
      start(settings)
      expect send(name, "LOGIN {role} {token}") == "OK {name}"
    }
  })
}

// ## Connections

test "a line that isn't a command closes the connection, but a bad argument doesn't" {
  with_server(() => {
    expect send("lou", "ALLOW ada many") == "ERR bad_arguments"
    reply = write_bytes("lou", "ALLOW ada 1\r\nHELLO\nALLOW ada 2\n", 1s)
    expect reply.bytes() == "OK\nERR unknown_command\n"
    expect reply.is_closed()
  })
}

test "a line that's too long closes the connection" {
  with_server(() => { expect send("lou", "a".repeat(2_000)) == "BYE too_long" })
}

test "a line that isn't finished within 30 seconds closes the connection, and isn't run" {
  with_shop(1, () => {
    id = start_cut("front")
    expect not write_bytes("front", "CONFIRM {id}", 28s).is_closed()
    expect write_bytes("front", "", 4s).bytes() == "BYE idle\n"
    expect status(id) == "interrupted"
  })
}

test "a change that can't be saved isn't answered with OK" {
  with_server(() => {
    set_disk_fault(:full)
    expect send("lou", "ALLOW ada 1") == "ERR not_saved"
    set_disk_fault(:ok)
    expect send("lou", "ALLOW ada 1") == "OK"
  })
}

test "a shutdown doesn't wait for an idle client" {
  with_server(() => {
    expect send("lou", "ALLOW ada 1") == "OK"
    since = checkpoint()
    send_sigterm()
    expect since.exit_codes() == [0]
    expect checkpoint().at - since.at < 1000
  })
}

test "a change that's being saved at a shutdown is answered before the goodbye, and kept" {
  with_shop(3, () => {
    set_disk_fault(:slow(50ms))
    (reply, _) = tasks.all(
      () => write_bytes("lou", "ALLOW ada 1\n", 10s),
      () => {
        wait(20ms)
        send_sigterm()
      },
    )
    expect reply.bytes() == "OK\nBYE stopping\n"

    start([])
    reconnect()
    expect balance() == "allowance=1 finished=0 unresolved=0 unused=0 available=1"
  })
}
