// Only staff can use the server, each by a token that's long enough.
import server/scenarios {
  checkpoint, close, count_writes_containing, send_sigterm, start, wait, write_bytes,
}
import /src/main {
  balance, interrupt, listing, log_in, request, restart, send, start_cut, with_server, with_shop,
}

with scenarios

// ## Logging in

test "a connection is closed unless it begins with the right token for its role" {
  with_server(() => {
    attempts: List<(Text, Text)> = [
      ("ALLOW ada 9", "login_required"),
      ("LOGIN locksmith", "login_required"),
      ("LOGIN owner test-token-for-lou", "login_required"),
      ("LOGIN locksmith lou", "bad_token"),
      ("LOGIN locksmith test-token-for-front", "bad_token"),
      ("LOGIN station test-token-for-lou", "bad_token"),
    ]
    for (line, reason) in attempts {
      reply = write_bytes(line, "{line}\nALLOW ada 9\n", 1s)
      expect reply.bytes() == "ERR {reason}\n"
      expect reply.is_closed()
    }
  })
}

test "a stranger gets the same reply whether or not what they name exists, and changes nothing" {
  with_shop(2, () => {
    cut = start_cut("front")
    interrupt(cut, :abort)
    unused = request("front")
    records = send("lou", "HISTORY ada")
    expect send("lou", "REGISTER door ada 2") == "OK"
    registration = send("lou", "KEY door")

    var lines: List<Text> = ["REVIEW", "CUSTOMERS", "PING"]
    for name in ["ada", "bo"] {
      lines += ["ALLOW {name} 9", "REQUEST {name} door", "BALANCE {name}", "HISTORY {name}"]
      lines.push("KEYS {name}")
    }

    for key in ["door", "shed"] {
      lines += ["REGISTER {key} ada 9", "UNREGISTER {key}", "KEY {key}", "COPIES {key}"]
    }

    for id in [cut, unused, "f".repeat(32)] {
      for verb in ["START", "CONFIRM", "ABORT", "DESTROY", "DISMISS", "CANCEL", "SHOW"] {
        lines.push("{verb} {id}")
      }

      for key in ["door", "shed"] { lines.push("CORRECT {id} {key}") }
    }

    for line in lines {
      expect send("stranger", line) == "ERR login_required"
      close("stranger")
    }

    expect send("lou", "HISTORY ada") == records
    expect send("lou", "KEY door") == registration
    expect send("lou", "KEY shed") == "ERR unknown_key"
    expect balance() == "allowance=2 finished=0 unresolved=1 unused=1 available=0"
  })
}

test "a token that's nearly right is refused like any other, and no token is logged or saved" {
  with_shop(1, () => {
    since = checkpoint()
    _ = start_cut("front")
    for token in ["x", "test-token-for-lo", "test-token-for-louu", "TEST-TOKEN-FOR-LOU"] {
      expect send(token, "LOGIN locksmith {token}") == "ERR bad_token"
    }

    expect send("stranger", "LOGIN station test-token-for-lou") == "ERR bad_token"
    restart(send_sigterm)
    expect not since.was_logged("test-token") and not since.output().contains("test-token")
    expect count_writes_containing("test-token") == 0
  })
}

test "a station can't become a locksmith by logging in again" {
  with_shop(1, () => {
    reply = write_bytes("front", "LOGIN locksmith test-token-for-lou\nALLOW ada 9\n", 1s)
    expect reply.bytes() == "ERR unknown_command\n" and reply.is_closed()
    expect balance() == "allowance=1 finished=0 unresolved=0 unused=0 available=1"
  })
}

test "a withdrawn token is refused, and its station's cut still counts" {
  with_shop(1, () => {
    id = start_cut("front")
    send_sigterm()
    start(["STATION_TOKENS=back:test-token-for-back"])
    for name in ["lou", "front"] { close(name) }
    log_in("lou")

    expect send("front", "LOGIN station test-token-for-front") == "ERR bad_token"
    expect listing("REVIEW") == ["OK 1 end", "{id} interrupted ada door issued=front started=front"]
  })
}

test "a client that doesn't log in is sent away sooner than one that has" {
  with_server(() => {
    _ = write_bytes("stranger", "", 1s)
    wait(1m)
    expect write_bytes("stranger", "", 1s).is_closed()
    expect send("lou", "ALLOW ada 1") == "OK"
  })
}

// ## The token settings

test "the server doesn't start with a token in both roles, or with a bad name" {
  with_server(() => {
    send_sigterm()
    since = checkpoint()
    start(["STATION_TOKENS={each("front:test-token-for-lou", "Front:test-token-for-front")}"])
    expect since.exit_codes() == [2]
  })
}

// Expects the server to exit with 2 before it listens, naming the setting and not this token.
fn expect_token_refused(settings: [Text], setting: Str, token: Str) {
  since = checkpoint()
  start(settings)
  expect since.exit_codes() == [2] and since.output().is_empty()
  expect since.was_logged(setting) and not since.was_logged(token)
}

test "a short token stops the server from starting, until it's made longer" {
  with_shop(1, () => {
    send_sigterm()
    expect_token_refused(["LOCKSMITH_TOKENS=lou:1234"], "LOCKSMITH_TOKENS", "1234")

    locksmiths = "LOCKSMITH_TOKENS=lou:test-token-for-lou"
    stations = "STATION_TOKENS=front:0123456789abcdef,back:fedcba987654321"
    expect_token_refused([locksmiths, stations], "STATION_TOKENS", "fedcba987654321")

    start([locksmiths, "{stations}0"])
    expect send("front 2", "LOGIN station 0123456789abcdef") == "OK front"
    expect send("back 2", "LOGIN station fedcba9876543210") == "OK back"
  })
}

// The library reads tokens as `name:token` pairs or as JSON, where a character may be an escape.
type TokenForm = pairs | json | escaped_json

fn token_setting(form: TokenForm, staff: [(Text, Text)]) -> Text {
  entries = staff.map(((name, token)) => match form {
    :pairs => "{name}:{token}"
    :json => "\"{token}\":\"{name}\""
    :escaped_json => "\"{token.char_list().map(c => "\\u{Int(c).hex(4)}").join("")}\": \"{name}\""
  })

  if form is :pairs { entries.join(",") } else { " \{{entries.join(",")}}" }
}

test "the server starts exactly when every token has 16 bytes, wherever and however it's written" {
  (setting, role) = each(("STATION_TOKENS", "station"), ("LOCKSMITH_TOKENS", "locksmith"))
  size = each(4, 15, 16, 17)
  beginning = each("", "z:", "é")
  token = beginning + "z".repeat(size - beginning.size)

  // A long name mustn't make up for a short token, nor a short name spoil a long one.
  name = "n".repeat(20)
  var staff: List<(Text, Text)> = [("a", "a".repeat(16)), ("b", "b".repeat(16))]
  staff.insert(each(0..=2), (name, token))
  settings = ["{setting}={token_setting(each(TokenForm.all), staff)}"]

  with_server(() => {
    send_sigterm()
    if size < 16 {
      expect_token_refused(settings, setting, token)
    } else {
      start(settings)
      expect send(name, "LOGIN {role} {token}") == "OK {name}"
    }
  })
}
