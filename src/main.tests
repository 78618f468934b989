// These tests run the real main on a simulated network, disk and clock.
import server/scenarios { checkpoint, send_sigterm, set_disk_fault, write_bytes }

with scenarios

fn with_server(scenario: fn()) {
  scenarios.run(main, settings: ["--listen", "127.0.0.1:8090"], scenario)
}

// Sends a request on the named connection, which stays open. The reply is empty if there wasn't
// one.
fn send(connection: Str, request: Str) -> Text {
  write_bytes(connection, "{request}\n", 10s).bytes().utf8_lossy().trim_end()
}

// ## Connections

test "a line that isn't a command closes the connection, but a bad argument doesn't" {
  with_server(() => {
    expect send("lou", "ALLOW ada many") == "ERR bad_arguments"
    reply = write_bytes("lou", "ALLOW ada 1\r\nHELLO\nALLOW ada 2\n", 1s)
    expect reply.bytes() == "OK\nERR unknown_command\n"
    expect reply.is_closed()
  })
}

test "a line that's too long closes the connection" {
  with_server(() => { expect send("lou", "a".repeat(2_000)) == "BYE too_long" })
}

test "a change that can't be saved isn't answered with OK" {
  with_server(() => {
    set_disk_fault(:full)
    expect send("lou", "ALLOW ada 1") == "ERR not_saved"
    set_disk_fault(:ok)
    expect send("lou", "ALLOW ada 1") == "OK"
  })
}

test "a shutdown doesn't wait for an idle client" {
  with_server(() => {
    expect send("lou", "ALLOW ada 1") == "OK"
    since = checkpoint()
    send_sigterm()
    expect since.exit_codes() == [0]
    expect checkpoint().at - since.at < 1000
  })
}
