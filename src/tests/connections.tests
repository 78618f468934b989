// What ends a connection, and when a reply may be sent.
import tasks
import server/scenarios {
  checkpoint, power_loss, send_sigterm, set_disk_fault, start, wait, write_bytes,
}
import /src/main {
  balance, log_in, reconnect, request, restart, send, start_cut, status, with_server, with_shop,
}

with scenarios

// ## Lines

test "a line that isn't a command closes the connection, but a bad argument doesn't" {
  with_server(() => {
    expect send("lou", "ALLOW ada many") == "ERR bad_arguments"
    reply = write_bytes("lou", "ALLOW ada 1\r\nHELLO\nALLOW ada 2\n", 1s)
    expect reply.bytes() == "OK\nERR unknown_command\n"
    expect reply.is_closed()
  })
}

test "no verb's bad arguments close the connection, and they're refused before the role is" {
  commands = "ALLOW REGISTER UNREGISTER REQUEST CANCEL START CONFIRM ABORT DESTROY DISMISS CORRECT"
  queries = "PING BALANCE CUSTOMERS SHOW HISTORY REVIEW KEY KEYS COPIES"
  with_server(() => {
    log_in("front")
    for verb in "{commands} {queries}".words() {
      expect send("front", "{verb} a b c d") == "ERR bad_arguments"
    }

    expect send("front", "ALLOW bo 1000000001") == "ERR bad_arguments"
    expect send("front", "ALLOW bo 9") == "ERR forbidden"
  })
}

test "a request may have extra spaces, and a number may have leading zeros" {
  with_server(() => {
    expect send("lou", "  ALLOW  ada  007 ") == "OK"
    expect balance() == "allowance=7 finished=0 unresolved=0 unused=0 available=7"
  })
}

test "a line may have 1,024 bytes before its line feed, and no more" {
  with_server(() => {
    log_in("back")
    expect send("back", "PING".pad_end(1_024)) == "OK"
    expect send("back", "PING".pad_end(1_025)) == "BYE too_long"
  })
}

test "a line that's too long closes the connection" {
  with_server(() => { expect send("lou", "a".repeat(2_000)) == "BYE too_long" })
}

test "a line that isn't finished within 30 seconds closes the connection, and isn't run" {
  with_shop(1, () => {
    id = start_cut("front")
    expect not write_bytes("front", "CONFIRM {id}", 28s).is_closed()
    expect write_bytes("front", "", 4s).bytes() == "BYE idle\n"
    expect status(id) == "interrupted"
  })
}

// ## Saving and shutting down

test "a change that can't be saved isn't answered with OK" {
  with_server(() => {
    set_disk_fault(:full)
    expect send("lou", "ALLOW ada 1") == "ERR not_saved"
    set_disk_fault(:ok)
    expect send("lou", "ALLOW ada 1") == "OK"
  })
}

test "a shutdown doesn't wait for an idle client" {
  with_server(() => {
    expect send("lou", "ALLOW ada 1") == "OK"
    since = checkpoint()
    send_sigterm()
    expect since.exit_codes() == [0]
    expect checkpoint().at - since.at < 1000
  })
}

test "a change that's being saved at a shutdown is answered before the goodbye, and kept" {
  with_shop(3, () => {
    set_disk_fault(:slow(50ms))
    (reply, _) = tasks.all(
      () => write_bytes("lou", "ALLOW ada 1\n", 10s),
      () => {
        wait(20ms)
        send_sigterm()
      },
    )
    expect reply.bytes() == "OK\nBYE stopping\n"

    start([])
    reconnect()
    expect balance() == "allowance=1 finished=0 unresolved=0 unused=0 available=1"
  })
}

// ## Whatever fails

// A repeat and a query write nothing, so they could be answered before the first request is saved.
test "whatever fails, nobody is told of a change that's then lost" {
  with_shop(1, () => {
    id = request("front")
    set_disk_fault(:slow(50ms))
    (first, second, shown) = simulate(() => {
      tasks.all(
        () => send("front", "CANCEL {id}"),
        () => send("back", "CANCEL {id}"),
        () => {
          wait(20ms)
          send("lou", "SHOW {id}")
        },
      )
    })

    restart(power_loss)
    if first == "OK" or second == "OK" or shown.starts_with("OK {id} canceled") {
      expect status(id) == "canceled"
    }
  })
}
