// A permission starts one cut at most, which keeps counting however it's interrupted.
import tasks
import server/scenarios { close, kill, power_loss, stored_rows, wait, write_bytes }
import /src/main {
  Interruption, balance, expect_promise_kept, interrupt, listing, log_in, reconnect, request,
  restart, send, shown, start_cut, status, with_shop,
}

with scenarios

// ## Starting a cut

test "a copy counts from its permission to its finished key" {
  with_shop(1, () => {
    id = request("front")
    expect send("front", "CONFIRM {id}") == "ERR not_started"
    expect send("front", "START {id}") == "OK"
    expect balance() == "allowance=1 finished=0 unresolved=1 unused=0 available=0"
    expect send("front", "START {id}") == "ERR already_used"
    expect send("front", "CANCEL {id}") == "ERR already_used"
    expect send("back", "CONFIRM {id}") == "ERR other_station"

    for _ in 0..2 { expect send("front", "CONFIRM {id}") == "OK" }
    expect balance() == "allowance=1 finished=1 unresolved=0 unused=0 available=0"
    expect send("front", "START {id}") == "ERR already_used"
    expect send("front", "REQUEST ada door") == "ERR allowance_full"
  })
}

test "when two stations present a permission together, one cut starts" {
  with_shop(5, () => {
    id = request("front")
    replies = simulate(only: [], () => {
      tasks.map(["front", "back"], station => send(station, "START {id}"))
    })

    expect replies.sorted() == ["ERR already_used", "OK"]
  })
}

test "a permission that's started and canceled together ends up as just one of those" {
  with_shop(1, () => {
    id = request("front")
    replies = simulate(only: [], () => {
      tasks.all(() => send("front", "START {id}"), () => send("lou", "CANCEL {id}"))
    })

    expect replies is ("OK", "ERR already_used") | ("ERR canceled", "OK")
  })
}

// ## Interrupted cuts

test "an interrupted cut keeps counting and can't start again, but its station can confirm it" {
  interruption = each(Interruption.all)
  with_shop(1, () => {
    id = start_cut("front")
    expect status(id) == "cutting"

    interrupt(id, interruption)
    expect status(id) == "interrupted"
    expect balance() == "allowance=1 finished=0 unresolved=1 unused=0 available=0"
    expect send("front", "REQUEST ada door") == "ERR allowance_full"
    expect send("front", "START {id}") == "ERR already_used"
    expect send("front", "CANCEL {id}") == "ERR already_used"

    expect send("front", "CONFIRM {id}") == "OK"
    expect status(id) == "finished"
  })
}

test "an empty line interrupts a station's cut, which stays interrupted when it logs in again" {
  with_shop(7, () => {
    id = start_cut("front")
    reply = write_bytes("front", "\n", 1s)
    expect reply.bytes() == "ERR unknown_command\n" and reply.is_closed()

    close("front")
    log_in("front")
    expect send("front", "PING") == "OK"
    expect shown("SHOW {id}") == "{id} interrupted ada door issued=front started=front"
    expect send("lou", "DESTROY {id}") == "OK"
  })
}

test "one station can't interrupt another's cut" {
  with_shop(1, () => {
    id = start_cut("front")
    expect send("back", "ABORT {id}") == "ERR other_station"
    expect send("back", "START {id}") == "ERR already_used"
    close("back")
    wait(1s)
    expect status(id) == "cutting"
  })
}

// README.md has a station hand in its blank only if this ABORT gets OK. Otherwise a locksmith could
// destroy that blank in place of the one that another station cut.
test "a station that missed the reply to its START learns from ABORT whether the cut is its own" {
  winner = each("front", "back")
  with_shop(1, () => {
    id = start_cut(winner)
    restart(kill)

    expect send("front", "START {id}") == "ERR already_used"
    expect send("front", "ABORT {id}") == if winner == "front" { "OK" } else { "ERR other_station" }
    expect listing("REVIEW")
      == ["OK 1 end", "{id} interrupted ada door issued={winner} started={winner}"]
  })
}

test "a station that keeps pinging is still cutting, long after an idle one would be dropped" {
  with_shop(1, () => {
    id = start_cut("front")
    for _ in 0..4 {
      wait(4m)
      for name in ["lou", "front"] { expect send(name, "PING") == "OK" }
    }

    expect send("lou", "DESTROY {id}") == "ERR still_cutting"
  })
}

// ## A station with two connections

test "closing one of a station's connections interrupts just the cuts that were started on it" {
  (closed, open) = each(("front", "front 2"), ("front 2", "front"))
  with_shop(4, () => {
    log_in("front 2")
    interrupted = [start_cut(closed), start_cut(closed)]
    cutting = [start_cut(open), request(closed)]
    expect send(open, "START {cutting[1]}") == "OK"

    // A start that's refused doesn't move the cut to that connection.
    expect send(closed, "START {cutting[0]}") == "ERR already_used"
    expect send(open, "START {interrupted[0]}") == "ERR already_used"
    for id in interrupted { expect status(id) == "cutting" }

    close(closed)
    log_in(closed)
    for id in cutting { expect send("lou", "DESTROY {id}") == "ERR still_cutting" }
    for id in interrupted { expect send("lou", "DESTROY {id}") == "OK" }
    expect balance() == "allowance=4 finished=0 unresolved=2 unused=0 available=2"
  })
}

test "a station can abort from a new connection while its old one is still open" {
  with_shop(2, () => {
    aborted = start_cut("front")
    other = start_cut("front")
    log_in("front 2")
    expect send("lou", "DESTROY {aborted}") == "ERR still_cutting"

    expect send("front 2", "ABORT {aborted}") == "OK"
    expect listing("REVIEW") == [
      "OK 2 end",
      "{aborted} interrupted ada door issued=front started=front",
      "{other} cutting ada door issued=front started=front",
    ]
    expect send("lou", "DESTROY {aborted}") == "OK"
    expect send("front", "CONFIRM {aborted}") == "ERR destroyed"

    expect send("lou", "DESTROY {other}") == "ERR still_cutting"
    expect send("front 2", "CONFIRM {other}") == "OK"
    expect send("front", "ABORT {other}") == "ERR finished"
  })
}

test "when a station presents a permission on two connections together, the winner has the cut" {
  with_shop(1, () => {
    log_in("front 2")
    id = request("front")
    replies = simulate(only: [], () => {
      tasks.map(["front", "front 2"], connection => send(connection, "START {id}"))
    })

    expect replies.sorted() == ["ERR already_used", "OK"]
    (winner, loser) = if replies[0] == "OK" { ("front", "front 2") } else { ("front 2", "front") }
    close(loser)
    wait(1s)
    expect status(id) == "cutting"
    close(winner)
    wait(1s)
    expect status(id) == "interrupted"
  })
}

test "a cut that's confirmed, aborted and destroyed together has one ending" {
  with_shop(1, () => {
    log_in("front 2")
    id = start_cut("front")
    replies = simulate(
      only: [],
      () => tasks.all(
        () => send("front", "CONFIRM {id}"),
        () => send("front 2", "ABORT {id}"),
        () => send("lou", "DESTROY {id}"),
      ),
    )

    if status(id) == "disputed" {
      expect replies == ("ERR destroyed", "OK", "OK")
    } else {
      expect status(id) == "finished"
      expect replies is ("OK", "OK" | "ERR finished", "ERR finished" | "ERR still_cutting")
    }
  })
}

// ## Whatever fails

test "whatever fails, a permission starts one cut at most, and that cut counts" {
  with_shop(1, () => {
    id = request("front")
    var replies = simulate(() => {
      tasks.map(["front", "back"], station => send(station, "START {id}"))
    })

    reconnect()
    replies.push(send("back", "START {id}"))
    expect replies.count(reply => reply == "OK") <= 1
    if replies[..2].all(reply => reply == "ERR not_saved") { expect replies[2] == "OK" }

    restart(power_loss)
    expect send("front", "START {id}") == "ERR already_used"
    expect balance() == "allowance=1 finished=0 unresolved=1 unused=0 available=0"
  })
}

// After a restart, every unresolved cut shows as interrupted. So this reads the saved row.
fn saved_stage() -> Text {
  [row] = stored_rows("permissions") else panic("there should be one permission")
  if row.value.contains("aborted") { "aborted" } else { "started" }
}

test "whatever fails, an acknowledged abort is kept, and its cut still counts" {
  with_shop(1, () => {
    id = start_cut("front")
    reply = simulate(() => send("front", "ABORT {id}"))

    reconnect()
    expect_promise_kept(reply, saved_stage(), before: "started", after: "aborted")
    expect send("back", "REQUEST ada door") == "ERR allowance_full"

    expect send("front", "ABORT {id}") == "OK"
    restart(power_loss)
    expect saved_stage() == "aborted"
    expect listing("REVIEW") == ["OK 1 end", "{id} interrupted ada door issued=front started=front"]
    expect balance() == "allowance=1 finished=0 unresolved=1 unused=0 available=0"
  })
}
