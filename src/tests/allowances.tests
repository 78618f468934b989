// A customer's allowance: who sets it, and what fills it.
import tasks
import server/scenarios { kill, move_clock, power_loss }
import /src/main {
  abandon, balance, expect_promise_kept, listing, log_in, reconnect, request, restart, send,
  start_cut, status, with_server, with_shop,
}

with scenarios

test "unused permissions fill the allowance until they're canceled" {
  with_shop(2, () => {
    first = request("front")
    expect request("back") != first
    expect send("front", "REQUEST ada shed") == "ERR allowance_full"
    expect balance() == "allowance=2 finished=0 unresolved=0 unused=2 available=0"

    for caller in ["lou", "front"] { expect send(caller, "CANCEL {first}") == "OK" }
    expect balance() == "allowance=2 finished=0 unresolved=0 unused=1 available=1"
    _ = request("front")
  })
}

test "each customer has their own allowance, which can't go below what's in use" {
  with_shop(2, () => {
    _ = request("front")
    expect send("front", "REQUEST bo door") == "ERR unknown_customer"
    expect send("front", "BALANCE bo") == "ERR unknown_customer"
    expect send("lou", "ALLOW bo 0") == "OK"
    expect send("front", "REQUEST bo door") == "ERR allowance_full"

    expect send("lou", "ALLOW ada 0") == "ERR below_usage"
    expect send("lou", "ALLOW ada 1") == "OK"
    expect send("front", "REQUEST ada door") == "ERR allowance_full"
  })
}

test "a station can't set an allowance" {
  with_server(() => {
    log_in("front")
    expect send("front", "ALLOW ada 9") == "ERR forbidden"
  })
}

test "a repeated ALLOW undoes another locksmith's newer one" {
  with_server(() => {
    log_in("mia")
    for (locksmith, copies) in [("lou", 5), ("mia", 0), ("lou", 5)] {
      expect send(locksmith, "ALLOW bo {copies}") == "OK"
    }

    expect balance("bo") == "allowance=5 finished=0 unresolved=0 unused=0 available=5"
  })
}

test "a permission doesn't expire, and an interrupted cut counts, however much time passes" {
  with_shop(2, () => {
    cut = start_cut("front")
    unused = request("front")
    move_clock(24h * 3_650)
    restart(kill)

    expect send("back", "REQUEST ada door") == "ERR allowance_full"
    expect status(cut) == "interrupted"
    expect send("back", "START {unused}") == "OK"
  })
}

test "when two stations ask for the last copy together, one gets it" {
  with_shop(1, () => {
    replies = simulate(only: [], () => {
      tasks.map(["front", "back"], station => send(station, "REQUEST ada door"))
    })

    expect replies.count(reply => reply.starts_with("OK ")) == 1
    expect replies.has("ERR allowance_full")
  })
}

test "an unanswered request may not be in the history yet, but it counts against the next" {
  with_shop(1, () => {
    abandon("front", "REQUEST ada door")
    expect listing("HISTORY ada") == ["OK 0 end"]

    expect send("front", "REQUEST ada door") == "ERR allowance_full"
    expect listing("HISTORY ada")[0] == "OK 1 end"
  })
}

// ## Whatever fails

test "whatever fails, the last copy isn't given out twice" {
  with_shop(1, () => {
    first = simulate(() => send("front", "REQUEST ada door"))

    reconnect()
    second = send("back", "REQUEST ada door")
    if first.starts_with("OK") { expect second == "ERR allowance_full" }
    if first == "ERR not_saved" { expect second.starts_with("OK") }
    expect balance() == "allowance=1 finished=0 unresolved=0 unused=1 available=0"
  })
}

test "whatever fails, an acknowledged cancellation is kept, and frees one copy" {
  with_shop(1, () => {
    id = request("front")
    reply = simulate(() => send("front", "CANCEL {id}"))

    reconnect()
    expect_promise_kept(reply, status(id), before: "unused", after: "canceled")

    expect send("front", "CANCEL {id}") == "OK"
    restart(power_loss)
    expect send("back", "START {id}") == "ERR canceled"
    expect balance() == "allowance=1 finished=0 unresolved=0 unused=0 available=1"
  })
}

test "whatever fails, an acknowledged lowering of an allowance is kept" {
  with_shop(3, () => {
    _ = request("front")
    reply = simulate(() => send("lou", "ALLOW ada 1"))

    reconnect()
    expect_promise_kept(
      reply,
      balance(),
      before: "allowance=3 finished=0 unresolved=0 unused=1 available=2",
      after: "allowance=1 finished=0 unresolved=0 unused=1 available=0",
    )

    expect send("lou", "ALLOW ada 1") == "OK"
    restart(power_loss)
    expect send("front", "REQUEST ada door") == "ERR allowance_full"
  })
}

test "whatever fails, the last copy isn't both given out and taken away" {
  with_shop(1, () => {
    (lowered, requested) = simulate(() => {
      tasks.all(() => send("lou", "ALLOW ada 0"), () => send("front", "REQUEST ada door"))
    })

    reconnect()
    taken_away = "allowance=0 finished=0 unresolved=0 unused=0 available=0"
    given_out = "allowance=1 finished=0 unresolved=0 unused=1 available=0"
    untouched = "allowance=1 finished=0 unresolved=0 unused=0 available=1"
    seen = balance()
    if lowered == "OK" { expect seen == taken_away }
    if requested.starts_with("OK") { expect seen == given_out }
    expect seen == taken_away or seen == given_out or seen == untouched
  })
}
