// A cut that its station confirms after the blank was destroyed is disputed until it's settled.
import tasks
import server/scenarios { checkpoint, close, kill, power_loss, set_disk_fault, wait }
import /src/main {
  Interruption, abandon, balance, destroyed_cut, disputed_cut, expect_promise_kept, expect_timed,
  finished_cut, interrupt, listing, log_in, lou_sends, present, reconnect, request, restart, send,
  shown, start_cut, status, with_shop,
}

with scenarios

// ## Recording a dispute

test "a confirmation that comes after the blank was destroyed is refused, logged and disputed" {
  with_shop(1, () => {
    id = start_cut("front")
    interrupt(id, :disconnect)
    expect send("lou", "DESTROY {id}") == "OK"

    since = checkpoint()
    expect send("front", "CONFIRM {id}") == "ERR destroyed"
    expect since.was_logged(id)
    expect status(id) == "disputed"
  })
}

test "each late confirmation is logged as a warning, even after a dismissal" {
  with_shop(7, () => {
    log_in("mia")
    since = checkpoint()
    id = disputed_cut()
    expect send("mia", "DISMISS {id}") == "OK"
    expect send("front", "CONFIRM {id}") == "ERR destroyed"

    expect send("lou", "REVIEW") == "OK 0 end"
    expect since.log_lines().count(line => line.contains("warning: front confirmed {id}")) == 2
  })
}

test "only the station that started a cut can dispute its write-off" {
  with_shop(1, () => {
    id = start_cut("front")
    close("front")
    wait(1s)
    expect send("lou", "DESTROY {id}") == "OK"
    expect send("back", "CONFIRM {id}") == "ERR other_station"
    expect send("lou", "REVIEW") == "OK 0 end"

    log_in("front")
    expect send("front", "CONFIRM {id}") == "ERR destroyed"
    steps = "issued=front started=front destroyed=lou disputed=front"
    expect listing("REVIEW") == ["OK 1 end", "{id} disputed ada door {steps}"]
    expect balance() == "allowance=1 finished=0 unresolved=0 unused=0 available=0"
  })
}

test "a disputed cut stays in the review, in the order of issue, and doesn't count" {
  stop = each(Interruption.shutdown, :crash, :power_failure)
  with_shop(2, () => {
    earlier = start_cut("back")
    id = destroyed_cut()
    later = start_cut("back")
    _ = expect_timed("disputed", () => {
      expect send("front", "CONFIRM {id}") == "ERR destroyed"
      id
    })

    record = send("lou", "SHOW {id}")

    interrupt(id, stop)
    expect send("front", "CONFIRM {id}") == "ERR destroyed"
    expect send("lou", "SHOW {id}") == record
    expect listing("REVIEW") == [
      "OK 3 end",
      "{earlier} interrupted ada door issued=back started=back",
      "{id} disputed ada door issued=front started=front destroyed=lou disputed=front",
      "{later} interrupted ada door issued=back started=back",
    ]
    expect balance() == "allowance=2 finished=0 unresolved=2 unused=0 available=0"
  })
}

test "a dispute outlives a crash, a repeated write-off and a station's dismissal" {
  with_shop(1, () => {
    id = disputed_cut()
    review = send("lou", "REVIEW")
    restart(kill)
    expect send("front", "CONFIRM {id}") == "ERR destroyed"
    expect send("lou", "DESTROY {id}") == "OK"
    expect send("front", "DISMISS {id}") == "ERR forbidden"
    expect send("lou", "REVIEW") == review
  })
}

test "a dispute that can't be saved isn't answered with ERR destroyed" {
  with_shop(1, () => {
    id = destroyed_cut()
    set_disk_fault(:full)
    expect send("front", "CONFIRM {id}") == "ERR not_saved"
    expect status(id) == "destroyed"

    set_disk_fault(:ok)
    expect send("front", "CONFIRM {id}") == "ERR destroyed"
    expect status(id) == "disputed"
  })
}

// ## A disputed cut's copy

test "a disputed cut's copy isn't given out again, even after a crash, until it's dismissed" {
  with_shop(1, () => {
    id = disputed_cut()
    expect send("back", "REQUEST ada door") == "ERR disputed"

    restart(kill)
    expect balance() == "allowance=1 finished=0 unresolved=0 unused=0 available=0"
    expect send("back", "REQUEST ada door") == "ERR disputed"

    log_in("mia")
    expect send("mia", "DISMISS {id}") == "OK"
    _ = request("back")
  })
}

test "a disputed cut holds a copy of its own key, and of no other" {
  with_shop(9, () => {
    log_in("mia")
    lou_sends(["REGISTER safe ada 1", "REGISTER shed ada 5"])
    _ = finished_cut("front", key: "shed")
    id = disputed_cut(key: "safe")
    expect send("front", "REQUEST ada safe") == "ERR disputed"
    _ = request("front", key: "shed")
    expect shown("KEY safe")
      == "safe ada limit=1 finished=0 unresolved=0 unused=0 available=0 registered=lou"
    expect balance() == "allowance=9 finished=1 unresolved=0 unused=1 available=6"

    expect send("mia", "CONFIRM {id}") == "OK"
    expect send("front", "REQUEST ada safe") == "ERR key_full"
  })
}

test "a permission from before a dispute still starts" {
  with_shop(1, () => {
    destroyed = destroyed_cut()
    earlier = request("back")
    expect send("front", "CONFIRM {destroyed}") == "ERR destroyed"
    expect balance() == "allowance=1 finished=0 unresolved=0 unused=1 available=0"
    expect send("back", "REQUEST ada door") == "ERR allowance_full"
    expect send("back", "START {earlier}") == "OK"
  })
}

test "a disputed cut's copy isn't available, but doesn't stop a lower allowance" {
  with_shop(7, () => {
    _ = disputed_cut()
    expect balance() == "allowance=7 finished=0 unresolved=0 unused=0 available=6"
    expect send("lou", "ALLOW ada 0") == "OK"
    expect send("front", "REQUEST ada door") == "ERR allowance_full"
  })
}

test "when two stations ask for the one copy that a dispute leaves, one gets it" {
  line = each("ALLOW ada 2", "REGISTER door ada 2")
  with_shop(9, () => {
    _ = disputed_cut()
    expect send("lou", line) == "OK"
    replies = simulate(only: [], () => {
      tasks.map(["front", "back"], station => send(station, "REQUEST ada door"))
    })

    expect replies.count(reply => reply.starts_with("OK ")) == 1
    expect replies.has("ERR disputed")
  })
}

test "a dispute that's still being saved already holds its copy" {
  with_shop(1, () => {
    abandon("front", "CONFIRM {destroyed_cut()}")
    expect listing("REVIEW") == ["OK 0 end"]
    expect send("back", "REQUEST ada door") == "ERR disputed"
  })
}

// ## Settling a dispute

test "a disputed cut whose copy has been taken can be confirmed once a copy is freed" {
  with_shop(1, () => {
    log_in("mia")
    id = disputed_cut()
    expect send("back", "REQUEST ada door") == "ERR disputed"
    expect send("mia", "ALLOW ada 2") == "OK"
    other = request("back")
    expect send("mia", "ALLOW ada 1") == "OK"
    expect send("mia", "CONFIRM {id}") == "ERR allowance_full"
    expect status(id) == "disputed"

    expect send("mia", "CANCEL {other}") == "OK"
    expect send("mia", "CONFIRM {id}") == "OK"
    steps = "issued=front started=front destroyed=lou disputed=front confirmed=mia"
    expect shown("SHOW {id}") == "{id} finished ada door {steps}"
    expect balance() == "allowance=1 finished=1 unresolved=0 unused=0 available=0"
    expect send("lou", "DESTROY {id}") == "ERR finished"
    expect send("lou", "DISMISS {id}") == "ERR not_disputed"
  })
}

test "a disputed cut of a full key can be confirmed once its limit is raised" {
  with_shop(5, () => {
    expect send("lou", "REGISTER door ada 1") == "OK"
    id = start_cut("front")
    close("front")
    wait(1s)
    expect send("back", "REQUEST ada door") == "ERR key_full"
    expect send("lou", "DESTROY {id}") == "OK"
    _ = finished_cut("back")

    for name in ["front", "mia"] { log_in(name) }
    expect send("front", "CONFIRM {id}") == "ERR destroyed"
    expect send("mia", "CONFIRM {id}") == "ERR key_full"
    expect status(id) == "disputed"

    expect send("mia", "REGISTER door ada 2") == "OK"
    expect send("mia", "CONFIRM {id}") == "OK"
    expect send("lou", "REGISTER door ada 2") == "OK"
    expect shown("KEY door")
      == "door ada limit=2 finished=2 unresolved=0 unused=0 available=0 registered=mia"
    expect balance() == "allowance=5 finished=2 unresolved=0 unused=0 available=3"
  })
}

test "a dismissal needs a dispute, and keeps the name of the first locksmith to send it" {
  with_shop(1, () => {
    log_in("mia")
    id = destroyed_cut()
    expect send("lou", "DISMISS {id}") == "ERR not_disputed"
    expect send("front", "CONFIRM {id}") == "ERR destroyed"

    for locksmith in ["mia", "lou"] { expect send(locksmith, "DISMISS {id}") == "OK" }
    expect send("front", "CONFIRM {id}") == "ERR destroyed"
    expect send("lou", "REVIEW") == "OK 0 end"
    steps = "issued=front started=front destroyed=lou disputed=front dismissed=mia"
    expect shown("SHOW {id}") == "{id} destroyed ada door {steps}"
  })
}

test "a dismissed cut can't be disputed again, but can be confirmed, and keeps all its steps" {
  with_shop(1, () => {
    id = disputed_cut()
    _ = expect_timed("dismissed", () => present("lou", "DISMISS", id))

    restart(power_loss)
    expect send("front", "CONFIRM {id}") == "ERR destroyed"
    expect listing("REVIEW") == ["OK 0 end"]

    expect send("lou", "CONFIRM {id}") == "OK"
    steps = "issued=front started=front destroyed=lou disputed=front dismissed=lou confirmed=lou"
    expect listing("SHOW {id}") == ["OK {id} finished ada door {steps}"]
    expect send("lou", "DISMISS {id}") == "ERR not_disputed"
  })
}

test "a dismissal that races with a dispute doesn't hide it unless it gets OK" {
  with_shop(1, () => {
    id = destroyed_cut()
    (confirmed, dismissed) = simulate(only: [], () => {
      tasks.all(() => send("front", "CONFIRM {id}"), () => send("lou", "DISMISS {id}"))
    })

    expect confirmed == "ERR destroyed"
    expect (dismissed, status(id)) is ("OK", "destroyed") | ("ERR not_disputed", "disputed")
  })
}

// ## Whatever fails

// The second of these writes nothing, so it could be answered before the first is saved.
test "whatever fails, a station that's told ERR destroyed has its cut in the review" {
  with_shop(1, () => {
    log_in("front 2")
    id = destroyed_cut()
    set_disk_fault(each(:ok, :slow(50ms)))
    replies = simulate(() => {
      tasks.map(["front", "front 2"], connection => send(connection, "CONFIRM {id}"))
    })

    restart(power_loss)
    record = "ada door issued=front started=front destroyed=lou disputed=front"
    listed: List<Text> = ["OK 1 end", "{id} disputed {record}"]
    expect replies.all(reply => reply is "ERR destroyed" | "ERR not_saved" | "ERR maybe_saved" | "")
    if replies.has("ERR destroyed") { expect listing("REVIEW") == listed }
    if replies.all(reply => reply == "ERR not_saved") { expect status(id) == "destroyed" }

    expect send("front", "CONFIRM {id}") == "ERR destroyed"
    expect listing("REVIEW") == listed
  })
}

test "whatever fails, a dispute stays until a locksmith's answer is saved, and that's kept" {
  (verb, ending) = each(("DISMISS", "destroyed"), ("CONFIRM", "finished"))
  with_shop(1, () => {
    id = disputed_cut()
    reply = simulate(() => send("lou", "{verb} {id}"))

    reconnect()
    expect_promise_kept(reply, status(id), before: "disputed", after: ending)

    expect send("lou", "{verb} {id}") == "OK"
    restart(power_loss)
    expect status(id) == ending
    expect listing("REVIEW") == ["OK 0 end"]
  })
}
