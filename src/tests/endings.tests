// How an interrupted cut ends: its blank is destroyed, or its key is confirmed.
import tasks
import server/scenarios { close, power_loss, send_sigterm, set_disk_fault, start, wait }
import /src/main {
  Interruption, abandon, balance, destroyed_cut, expect_promise_kept, interrupt, listing, log_in,
  present, reconnect, request, restart, send, shown, start_cut, status, with_shop,
}

with scenarios

// ## Destroyed blanks

test "only a locksmith can free a cut's copy, and only once the cut is interrupted" {
  interruption = each(Interruption.all)
  with_shop(1, () => {
    id = start_cut("front")
    expect send("lou", "DESTROY {id}") == "ERR still_cutting"

    interrupt(id, interruption)
    expect send("front", "DESTROY {id}") == "ERR forbidden"
    for _ in 0..2 { expect send("lou", "DESTROY {id}") == "OK" }
    expect balance() == "allowance=1 finished=0 unresolved=0 unused=0 available=1"
    expect send("front", "START {id}") == "ERR already_used"
    _ = start_cut("front")
  })
}

test "a cut that's confirmed and destroyed together ends up as just one of those" {
  with_shop(1, () => {
    id = start_cut("front")
    interrupt(id, :disconnect)
    replies = simulate(only: [], () => {
      tasks.all(() => send("front", "CONFIRM {id}"), () => send("lou", "DESTROY {id}"))
    })

    expect replies is ("OK", "ERR finished") | ("ERR destroyed", "OK")
    expect status(id) == if replies.0 == "OK" { "finished" } else { "disputed" }
  })
}

test "a locksmith can't end a cut by a request that races with its station's login and start" {
  verb = each("DESTROY", "CONFIRM")
  with_shop(1, () => {
    id = request("back")

    // Changes wait in line, each with an older view of who's connected.
    set_disk_fault(:slow(50ms))
    (_, start_replies, ending_reply) = simulate(
      only: [],
      () => tasks.all(
        () => send("lou", "ALLOW bo 1"),
        () => send("front 2", "LOGIN station test-token-for-front\nSTART {id}"),
        () => send("lou 2", "LOGIN locksmith test-token-for-lou\n{verb} {id}"),
      ),
    )

    expect start_replies == "OK front\nOK"
    expect ending_reply is "OK lou\nERR not_started" | "OK lou\nERR still_cutting"
    expect status(id) == "cutting"
  })
}

test "a blank can't be destroyed while its unanswered confirmation is being saved" {
  with_shop(1, () => {
    id = start_cut("front")
    interrupt(id, :disconnect)
    abandon("front", "CONFIRM {id}")
    expect status(id) == "interrupted"

    expect send("lou", "DESTROY {id}") == "ERR finished"
  })
}

// ## A locksmith's confirmation

test "a locksmith can confirm a cut once it's interrupted, and its station's repeat changes nothing" {
  interruption = each(Interruption.all)
  with_shop(1, () => {
    id = start_cut("front")
    expect send("lou", "CONFIRM {id}") == "ERR still_cutting"

    interrupt(id, interruption)
    expect send("lou", "CONFIRM {id}") == "OK"
    expect listing("SHOW {id}")
      == ["OK {id} finished ada door issued=front started=front confirmed=lou"]
    expect listing("REVIEW") == ["OK 0 end"]
    expect balance() == "allowance=1 finished=1 unresolved=0 unused=0 available=0"

    record = send("lou", "SHOW {id}")
    expect send("front", "CONFIRM {id}") == "OK"
    expect send("lou", "SHOW {id}") == record
  })
}

test "a locksmith can confirm a cut while its station is away" {
  with_shop(1, () => {
    id = start_cut("front")
    expect send("lou", "CONFIRM {id}") == "ERR still_cutting"
    close("front")
    wait(1s)
    expect send("lou", "CONFIRM {id}") == "OK"
    expect shown("SHOW {id}") == "{id} finished ada door issued=front started=front confirmed=lou"
    expect send("lou", "REVIEW") == "OK 0 end"

    record = send("lou", "SHOW {id}")
    log_in("front")
    expect send("front", "CONFIRM {id}") == "OK"
    expect send("lou", "SHOW {id}") == record
  })
}

test "a locksmith can put a mistaken write-off right, which takes its copy back" {
  with_shop(1, () => {
    id = present("back", "ABORT", start_cut("back"))
    for verb in ["DESTROY", "CONFIRM"] { expect send("lou", "{verb} {id}") == "OK" }
    expect shown("SHOW {id}")
      == "{id} finished ada door issued=back started=back destroyed=lou confirmed=lou"
    expect send("back", "REQUEST ada door") == "ERR allowance_full"
  })
}

test "a locksmith can confirm a destroyed cut once there's a copy left for it" {
  is_raised = each(true, false)
  with_shop(1, () => {
    id = destroyed_cut()
    other = request("back")
    expect send("lou", "CONFIRM {id}") == "ERR allowance_full"
    expect status(id) == "destroyed"

    expect send("lou", if is_raised { "ALLOW ada 2" } else { "CANCEL {other}" }) == "OK"
    for _ in 0..2 { expect send("lou", "CONFIRM {id}") == "OK" }
    expect listing("SHOW {id}")
      == ["OK {id} finished ada door issued=front started=front destroyed=lou confirmed=lou"]
    expect send("back", "REQUEST ada door") == "ERR allowance_full"
  })
}

test "when two destroyed cuts are confirmed as a station asks for the last copy, one gets it" {
  with_shop(1, () => {
    log_in("lou 2")
    first = destroyed_cut()
    second = destroyed_cut()
    requests: List<(Text, Text)> = [
      ("lou", "CONFIRM {first}"),
      ("lou 2", "CONFIRM {second}"),
      ("back", "REQUEST ada door"),
    ]
    replies = simulate(only: [], () => tasks.map(requests, ((caller, line)) => send(caller, line)))

    expect replies.count(reply => reply.starts_with("OK")) == 1
    expect replies.count(reply => reply == "ERR allowance_full") == 2
  })
}

test "a station and a locksmith who share a name each confirm in their own role" {
  with_shop(1, () => {
    send_sigterm()
    start(["LOCKSMITH_TOKENS=lou:test-token-for-lou,front:test-token-for-a-namesake"])
    reconnect()
    expect send("namesake", "LOGIN locksmith test-token-for-a-namesake") == "OK front"

    id = start_cut("front")
    expect send("namesake", "CONFIRM {id}") == "ERR still_cutting"
    interrupt(id, :abort)
    expect send("namesake", "DESTROY {id}") == "OK"
    expect send("front", "CONFIRM {id}") == "ERR destroyed"
    expect send("namesake", "CONFIRM {id}") == "OK"
  })
}

// ## Whatever fails

test "whatever fails, a cut's acknowledged ending is kept, and can safely be sent again" {
  (caller, verb, ending) = each(("lou", "DESTROY", "destroyed"), ("front", "CONFIRM", "finished"))
  with_shop(1, () => {
    id = start_cut("front")
    interrupt(id, :disconnect)
    reply = simulate(() => send(caller, "{verb} {id}"))

    reconnect()
    expect_promise_kept(reply, status(id), before: "interrupted", after: ending)

    expect send(caller, "{verb} {id}") == "OK"
    expect status(id) == ending
  })
}

test "whatever fails, the last copy doesn't go to both a destroyed cut and a new permission" {
  with_shop(1, () => {
    id = destroyed_cut()
    (confirmed, requested) = simulate(() => {
      tasks.all(() => send("lou", "CONFIRM {id}"), () => send("back", "REQUEST ada door"))
    })

    restart(power_loss)
    finished = "allowance=1 finished=1 unresolved=0 unused=0 available=0"
    given_out = "allowance=1 finished=0 unresolved=0 unused=1 available=0"
    untouched = "allowance=1 finished=0 unresolved=0 unused=0 available=1"
    seen = balance()
    if confirmed == "OK" { expect seen == finished }
    if requested.starts_with("OK") { expect seen == given_out }
    expect seen == finished or seen == given_out or seen == untouched
    expect status(id) == if seen == finished { "finished" } else { "destroyed" }
  })
}
