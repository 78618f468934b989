// A registered key is kept to its owner and its limit.
import tasks
import time
import server/scenarios { kill, power_loss, wait }
import /src/main {
  abandon, balance, destroyed_cut, expect_promise_kept, finished_cut, listing, log_in, lou_sends,
  request, restart, send, shown, start_cut, with_server, with_shop,
}

with scenarios

// ## Registering a key

test "a registration needs a locksmith, a customer, a key that's nobody else's and room for it" {
  with_shop(5, () => {
    lou_sends(["REGISTER master ada 1", "ALLOW eve 5"])
    _ = request("front", "ada", "master")

    expect send("lou", "REGISTER master eve 9") == "ERR other_customer"
    expect send("lou", "REGISTER master ada 0") == "ERR below_usage"
    expect send("lou", "REGISTER till nobody 1") == "ERR unknown_customer"
    expect send("front", "REGISTER master ada 9") == "ERR forbidden"
    expect send("front", "UNREGISTER master") == "ERR forbidden"
    for query in ["KEYS eve", "COPIES till"] { expect send("lou", query) == "OK 0 end" }
  })
}

test "a registration counts another customer's earlier permissions, and outlives a crash" {
  with_shop(2, () => {
    expect send("lou", "ALLOW eve 5") == "OK"
    started = start_cut("front", "eve", "gate")
    unused = request("front", "eve", "gate")
    expect send("lou", "REGISTER gate ada 1") == "ERR below_usage"
    expect send("lou", "REGISTER gate ada 3") == "OK"
    expect send("front", "CONFIRM {started}") == "OK"
    expect send("front", "START {unused}") == "ERR other_customer"

    expect shown("KEY gate")
      == "gate ada limit=3 finished=1 unresolved=0 unused=1 available=1 registered=lou"
    expect listing("COPIES gate") == [
      "OK 2 end",
      "{started} finished eve gate issued=front started=front confirmed=front",
      "{unused} unused eve gate issued=front",
    ]
    expect balance() == "allowance=2 finished=0 unresolved=0 unused=0 available=2"

    gate = send("lou", "KEY gate")
    restart(kill)
    expect send("lou", "KEY gate") == gate
    expect send("lou", "CANCEL {unused}") == "OK"
    expect shown("KEY gate")
      == "gate ada limit=3 finished=1 unresolved=0 unused=0 available=2 registered=lou"
  })
}

test "a key has the time of the latest registration that changed something" {
  with_shop(1, () => {
    for limit in [1, 2] {
      wait(10s)
      earliest = Clock.now()
      expect send("lou", "REGISTER door ada {limit}") == "OK"
      latest = Clock.now()

      wait(10s)
      expect send("lou", "REGISTER door ada {limit}") == "OK"
      registered =
        time.parse(send("lou", "KEY door").cut('@').1 else "") else panic("it has no time")
      expect earliest <= registered <= latest
    }
  })
}

test "a repeated REGISTER undoes another locksmith's newer one, for a key with its owner's name" {
  with_server(() => {
    log_in("mia")
    expect send("lou", "ALLOW bo 5") == "OK"
    for (locksmith, limit) in [("lou", 3), ("mia", 1), ("lou", 3)] {
      expect send(locksmith, "REGISTER bo bo {limit}") == "OK"
    }

    expect shown("KEY bo")
      == "bo bo limit=3 finished=0 unresolved=0 unused=0 available=3 registered=lou"
  })
}

test "a key keeps its copies when it changes its owner" {
  with_shop(5, () => {
    expect send("lou", "ALLOW eve 5") == "OK"
    _ = finished_cut("front", "eve", "gate")
    lou_sends(["REGISTER gate ada 3", "UNREGISTER gate"])
    expect send("lou", "UNREGISTER gate") == "ERR unknown_key"

    expect send("lou", "REGISTER gate eve 1") == "OK"
    expect send("front", "REQUEST eve gate") == "ERR key_full"
    expect send("front", "REQUEST eve till") == "ERR unknown_key"

    expect send("lou", "UNREGISTER gate") == "OK"
    _ = request("front", "eve", "till")
  })
}

test "when two locksmiths register a key to different customers together, one of them owns it" {
  with_shop(1, () => {
    log_in("mia")
    expect send("lou", "ALLOW bo 1") == "OK"
    replies = simulate(only: [], () => {
      tasks.all(() => send("lou", "REGISTER door ada 1"), () => send("mia", "REGISTER door bo 1"))
    })

    expect replies is ("OK", "ERR other_customer") | ("ERR other_customer", "OK")
    (owner, locksmith) = if replies.0 == "OK" { ("ada", "lou") } else { ("bo", "mia") }
    figures = "limit=1 finished=0 unresolved=0 unused=0 available=1"
    expect listing("KEY door") == ["OK door {owner} {figures} registered={locksmith}"]
  })
}

// ## Its owner

test "a customer who owns no key gets only those that aren't registered" {
  with_shop(5, () => {
    lou_sends(["REGISTER master ada 1", "ALLOW eve 5"])
    _ = request("front", "ada", "master")
    expect send("front", "REQUEST eve master") == "ERR other_customer"
    _ = request("front", "eve", "gate")

    expect send("lou", "KEY gate") == "ERR unknown_key"
    expect send("lou", "KEYS eve") == "OK 0 end"
  })
}

test "another customer's unused permission waits, and counts, while its key is registered" {
  with_shop(1, () => {
    id = request("front")
    expect send("lou", "ALLOW bo 9") == "OK"
    expect send("lou", "REGISTER door bo 2") == "OK"
    expect send("front", "START {id}") == "ERR other_customer"
    expect balance() == "allowance=1 finished=0 unresolved=0 unused=1 available=0"
    expect listing("KEY door")
      == ["OK door bo limit=2 finished=0 unresolved=0 unused=1 available=1 registered=lou"]

    expect send("lou", "UNREGISTER door") == "OK"
    expect send("front", "START {id}") == "OK"
  })
}

test "a registration that's still being saved already keeps the key from other customers" {
  is_start = each(true, false)
  with_shop(2, () => {
    id = request("front")
    expect send("lou", "ALLOW bo 1") == "OK"
    abandon("lou", "REGISTER door bo 9")
    expect send("lou", "KEY door") == "ERR unknown_key"

    line = if is_start { "START {id}" } else { "REQUEST ada door" }
    expect send("front", line) == "ERR other_customer"
  })
}

// ## Its limit

test "each key has its own limit, and its owner gets no key that isn't registered" {
  with_shop(5, () => {
    lou_sends(["REGISTER shed ada 9", "REGISTER master ada 1"])
    _ = request("front", key: "master")
    expect send("front", "REQUEST ada master") == "ERR key_full"
    expect send("front", "REQUEST ada mastr") == "ERR unknown_key"
    _ = request("front", key: "shed")

    master = "master ada limit=1 finished=0 unresolved=0 unused=1 available=0 registered=lou"
    shed = "shed ada limit=9 finished=0 unresolved=0 unused=1 available=3 registered=lou"
    expect listing("KEYS ada") == ["OK 2 end", master, shed]
    expect listing("KEYS ada n") == ["OK 1 end", shed]
  })
}

test "a full allowance stops each of a customer's keys, whether or not its limit is full too" {
  with_shop(5, () => {
    lou_sends(["REGISTER master ada 1", "REGISTER gate ada 3"])
    for key in ["master", "gate"] { _ = finished_cut("front", "ada", key) }
    expect send("lou", "ALLOW ada 2") == "OK"

    expect shown("KEY gate")
      == "gate ada limit=3 finished=1 unresolved=0 unused=0 available=0 registered=lou"
    for key in ["gate", "master"] {
      expect send("front", "REQUEST ada {key}") == "ERR allowance_full"
    }
  })
}

test "when two stations ask for a key's last copy together, one gets it" {
  with_shop(9, () => {
    expect send("lou", "REGISTER door ada 1") == "OK"
    replies = simulate(only: [], () => {
      tasks.map(["front", "back"], station => send(station, "REQUEST ada door"))
    })

    expect replies.count(reply => reply.starts_with("OK ")) == 1
    expect replies.has("ERR key_full")
  })
}

test "a key's last copy goes to just one of a destroyed cut, a request and a lower limit" {
  with_shop(9, () => {
    log_in("mia")
    expect send("lou", "REGISTER door ada 1") == "OK"
    id = destroyed_cut()
    (confirmed, requested, lowered) = simulate(
      only: [],
      () => tasks.all(
        () => send("lou", "CONFIRM {id}"),
        () => send("back", "REQUEST ada door"),
        () => send("mia", "REGISTER door ada 0"),
      ),
    )

    expect (confirmed, if requested.starts_with("OK ") { "OK" } else { requested }, lowered) is (
      "OK",
      "ERR key_full",
      "ERR below_usage",
    )
      | ("ERR key_full", "OK", "ERR below_usage")
      | ("ERR key_full", "ERR key_full", "OK")
  })
}

// ## Whatever fails

test "whatever fails, an acknowledged registration, new limit or removal is kept" {
  figures = "finished=0 unresolved=0 unused=0 available=1 registered=lou"
  changes: List<(Text, Text, Text)> = [
    ("REGISTER shed ada 2", "shed", "shed ada limit=2 {figures}"),
    ("REGISTER door ada 2", "door", "door ada limit=2 {figures}"),
    ("UNREGISTER door", "door", "ERR unknown_key"),
  ]
  (line, key, after) = changes[each(0..changes.size)]
  with_shop(1, () => {
    expect send("lou", "REGISTER door ada 3") == "OK"
    before = shown("KEY {key}")
    reply = simulate(() => send("lou", line))

    restart(power_loss)
    expect_promise_kept(reply, shown("KEY {key}"), before, after)
  })
}

test "whatever fails, a key's last copy isn't given out twice" {
  with_shop(9, () => {
    expect send("lou", "REGISTER door ada 1") == "OK"
    var replies = simulate(() => {
      tasks.map(["front", "back"], station => send(station, "REQUEST ada door"))
    })

    restart(power_loss)
    replies.push(send("back", "REQUEST ada door"))
    expect replies.count(reply => reply.starts_with("OK")) <= 1
    expect shown("KEY door")
      == "door ada limit=1 finished=0 unresolved=0 unused=1 available=0 registered=lou"
  })
}
