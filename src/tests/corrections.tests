// A locksmith can put a key's name right, and the name that was asked for is kept.
import tasks
import server/scenarios { kill, power_loss, set_disk_fault }
import /src/main {
  balance, disputed_cut, expect_promise_kept, expect_timed, finished_cut, interrupt, listing,
  log_in, lou_sends, present, request, restart, send, shown, start_cut, time_of, with_shop,
}

with scenarios

// ## What a correction changes

test "a misspelled key that's finished counts against its right name once it's corrected" {
  with_shop(9, () => {
    id = finished_cut("front", key: "mastr")
    for _ in 0..2 { _ = request("front", key: "mastr") }
    lou_sends(["REGISTER master ada 5", "CORRECT {id} master"])

    steps = "issued=front started=front confirmed=front"
    expect shown("SHOW {id}") == "{id} finished ada master {steps} corrected=lou was=mastr"
    expect shown("KEY master")
      == "master ada limit=5 finished=1 unresolved=0 unused=0 available=4 registered=lou"
    expect balance() == "allowance=9 finished=1 unresolved=0 unused=2 available=6"
  })
}

test "a refused or needless correction changes nothing" {
  with_shop(9, () => {
    id = request("front", key: "mastr")
    lou_sends(["REGISTER master ada 5", "ALLOW eve 2", "REGISTER gate eve 2"])

    expect send("front", "CORRECT {id} master") == "ERR forbidden"
    expect send("lou", "CORRECT {id} till") == "ERR unknown_key"
    expect send("lou", "CORRECT {id} gate") == "ERR other_customer"
    expect send("lou", "CORRECT {id}") == "ERR bad_arguments"
    expect send("lou", "CORRECT {id} Master") == "ERR bad_arguments"
    expect send("lou", "CORRECT {"0".repeat(32)} till") == "ERR unknown_permission"
    expect send("lou", "CORRECT {id} mastr") == "OK"
    expect shown("SHOW {id}") == "{id} unused ada mastr issued=front"
  })
}

test "an interrupted cut can be corrected, and keeps its first name and latest correction" {
  with_shop(9, () => {
    log_in("mia")
    id = request("front", key: "mastr")
    lou_sends(["REGISTER master ada 5", "REGISTER shed ada 4"])
    expect send("front", "START {id}") == "OK"
    expect send("lou", "CORRECT {id} shed") == "ERR still_cutting"

    interrupt(id, :abort)
    expect send("lou", "CORRECT {id} shed") == "OK"
    steps = "issued=front started=front"
    expect listing("REVIEW")
      == ["OK 1 end", "{id} interrupted ada shed {steps} corrected=lou was=mastr"]
    expect shown("KEY shed")
      == "shed ada limit=4 finished=0 unresolved=1 unused=0 available=3 registered=lou"

    expect send("mia", "CORRECT {id} master") == "OK"
    expect send("front", "CONFIRM {id}") == "OK"
    expect send("lou", "CORRECT {id} master") == "OK"
    expect shown("SHOW {id}")
      == "{id} finished ada master {steps} confirmed=front corrected=mia was=mastr"
    expect shown("KEY shed")
      == "shed ada limit=4 finished=0 unresolved=0 unused=0 available=4 registered=lou"
  })
}

test "corrected permissions are listed and counted under their new key, even after a crash" {
  with_shop(9, () => {
    finished = List.filled_by(2, _ => finished_cut("front", key: "mastr"))
    canceled = present("lou", "CANCEL", request("front", key: "mastr"))
    expect send("lou", "REGISTER master ada 5") == "OK"
    lou_sends((finished + [canceled]).map(id => "CORRECT {id} master"))
    records = finished.map(id => copy send("lou", "SHOW {id}").trim_prefix("OK "))
    restart(kill)

    expect send("lou", "COPIES mastr") == "OK 0 end"
    expect send("lou", "COPIES master").starts_with("OK 3 end\n{records.join("\n")}\n")
    expect listing("COPIES master")[3..]
      == ["{canceled} canceled ada master issued=front canceled=lou corrected=lou was=mastr"]
    expect shown("KEY master")
      == "master ada limit=5 finished=2 unresolved=0 unused=0 available=3 registered=lou"
  })
}

test "a correction that's undone still shows" {
  with_shop(9, () => {
    log_in("mia")
    lou_sends(["REGISTER master ada 5", "REGISTER shed ada 4"])
    id = request("front", key: "shed")
    expect send("lou", "CORRECT {id} master") == "OK"
    expect send("mia", "CORRECT {id} shed") == "OK"
    expect send("front", "START {id}") == "OK"
    expect shown("SHOW {id}")
      == "{id} cutting ada shed issued=front started=front corrected=mia was=shed"
  })
}

test "a record has the time of the latest correction that changed something" {
  with_shop(1, () => {
    id = request("front")
    for key in ["shed", "gate"] {
      expect send("lou", "REGISTER {key} ada 1") == "OK"
      _ = expect_timed("corrected", () => {
        expect send("lou", "CORRECT {id} {key}") == "OK"
        id
      })

      record = send("lou", "SHOW {id}")
      restart(power_loss)
      expect send("lou", "CORRECT {id} {key}") == "OK"
      expect send("lou", "SHOW {id}") == record
    }
  })
}

// These are README.md's steps.
test "two customers who both have a door each get a key that counts just their own copies" {
  with_shop(1, () => {
    expect send("lou", "ALLOW bo 1") == "OK"
    doors = ["ada", "bo"].map(customer => (copy customer, request("front", customer, "door")))
    for (customer, id) in doors {
      expect send("lou", "REGISTER {customer}-door {customer} 1") == "OK"
      expect send("lou", "CORRECT {id} {customer}-door") == "OK"
      expect send("front", "START {id}") == "OK"
      figures = "limit=1 finished=0 unresolved=1 unused=0 available=0"
      expect shown("KEY {customer}-door") == "{customer}-door {customer} {figures} registered=lou"
    }

    expect send("lou", "COPIES door") == "OK 0 end"
  })
}

// ## Room in the new key's limit

test "a finished key isn't corrected to a full key, until that has room" {
  is_raised = each(true, false)
  with_shop(2, () => {
    id = start_cut("front")
    expect send("lou", "REGISTER shed ada 1") == "OK"
    other = request("back", "ada", "shed")
    expect send("lou", "CORRECT {id} shed") == "ERR still_cutting"
    expect send("front", "CONFIRM {id}") == "OK"
    expect send("lou", "CORRECT {id} shed") == "ERR key_full"
    expect shown("SHOW {id}") == "{id} finished ada door issued=front started=front confirmed=front"

    expect send("lou", if is_raised { "REGISTER shed ada 2" } else { "CANCEL {other}" }) == "OK"
    for _ in 0..2 { expect send("lou", "CORRECT {id} shed") == "OK" }
    expect send("lou", "ALLOW ada 9") == "OK"
    expect send("back", "REQUEST ada shed") == "ERR key_full"
  })
}

test "correcting a finished key off its name frees that copy, so it may not fit there again" {
  with_shop(9, () => {
    lou_sends(["REGISTER master ada 1", "REGISTER shed ada 5"])
    finished = finished_cut("front", key: "master")
    expect send("lou", "CORRECT {finished} shed") == "OK"
    unused = request("front", key: "master")
    expect send("lou", "CORRECT {finished} master") == "ERR key_full"

    steps = "issued=front started=front confirmed=front"
    expect listing("HISTORY ada") == [
      "OK 2 end",
      "{finished} finished ada shed {steps} corrected=lou was=master",
      "{unused} unused ada master issued=front",
    ]
  })
}

test "a disputed cut can be corrected to a full key, and stays in the review" {
  with_shop(1, () => {
    id = disputed_cut()
    expect send("lou", "REGISTER shed ada 0") == "OK"
    expect send("lou", "CORRECT {id} shed") == "OK"
    expect send("lou", "CONFIRM {id}") == "ERR key_full"
    steps = "issued=front started=front destroyed=lou disputed=front"
    expect listing("REVIEW")
      == ["OK 1 end", "{id} disputed ada shed {steps} corrected=lou was=door"]
  })
}

test "when two permissions are corrected as a station asks for a key's last copy, one gets it" {
  with_shop(9, () => {
    log_in("mia")
    requests: List<(Text, Text)> = [
      ("lou", "CORRECT {request("front")} shed"),
      ("mia", "CORRECT {request("front")} shed"),
      ("back", "REQUEST ada shed"),
    ]
    expect send("lou", "REGISTER shed ada 1") == "OK"
    replies = simulate(only: [], () => tasks.map(requests, ((caller, line)) => send(caller, line)))

    expect replies.count(reply => reply.starts_with("OK")) == 1
    expect replies.count(reply => reply == "ERR key_full") == 2
  })
}

// ## Starting a corrected permission

test "a permission that's corrected off a registered key doesn't start until it's corrected back" {
  with_shop(9, () => {
    lou_sends(["REGISTER master ada 1", "REGISTER shed ada 5"])
    id = request("front", key: "master")
    expect send("lou", "CORRECT {id} shed") == "OK"
    expect send("front", "START {id}") == "ERR corrected"
    expect shown("SHOW {id}") == "{id} unused ada shed issued=front corrected=lou was=master"

    expect send("lou", "CORRECT {id} master") == "OK"
    for verb in ["START", "CONFIRM"] { expect send("front", "{verb} {id}") == "OK" }
    expect send("front", "REQUEST ada master") == "ERR key_full"
  })
}

test "a corrected misspelling starts, but not a name that has since been registered to anyone" {
  with_shop(5, () => {
    gate = request("front", key: "gate")
    misspelled = request("front", key: "tll")
    lou_sends(["REGISTER till ada 5", "CORRECT {gate} till", "CORRECT {misspelled} till"])
    lou_sends(["ALLOW acme 9", "REGISTER gate acme 1"])

    expect send("front", "START {gate}") == "ERR corrected"
    for verb in ["START", "CONFIRM"] { expect send("front", "{verb} {misspelled}") == "OK" }
    expect send("lou", "CANCEL {gate}") == "OK"
    expect send("front", "START {gate}") == "ERR canceled"
  })
}

test "a correction that races with a station's login and start comes before the cut, or not at all" {
  with_shop(1, () => {
    id = request("back")
    expect send("lou", "REGISTER shed ada 1") == "OK"

    // Changes wait in line, each with an older view of who's connected.
    set_disk_fault(:slow(50ms))
    (_, started, corrected) = simulate(
      only: [],
      () => tasks.all(
        () => send("lou", "ALLOW bo 1"),
        () => send("front 2", "LOGIN station test-token-for-front\nSTART {id}"),
        () => send("mia", "LOGIN locksmith test-token-for-mia\nCORRECT {id} shed"),
      ),
    )

    expect started == "OK front\nOK"
    steps = "issued=back started=front"
    if corrected == "OK mia\nOK" {
      expect shown("SHOW {id}") == "{id} cutting ada shed {steps} corrected=mia was=door"
      expect time_of(id, "corrected") <= time_of(id, "started")
    } else {
      expect corrected == "OK mia\nERR still_cutting"
      expect shown("SHOW {id}") == "{id} cutting ada door {steps}"
    }
  })
}

// ## Whatever fails

test "whatever fails, an acknowledged correction is kept, and can safely be sent again" {
  with_shop(1, () => {
    id = request("front")
    expect send("lou", "REGISTER shed ada 1") == "OK"
    before = shown("SHOW {id}")
    after = "{id} unused ada shed issued=front corrected=lou was=door"
    reply = simulate(() => send("lou", "CORRECT {id} shed"))

    restart(power_loss)
    expect_promise_kept(reply, shown("SHOW {id}"), before, after)

    expect send("lou", "CORRECT {id} shed") == "OK"
    expect listing("COPIES shed") == ["OK 1 end", after]
    expect listing("COPIES door") == ["OK 0 end"]
  })
}
