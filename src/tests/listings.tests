// What the records and listings show, and in what order.
import server/scenarios { move_clock, power_loss }
import /src/main {
  destroyed_cut, expect_timed, finished_cut, interrupt, listing, lou_sends, present, request,
  restart, send, start_cut, with_shop,
}

with scenarios

test "a review has the unresolved cuts, and a history says who took each step" {
  with_shop(9, () => {
    finished = start_cut("back")
    destroyed = start_cut("front")
    interrupted = start_cut("front")
    cutting = request("front")
    canceled = request("back")
    unused = request("back")
    interrupt(interrupted, :disconnect)
    expect send("back", "CONFIRM {finished}") == "OK"
    expect send("lou", "DESTROY {destroyed}") == "OK"
    expect send("back", "START {cutting}") == "OK"
    expect send("lou", "CANCEL {canceled}") == "OK"

    history: List<Text> = [
      "{finished} finished ada door issued=back started=back confirmed=back",
      "{destroyed} destroyed ada door issued=front started=front destroyed=lou",
      "{interrupted} interrupted ada door issued=front started=front",
      "{cutting} cutting ada door issued=front started=back",
      "{canceled} canceled ada door issued=back canceled=lou",
      "{unused} unused ada door issued=back",
    ]
    expect listing("HISTORY ada") == ["OK 6 end"] + history
    expect listing("REVIEW") == ["OK 2 end", history[2], history[3]]
    expect listing("REVIEW {interrupted}") == ["OK 1 end", history[3]]

    expect listing("HISTORY bo") == ["ERR unknown_customer"]
    expect send("lou", "ALLOW bo 1") == "OK"
    expect listing("HISTORY bo") == ["OK 0 end"]
  })
}

test "a history can begin after any id, even another customer's or one that doesn't exist" {
  with_shop(1, () => {
    adas = request("front")
    expect send("lou", "ALLOW acme 9") == "OK"
    ids = ["shed", "master"].map(key => request("front", "acme", key))

    expect listing("HISTORY acme {adas}") == [
      "OK 2 end",
      "{ids[0]} unused acme shed issued=front",
      "{ids[1]} unused acme master issued=front",
    ]
    expect listing("HISTORY acme {"f".repeat(32)}") == ["OK 0 end"]
  })
}

test "every customer is listed with their balance, in pages of 100" {
  with_shop(1, () => {
    lou_sends(["ALLOW eve 5", "ALLOW acme 9", "ALLOW acmee 0"])
    for customer in ["acme", "acme", "eve"] { _ = finished_cut("front", customer) }
    _ = request("front", "acme")

    // Ada's one copy has gone to a second cut, and then the first is disputed.
    destroyed = destroyed_cut()
    _ = start_cut("back")
    expect send("front", "CONFIRM {destroyed}") == "ERR destroyed"

    eve = "eve allowance=5 finished=1 unresolved=0 unused=0 available=4"
    expect send("front", "CUSTOMERS").lines() == [
      "OK 4 end",
      "acme allowance=9 finished=2 unresolved=0 unused=1 available=6",
      "acmee allowance=0 finished=0 unresolved=0 unused=0 available=0",
      "ada allowance=1 finished=0 unresolved=1 unused=0 available=0",
      eve,
    ]
    expect send("front", "CUSTOMERS b") == "OK 1 end\n{eve}"
    expect send("front", "CUSTOMERS Ada") == "ERR bad_arguments"

    lou_sends(List.filled_by(97, number => "ALLOW c{number.zero_pad(2)} 1"))
    page = listing("CUSTOMERS")
    expect page.size == 101 and page[0] == "OK 100 more" and page[100].starts_with("c96 ")
    expect send("front", "CUSTOMERS c96") == "OK 1 end\n{eve}"
  })
}

test "each step has the time that it was taken, which a repeat or a restart doesn't change" {
  (caller, verb, step) = each(
    ("lou", "CANCEL", "canceled"),
    ("front", "CONFIRM", "confirmed"),
    ("lou", "CONFIRM", "confirmed"),
    ("lou", "DESTROY", "destroyed"),
  )

  with_shop(1, () => {
    id = expect_timed("issued", () => request("back"))
    if verb != "CANCEL" {
      _ = expect_timed("started", () => present("front", "START", id))
      interrupt(id, :abort)
    }

    _ = expect_timed(step, () => present(caller, verb, id))
    record = send("lou", "SHOW {id}")

    restart(power_loss)
    expect send(caller, "{verb} {id}") == "OK"
    expect send("lou", "SHOW {id}") == record
  })
}

test "listings keep the order of issue when the clock is set back" {
  with_shop(3, () => {
    first = start_cut("front")
    move_clock(-24h)
    second = start_cut("front")
    move_clock(-24h)
    restart(power_loss)
    third = start_cut("front")

    for query in ["REVIEW", "HISTORY ada", "COPIES door"] {
      expect listing(query)[1..].map(line => copy line.cut(' ').0) == [first, second, third]
    }
  })
}
