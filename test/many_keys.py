#!/usr/bin/env python3
"""A large shop's registered keys and corrections, with the longest names."""
from harness import (
    CUSTOMER, CUTS, Client, KEY, RIGHT_KEY, STATIONS, Server, all_stations, dispute_all,
    expect_corrected, interrupt_many_cuts, list_all, lou_sends, many_names, run_checks, together,
)


def check_many_keys():
    """Registers a key that has CUTS finished copies, and as many other keys."""
    with Server() as server:
        assert set(lou_sends("CONFIRM", interrupt_many_cuts(server))) == {"OK"}
        lou, stations = Client("locksmith", "lou"), all_stations()
        spare = 3
        assert lou.ask(f"ALLOW {CUSTOMER} 1000000000") == "OK"
        assert lou.ask(f"REGISTER {KEY} {CUSTOMER} {CUTS - 1}") == "ERR below_usage"
        assert lou.ask(f"REGISTER {KEY} {CUSTOMER} {CUTS + spare}") == "OK"

        replies = together(stations, [f"REQUEST {CUSTOMER} {KEY}"] * len(stations))
        assert sum(reply.startswith("OK ") for reply in replies) == spare, replies
        assert replies.count("ERR key_full") == len(stations) - spare, replies

        keys = many_names()
        assert set(lou_sends("REGISTER", [f"{key} {CUSTOMER} 1000000000" for key in keys])) == {"OK"}

        server.crash_and_restart()
        lou = Client("locksmith", "lou")
        listed = list_all(lou, f"KEYS {CUSTOMER}")
        assert [row[0] for row in listed] == keys + [KEY]
        figures = f"limit={CUTS + spare} finished={CUTS} unresolved=0 unused={spare} available=0"
        assert " ".join(listed[-1][2:7]) == figures, listed[-1]

        assert set(lou_sends("UNREGISTER", keys + [KEY])) == {"OK"}
        assert lou.ask(f"KEYS {CUSTOMER}") == "OK 0 end"


def check_many_corrections():
    """Moves a long history to a key that's one copy short of room for it, and then has enough."""
    with Server() as server:
        # Each record has every step, apart from one that stays destroyed, and so needs no room.
        # An unused permission takes its copy, so CUTS permissions count.
        cuts = interrupt_many_cuts(server)
        assert set(lou_sends("DESTROY", cuts)) == {"OK"}
        dispute_all()
        assert set(lou_sends("DISMISS", cuts) + lou_sends("CONFIRM", cuts[1:])) == {"OK"}
        assert Client("station", STATIONS[0]).ask(f"REQUEST {CUSTOMER} {KEY}").startswith("OK ")

        lou = Client("locksmith", "lou")
        rows, balance = list_all(lou, f"COPIES {KEY}"), lou.ask(f"BALANCE {CUSTOMER}")
        corrections = [f"{row[0]} {RIGHT_KEY}" for row in rows]
        assert len(rows) == CUTS + 1
        assert lou.ask(f"REGISTER {RIGHT_KEY} {CUSTOMER} {CUTS - 1}") == "OK"
        assert sorted(lou_sends("CORRECT", corrections)) == ["ERR key_full"] + ["OK"] * (len(rows) - 1)

        assert lou.ask(f"REGISTER {RIGHT_KEY} {CUSTOMER} {CUTS}") == "OK"
        assert set(lou_sends("CORRECT", corrections)) == {"OK"}
        assert lou.ask(f"BALANCE {CUSTOMER}") == balance

        server.crash_and_restart()
        expect_corrected(rows, was=KEY, key=RIGHT_KEY)


run_checks(globals())
