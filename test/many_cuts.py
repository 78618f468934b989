#!/usr/bin/env python3
"""A large shop's interrupted cuts, disputes and customers, with the longest names."""
from harness import (
    CUSTOMER, CUTS, Client, KEY, STATIONS, Server, dispute_all, interrupt_many_cuts, list_all,
    lou_sends, many_names, run_checks, start_many_cuts,
)


def check_many_interrupted_cuts():
    with Server() as server:
        _still_cutting, cuts = start_many_cuts()
        assert Client("locksmith", "lou").ask(f"DESTROY {cuts[0]}") == "ERR still_cutting"

        server.crash_and_restart()
        lou, station = Client("locksmith", "lou"), Client("station", STATIONS[0])
        for query in ["REVIEW", f"HISTORY {CUSTOMER}", f"COPIES {KEY}"]:
            listed = [row[:4] for row in list_all(lou, query)]
            assert listed == [[permission, "interrupted", CUSTOMER, KEY] for permission in cuts]

        assert station.ask(f"REQUEST {CUSTOMER} {KEY}") == "ERR allowance_full"
        assert lou.ask(f"DESTROY {cuts[0]}") == "OK"
        assert station.ask(f"REQUEST {CUSTOMER} {KEY}").startswith("OK ")


def check_many_disputes():
    """Every cut is written off and then disputed, after one freed copy has been given out again."""
    with Server() as server:
        cuts = interrupt_many_cuts(server)
        assert set(lou_sends("DESTROY", cuts)) == {"OK"}
        assert Client("station", STATIONS[0]).ask(f"REQUEST {CUSTOMER} {KEY}").startswith("OK ")
        copies_left = CUTS - 1
        dispute_all()

        server.crash_and_restart()
        lou, station = Client("locksmith", "lou"), Client("station", STATIONS[0])
        listed = [row[:2] for row in list_all(lou, "REVIEW")]
        assert listed == [[permission, "disputed"] for permission in cuts]
        assert station.ask(f"REQUEST {CUSTOMER} {KEY}") == "ERR disputed"
        assert lou.ask(f"BALANCE {CUSTOMER}").endswith(" unused=1 available=0")

        assert set(lou_sends("DISMISS", cuts)) == {"OK"}
        assert lou.ask("REVIEW") == "OK 0 end"
        assert lou.ask(f"BALANCE {CUSTOMER}").endswith(f" unused=1 available={copies_left}")

        assert sorted(lou_sends("CONFIRM", cuts)) == ["ERR allowance_full"] + ["OK"] * copies_left
        server.crash_and_restart()
        lou = Client("locksmith", "lou")
        assert f" finished={copies_left} unresolved=0 unused=1 " in lou.ask(f"BALANCE {CUSTOMER}")
        steps = [word.split("=")[0] for word in lou.ask(f"SHOW {cuts[0]}").split()[5:]]
        assert steps == ["issued", "started", "destroyed", "disputed", "dismissed", "confirmed"], steps


def check_many_customers():
    """Lists CUTS customers who have no copies and then one who has, after a clean restart too."""
    with Server() as server:
        interrupt_many_cuts(server)
        names = many_names()
        assert set(lou_sends("ALLOW", [f"{name} 1000000000" for name in names])) == {"OK"}

        lou = Client("locksmith", "lou")
        figures = "allowance=1000000000 finished=0 unresolved=0 unused=0 available=1000000000".split()
        expected = [[name] + figures for name in names]
        expected.append([CUSTOMER] + lou.ask(f"BALANCE {CUSTOMER}").split()[1:])
        assert list_all(lou, "CUSTOMERS") == expected

        server.stop()
        server.start()
        assert list_all(Client("locksmith", "lou"), "CUSTOMERS") == expected


run_checks(globals())
