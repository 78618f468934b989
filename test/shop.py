#!/usr/bin/env python3
"""Runs the built server with real sockets and a real disk. Each check has a folder and a server of
its own, so it depends on no other.

The test runner sets PROGRAM and PORT. Set CUTS to try a larger shop.
"""
import contextlib
import os
import resource
import shutil
import socket
import struct
import subprocess
import time
import zipfile

PORT = int(os.environ["PORT"])
PROGRAM = os.path.abspath(os.environ["PROGRAM"])
HERE = os.path.dirname(os.path.abspath(__file__))
STATIONS = [f"station-{n}".ljust(64, "x") for n in range(100)]
ROUNDS = int(os.environ.get("CUTS", 10_000)) // len(STATIONS)
CUTS = ROUNDS * len(STATIONS)
CUSTOMER, KEY, RIGHT_KEY = "c" * 64, "k" * 64, "r" * 64  # the longest names
ENVIRONMENT = {
    **os.environ,
    "DATA": "data",
    "STATION_TOKENS": ",".join(f"{name}:test-token-for-{name}" for name in STATIONS),
    "LOCKSMITH_TOKENS": "lou:test-token-for-lou",
}


class Server:
    """The built program. `with` starts it, and stops it cleanly unless a check has failed."""

    def __init__(self, set_limits=None, **settings):
        self.set_limits, self.settings = set_limits, settings

    def __enter__(self):
        self.start()
        return self

    def __exit__(self, failure, *_):
        try:
            if not failure:
                self.stop()
        finally:
            self.kill()

    def start(self, **settings):
        command = [PROGRAM, "--listen", f"127.0.0.1:{PORT}"]
        environment = {**ENVIRONMENT, **self.settings, **settings}
        self.process = subprocess.Popen(
            command, env=environment, stdout=subprocess.PIPE, preexec_fn=self.set_limits
        )
        if not self.process.stdout.readline().startswith(b"listening on "):
            self.kill()
            raise AssertionError("the server didn't start")

    def stop(self):
        self.process.terminate()
        assert self.process.wait(timeout=30) == 0

    def kill(self):
        self.process.kill()
        self.process.wait()

    def crash_and_restart(self):
        self.kill()
        self.start()


def connect():
    return socket.create_connection(("127.0.0.1", PORT), timeout=60)


class Client:
    def __init__(self, role, name):
        self.socket = connect()
        self.replies = self.socket.makefile()
        assert self.ask(f"LOGIN {role} test-token-for-{name}") == f"OK {name}"

    def send(self, line):
        self.socket.sendall(f"{line}\n".encode())

    def read(self):
        return self.replies.readline().rstrip("\n")

    def ask(self, line):
        self.send(line)
        return self.read()


def all_stations():
    return [Client("station", name) for name in STATIONS]


def together(clients, lines):
    """Has every client send its line before any reads a reply."""
    for client, line in zip(clients, lines):
        client.send(line)
    return [client.read() for client in clients]


def list_all(client, query):
    """Follows a listing through its pages, and returns the words of each line."""
    rows, ending = [], "more"
    while ending == "more":
        _, count, ending = client.ask(f"{query} {rows[-1][0] if rows else ''}").split()
        rows += [client.read().split() for _ in range(int(count))]
    return rows


def lou_sends(verb, arguments):
    """Sends the requests on a hundred connections at a time, and returns the replies."""
    clients, replies = [Client("locksmith", "lou") for _ in range(100)], []
    for at in range(0, len(arguments), len(clients)):
        lines = [f"{verb} {words}" for words in arguments[at : at + len(clients)]]
        replies += together(clients[: len(lines)], lines)
    return replies


def expect_corrected(rows, was, key):
    """Checks that these records have all moved from one key to the other, and are otherwise the same."""
    lou = Client("locksmith", "lou")
    assert lou.ask(f"COPIES {was}") == "OK 0 end"
    listed = list_all(lou, f"COPIES {key}")
    assert [row[:-2] for row in listed] == [row[:3] + [key] + row[4:] for row in rows]
    assert {(row[-2].split("@")[0], row[-1]) for row in listed} == {("corrected=lou", f"was={was}")}


# Races and hang-ups


def check_races():
    with Server() as server:
        lou, stations = Client("locksmith", "lou"), all_stations()
        assert lou.ask("ALLOW ada 3") == "OK"
        replies = together(stations, ["REQUEST ada door"] * len(stations))
        ids = [reply[3:] for reply in replies if reply.startswith("OK ")]
        assert len(ids) == 3 and replies.count("ERR allowance_full") == len(stations) - 3, replies

        for permission in ids:
            replies = together(stations, [f"START {permission}"] * len(stations))
            assert sorted(replies) == ["ERR already_used"] * (len(stations) - 1) + ["OK"], replies
            assert stations[replies.index("OK")].ask(f"CONFIRM {permission}") == "OK"

        server.crash_and_restart()
        balance = Client("locksmith", "lou").ask("BALANCE ada")
        assert balance == "OK allowance=3 finished=3 unresolved=0 unused=0 available=0"


def hang_up(client, way):
    if way == "half-close":
        client.socket.shutdown(socket.SHUT_WR)
        return
    if way == "reset":
        client.socket.setsockopt(socket.SOL_SOCKET, socket.SO_LINGER, struct.pack("ii", 1, 0))
    client.replies.close()
    client.socket.close()


def check_hang_ups():
    """Ends one of a station's two connections, in each way that a real socket can end."""
    with Server():
        lou = Client("locksmith", "lou")
        assert lou.ask("ALLOW bo 2") == "OK"
        for way in ["close", "half-close", "reset"]:
            leaving, staying = Client("station", STATIONS[0]), Client("station", STATIONS[0])
            lost, kept = (client.ask("REQUEST bo door")[3:] for client in [leaving, staying])
            assert together([leaving, staying], [f"START {lost}", f"START {kept}"]) == ["OK", "OK"]
            assert lou.ask(f"DESTROY {lost}") == "ERR still_cutting"

            # Half of a line must not run, though all its words have arrived.
            leaving.socket.sendall(f"CONFIRM {lost}".encode())
            hang_up(leaving, way)

            deadline = time.monotonic() + 20  # which is too soon for any of the server's timeouts
            while (reply := lou.ask(f"DESTROY {lost}")) == "ERR still_cutting":
                assert time.monotonic() < deadline, way
                time.sleep(0.01)
            assert reply == "OK", (way, reply)

            assert lou.ask(f"DESTROY {kept}") == "ERR still_cutting", way
            assert staying.ask(f"ABORT {kept}") == "OK" and lou.ask(f"DESTROY {kept}") == "OK"


def check_crowds():
    """Fills a small server with strangers, and then with stations, while a cut is under way."""
    files = 128
    with Server(lambda: resource.setrlimit(resource.RLIMIT_NOFILE, (files, files))):
        lou, station = Client("locksmith", "lou"), Client("station", STATIONS[0])
        assert lou.ask("ALLOW cy 1") == "OK"
        cut = station.ask("REQUEST cy door")[3:]
        assert station.ask(f"START {cut}") == "OK"

        # Strangers who say nothing give up their places to staff.
        crowd = [connect() for _ in range(files)]
        Client("station", STATIONS[1])
        for stranger in crowd:
            stranger.close()

        # Staff keep their places, so the newcomer is turned away.
        crowd, reply = [], f"OK {STATIONS[1]}"
        while reply == f"OK {STATIONS[1]}":
            assert len(crowd) < files
            crowd.append(connect())
            crowd[-1].sendall(f"LOGIN station test-token-for-{STATIONS[1]}\n".encode())
            reply = crowd[-1].makefile().readline().rstrip("\n")
        assert reply == "BYE full", reply

        assert lou.ask(f"DESTROY {cut}") == "ERR still_cutting"
        assert station.ask(f"CONFIRM {cut}") == "OK"


# A large shop


def many_names():
    """Returns CUTS of the longest names, in order. They all sort before CUSTOMER and KEY."""
    return sorted(str(number).ljust(64, "-") for number in range(CUTS))


def start_many_cuts():
    """Starts CUTS cuts of KEY, which fill CUSTOMER's allowance. Returns the stations, which hang
    up once they're dropped, and the cuts' ids in order."""
    assert Client("locksmith", "lou").ask(f"ALLOW {CUSTOMER} {CUTS}") == "OK"
    stations, cuts = all_stations(), []
    for _ in range(ROUNDS):
        replies = together(stations, [f"REQUEST {CUSTOMER} {KEY}"] * len(stations))
        ids = [reply[3:] for reply in replies]
        assert set(together(stations, [f"START {permission}" for permission in ids])) == {"OK"}
        cuts += ids
    return stations, sorted(cuts)


def interrupt_many_cuts(server):
    """Starts those cuts, interrupts them all by a crash, and returns their ids."""
    _still_cutting, cuts = start_many_cuts()
    server.crash_and_restart()
    return cuts


def dispute_all():
    """Has each of CUSTOMER's destroyed cuts confirmed by the station that started it."""
    cuts = {name: [] for name in STATIONS}
    for row in list_all(Client("locksmith", "lou"), f"HISTORY {CUSTOMER}"):
        if row[1] == "destroyed":
            cuts[row[5].removeprefix("started=").split("@")[0]].append(row[0])
    stations = all_stations()
    for ids in zip(*cuts.values()):
        replies = together(stations, [f"CONFIRM {permission}" for permission in ids])
        assert set(replies) == {"ERR destroyed"}


def check_many_interrupted_cuts():
    with Server() as server:
        _still_cutting, cuts = start_many_cuts()
        assert Client("locksmith", "lou").ask(f"DESTROY {cuts[0]}") == "ERR still_cutting"

        server.crash_and_restart()
        lou, station = Client("locksmith", "lou"), Client("station", STATIONS[0])
        for query in ["REVIEW", f"HISTORY {CUSTOMER}", f"COPIES {KEY}"]:
            listed = [row[:4] for row in list_all(lou, query)]
            assert listed == [[permission, "interrupted", CUSTOMER, KEY] for permission in cuts]

        assert station.ask(f"REQUEST {CUSTOMER} {KEY}") == "ERR allowance_full"
        assert lou.ask(f"DESTROY {cuts[0]}") == "OK"
        assert station.ask(f"REQUEST {CUSTOMER} {KEY}").startswith("OK ")


def check_many_disputes():
    """Every cut is written off and then disputed, after one freed copy has been given out again."""
    with Server() as server:
        cuts = interrupt_many_cuts(server)
        assert set(lou_sends("DESTROY", cuts)) == {"OK"}
        assert Client("station", STATIONS[0]).ask(f"REQUEST {CUSTOMER} {KEY}").startswith("OK ")
        copies_left = CUTS - 1
        dispute_all()

        server.crash_and_restart()
        lou, station = Client("locksmith", "lou"), Client("station", STATIONS[0])
        listed = [row[:2] for row in list_all(lou, "REVIEW")]
        assert listed == [[permission, "disputed"] for permission in cuts]
        assert station.ask(f"REQUEST {CUSTOMER} {KEY}") == "ERR disputed"
        assert lou.ask(f"BALANCE {CUSTOMER}").endswith(" unused=1 available=0")

        assert set(lou_sends("DISMISS", cuts)) == {"OK"}
        assert lou.ask("REVIEW") == "OK 0 end"
        assert lou.ask(f"BALANCE {CUSTOMER}").endswith(f" unused=1 available={copies_left}")

        assert sorted(lou_sends("CONFIRM", cuts)) == ["ERR allowance_full"] + ["OK"] * copies_left
        server.crash_and_restart()
        lou = Client("locksmith", "lou")
        assert f" finished={copies_left} unresolved=0 unused=1 " in lou.ask(f"BALANCE {CUSTOMER}")
        steps = [word.split("=")[0] for word in lou.ask(f"SHOW {cuts[0]}").split()[5:]]
        assert steps == ["issued", "started", "destroyed", "disputed", "dismissed", "confirmed"], steps


def check_many_keys():
    """Registers a key that has CUTS finished copies, and as many other keys."""
    with Server() as server:
        assert set(lou_sends("CONFIRM", interrupt_many_cuts(server))) == {"OK"}
        lou, stations = Client("locksmith", "lou"), all_stations()
        spare = 3
        assert lou.ask(f"ALLOW {CUSTOMER} 1000000000") == "OK"
        assert lou.ask(f"REGISTER {KEY} {CUSTOMER} {CUTS - 1}") == "ERR below_usage"
        assert lou.ask(f"REGISTER {KEY} {CUSTOMER} {CUTS + spare}") == "OK"

        replies = together(stations, [f"REQUEST {CUSTOMER} {KEY}"] * len(stations))
        assert sum(reply.startswith("OK ") for reply in replies) == spare, replies
        assert replies.count("ERR key_full") == len(stations) - spare, replies

        keys = many_names()
        assert set(lou_sends("REGISTER", [f"{key} {CUSTOMER} 1000000000" for key in keys])) == {"OK"}

        server.crash_and_restart()
        lou = Client("locksmith", "lou")
        listed = list_all(lou, f"KEYS {CUSTOMER}")
        assert [row[0] for row in listed] == keys + [KEY]
        figures = f"limit={CUTS + spare} finished={CUTS} unresolved=0 unused={spare} available=0"
        assert " ".join(listed[-1][2:7]) == figures, listed[-1]

        assert set(lou_sends("UNREGISTER", keys + [KEY])) == {"OK"}
        assert lou.ask(f"KEYS {CUSTOMER}") == "OK 0 end"


def check_many_corrections():
    """Moves a long history to a key that's one copy short of room for it, and then has enough."""
    with Server() as server:
        # Each record has every step, apart from one that stays destroyed, and so needs no room.
        # An unused permission takes its copy, so CUTS permissions count.
        cuts = interrupt_many_cuts(server)
        assert set(lou_sends("DESTROY", cuts)) == {"OK"}
        dispute_all()
        assert set(lou_sends("DISMISS", cuts) + lou_sends("CONFIRM", cuts[1:])) == {"OK"}
        assert Client("station", STATIONS[0]).ask(f"REQUEST {CUSTOMER} {KEY}").startswith("OK ")

        lou = Client("locksmith", "lou")
        rows, balance = list_all(lou, f"COPIES {KEY}"), lou.ask(f"BALANCE {CUSTOMER}")
        corrections = [f"{row[0]} {RIGHT_KEY}" for row in rows]
        assert len(rows) == CUTS + 1
        assert lou.ask(f"REGISTER {RIGHT_KEY} {CUSTOMER} {CUTS - 1}") == "OK"
        assert sorted(lou_sends("CORRECT", corrections)) == ["ERR key_full"] + ["OK"] * (len(rows) - 1)

        assert lou.ask(f"REGISTER {RIGHT_KEY} {CUSTOMER} {CUTS}") == "OK"
        assert set(lou_sends("CORRECT", corrections)) == {"OK"}
        assert lou.ask(f"BALANCE {CUSTOMER}") == balance

        server.crash_and_restart()
        expect_corrected(rows, was=KEY, key=RIGHT_KEY)


def check_many_customers():
    """Lists CUTS customers who have no copies and then one who has, after a clean restart too."""
    with Server() as server:
        interrupt_many_cuts(server)
        names = many_names()
        assert set(lou_sends("ALLOW", [f"{name} 1000000000" for name in names])) == {"OK"}

        lou = Client("locksmith", "lou")
        figures = "allowance=1000000000 finished=0 unresolved=0 unused=0 available=1000000000".split()
        expected = [[name] + figures for name in names]
        expected.append([CUSTOMER] + lou.ask(f"BALANCE {CUSTOMER}").split()[1:])
        assert list_all(lou, "CUSTOMERS") == expected

        server.stop()
        server.start()
        assert list_all(Client("locksmith", "lou"), "CUSTOMERS") == expected


# Older records and backups


@contextlib.contextmanager
def old_records(name, query):
    """Runs the server on an older build's records, which the query has to show as that build did.
    Yields Lou, the station front and those records."""
    zipfile.ZipFile(os.path.join(HERE, f"{name}.zip")).extractall(name)
    with open(f"{name}/history.txt") as file:
        history = [line.split() for line in file]

    with Server(DATA=f"{name}/data", STATION_TOKENS="front:test-token-for-front"):
        lou = Client("locksmith", "lou")
        assert list_all(lou, query) == history
        yield lou, Client("station", "front"), history


def check_records_before_disputes():
    """Opens what the server saved before there were disputes, with a permission at each stage."""
    with old_records("before-disputes", "HISTORY ada") as (lou, front, history):
        _, _, started, aborted, _, destroyed = (row[0] for row in history)
        assert lou.ask("BALANCE ada") == "OK allowance=5 finished=1 unresolved=2 unused=1 available=1"

        assert front.ask(f"CONFIRM {destroyed}") == "ERR destroyed"
        assert [row[0] for row in list_all(lou, "REVIEW")] == [started, aborted, destroyed]
        assert lou_sends("CONFIRM", [started, aborted, destroyed]) == ["OK"] * 3
        assert lou.ask("BALANCE ada") == "OK allowance=5 finished=4 unresolved=0 unused=1 available=0"


def check_records_before_keys():
    """Opens what the server saved before keys were registered, when Acme and Eve both had master."""
    with old_records("before-keys", "COPIES master") as (lou, front, history):
        eves_unused, *_, disputed = (row[0] for row in history)
        assert lou.ask("KEY master") == "ERR unknown_key" and lou.ask("KEYS acme") == "OK 0 end"

        assert lou.ask("REGISTER master acme 3") == "ERR below_usage"
        assert lou.ask("REGISTER master acme 4") == "OK"
        line = "OK master acme limit=4 finished=1 unresolved=2 unused=1 available=0 registered=lou"
        assert lou.ask("KEY master").split("@")[0] == line
        assert front.ask(f"START {eves_unused}") == "ERR other_customer"
        assert lou.ask(f"CONFIRM {disputed}") == "ERR key_full"
        assert lou.ask(f"CANCEL {eves_unused}") == "OK" and lou.ask("ALLOW acme 99") == "OK"
        assert front.ask("REQUEST acme master") == "ERR disputed"
        assert lou.ask(f"CONFIRM {disputed}") == "OK"


def check_records_before_corrections():
    """Opens what the server saved before corrections, with a misspelled permission at each stage."""
    with old_records("before-corrections", "COPIES mastr") as (lou, _, history):
        assert set(lou_sends("CORRECT", [f"{row[0]} master" for row in history])) == {"OK"}
        expect_corrected(history, was="mastr", key="master")
        line = "OK master acme limit=4 finished=1 unresolved=2 unused=1 available=0 registered=lou"
        assert lou.ask("KEY master").split("@")[0] == line


def check_backup():
    """Takes a backup and restores it as README.md says, after its unused permission has made a key."""
    with Server() as server:
        assert Client("locksmith", "lou").ask("ALLOW di 1") == "OK"
        permission = Client("station", STATIONS[0]).ask("REQUEST di door")[3:]
        server.stop()
        shutil.copytree("data", "backup")

        server.start()
        station = Client("station", STATIONS[0])
        assert [station.ask(f"{verb} {permission}") for verb in ["START", "CONFIRM"]] == ["OK", "OK"]
        server.kill()

        os.rename("data", "aside")
        shutil.copytree("backup", "data")
        server.start(DATA_THERE="1", STATION_TOKENS="{}")
        lou = Client("locksmith", "lou")
        assert [(row[0], row[4]) for row in list_all(lou, "CUSTOMERS")] == [("di", "unused=1")]
        assert [row[:2] for row in list_all(lou, "HISTORY di")] == [[permission, "unused"]]
        assert lou.ask(f"CANCEL {permission}") == "OK" and lou.ask("ALLOW di 0") == "OK"


# Refusing to start


def run_on(port, **settings):
    """Runs a server that should refuse to start, and returns how it ended."""
    command = [PROGRAM, "--listen", f"127.0.0.1:{port}"]
    environment = {**ENVIRONMENT, **settings}
    return subprocess.run(command, env=environment, capture_output=True, text=True, timeout=60)


def check_second_server():
    """A second server on the same records could start each permission again."""
    with Server() as server:
        lou = Client("locksmith", "lou")
        assert lou.ask("ALLOW ada 1") == "OK"
        second = run_on(PORT + 1)
        assert second.returncode == 3, second

        server.crash_and_restart()
        assert Client("locksmith", "lou").ask("BALANCE ada").startswith("OK allowance=1 ")


def check_missing_records():
    """A server mustn't start afresh if it's told that its records exist."""
    refused = run_on(PORT, DATA_THERE="1")
    assert refused.returncode == 2, refused


def check_short_tokens():
    """The port is taken, so a server that tried to listen would exit with another code."""
    with Server():
        for setting in ["STATION_TOKENS", "LOCKSMITH_TOKENS"]:
            refused = run_on(PORT, DATA="untouched", **{setting: "eve:guessable"})
            assert (refused.returncode, refused.stdout) == (2, ""), refused
            assert setting in refused.stderr and "guessable" not in refused.stderr, refused
            assert not os.path.exists("untouched")


def main():
    """Runs every function whose name begins with check_."""
    for name, check in list(globals().items()):
        if name.startswith("check_"):
            os.mkdir(name)
            os.chdir(name)
            check()
            os.chdir("..")


main()
