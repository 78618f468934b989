"""What the scripts share. They run the built server with real sockets and a real disk. Each check
has a folder and a server of its own, so it depends on no other.

The test runner sets PROGRAM and PORT. Set CUTS to try a larger shop.
"""
import os
import socket
import subprocess

PORT = int(os.environ["PORT"])
PROGRAM = os.path.abspath(os.environ["PROGRAM"])
STATIONS = [f"station-{n}".ljust(64, "x") for n in range(100)]
ROUNDS = int(os.environ.get("CUTS", 10_000)) // len(STATIONS)
CUTS = ROUNDS * len(STATIONS)
CUSTOMER, KEY, RIGHT_KEY = "c" * 64, "k" * 64, "r" * 64  # the longest names
ENVIRONMENT = {
    **os.environ,
    "DATA": "data",
    "STATION_TOKENS": ",".join(f"{name}:test-token-for-{name}" for name in STATIONS),
    "LOCKSMITH_TOKENS": "lou:test-token-for-lou",
}


class Server:
    """The built program. `with` starts it, and stops it cleanly unless a check has failed."""

    def __init__(self, set_limits=None, **settings):
        self.set_limits, self.settings = set_limits, settings

    def __enter__(self):
        self.start()
        return self

    def __exit__(self, failure, *_):
        try:
            if not failure:
                self.stop()
        finally:
            self.kill()

    def start(self, **settings):
        command = [PROGRAM, "--listen", f"127.0.0.1:{PORT}"]
        environment = {**ENVIRONMENT, **self.settings, **settings}
        self.process = subprocess.Popen(
            command, env=environment, stdout=subprocess.PIPE, preexec_fn=self.set_limits
        )
        if not self.process.stdout.readline().startswith(b"listening on "):
            self.kill()
            raise AssertionError("the server didn't start")

    def stop(self):
        self.process.terminate()
        assert self.process.wait(timeout=30) == 0

    def kill(self):
        self.process.kill()
        self.process.wait()

    def crash_and_restart(self):
        self.kill()
        self.start()


def connect():
    return socket.create_connection(("127.0.0.1", PORT), timeout=60)


class Client:
    def __init__(self, role, name):
        self.socket = connect()
        self.replies = self.socket.makefile()
        assert self.ask(f"LOGIN {role} test-token-for-{name}") == f"OK {name}"

    def send(self, line):
        self.socket.sendall(f"{line}\n".encode())

    def read(self):
        return self.replies.readline().rstrip("\n")

    def ask(self, line):
        self.send(line)
        return self.read()


def all_stations():
    return [Client("station", name) for name in STATIONS]


def together(clients, lines):
    """Has every client send its line before any reads a reply."""
    for client, line in zip(clients, lines):
        client.send(line)
    return [client.read() for client in clients]


def list_all(client, query):
    """Follows a listing through its pages, and returns the words of each line."""
    rows, ending = [], "more"
    while ending == "more":
        _, count, ending = client.ask(f"{query} {rows[-1][0] if rows else ''}").split()
        rows += [client.read().split() for _ in range(int(count))]
    return rows


def lou_sends(verb, arguments):
    """Sends the requests on a hundred connections at a time, and returns the replies."""
    clients, replies = [Client("locksmith", "lou") for _ in range(100)], []
    for at in range(0, len(arguments), len(clients)):
        lines = [f"{verb} {words}" for words in arguments[at : at + len(clients)]]
        replies += together(clients[: len(lines)], lines)
    return replies


def expect_corrected(rows, was, key):
    """Checks that these records have all moved from one key to the other, and are otherwise the same."""
    lou = Client("locksmith", "lou")
    assert lou.ask(f"COPIES {was}") == "OK 0 end"
    listed = list_all(lou, f"COPIES {key}")
    assert [row[:-2] for row in listed] == [row[:3] + [key] + row[4:] for row in rows]
    assert {(row[-2].split("@")[0], row[-1]) for row in listed} == {("corrected=lou", f"was={was}")}


def many_names():
    """Returns CUTS of the longest names, in order. They all sort before CUSTOMER and KEY."""
    return sorted(str(number).ljust(64, "-") for number in range(CUTS))


def start_many_cuts():
    """Starts CUTS cuts of KEY, which fill CUSTOMER's allowance. Returns the stations, which hang
    up once they're dropped, and the cuts' ids in order."""
    assert Client("locksmith", "lou").ask(f"ALLOW {CUSTOMER} {CUTS}") == "OK"
    stations, cuts = all_stations(), []
    for _ in range(ROUNDS):
        replies = together(stations, [f"REQUEST {CUSTOMER} {KEY}"] * len(stations))
        ids = [reply[3:] for reply in replies]
        assert set(together(stations, [f"START {permission}" for permission in ids])) == {"OK"}
        cuts += ids
    return stations, sorted(cuts)


def interrupt_many_cuts(server):
    """Starts those cuts, interrupts them all by a crash, and returns their ids."""
    _still_cutting, cuts = start_many_cuts()
    server.crash_and_restart()
    return cuts


def dispute_all():
    """Has each of CUSTOMER's destroyed cuts confirmed by the station that started it."""
    cuts = {name: [] for name in STATIONS}
    for row in list_all(Client("locksmith", "lou"), f"HISTORY {CUSTOMER}"):
        if row[1] == "destroyed":
            cuts[row[5].removeprefix("started=").split("@")[0]].append(row[0])
    stations = all_stations()
    for ids in zip(*cuts.values()):
        replies = together(stations, [f"CONFIRM {permission}" for permission in ids])
        assert set(replies) == {"ERR destroyed"}


def run_checks(names):
    """Runs each of a script's functions whose name begins with check_, in a new folder."""
    for name, check in list(names.items()):
        if name.startswith("check_"):
            os.mkdir(name)
            os.chdir(name)
            check()
            os.chdir("..")
