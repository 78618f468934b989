#!/usr/bin/env python3
"""Races, hang-ups, a crowd, older records, a backup, and settings that stop the server starting."""
import contextlib
import os
import resource
import shutil
import socket
import struct
import subprocess
import time
import zipfile

from harness import (
    Client, ENVIRONMENT, PORT, PROGRAM, STATIONS, Server, all_stations, connect,
    expect_corrected, list_all, lou_sends, run_checks, together,
)

HERE = os.path.dirname(os.path.abspath(__file__))


# Races and hang-ups


def check_races():
    with Server() as server:
        lou, stations = Client("locksmith", "lou"), all_stations()
        assert lou.ask("ALLOW ada 3") == "OK"
        replies = together(stations, ["REQUEST ada door"] * len(stations))
        ids = [reply[3:] for reply in replies if reply.startswith("OK ")]
        assert len(ids) == 3 and replies.count("ERR allowance_full") == len(stations) - 3, replies

        for permission in ids:
            replies = together(stations, [f"START {permission}"] * len(stations))
            assert sorted(replies) == ["ERR already_used"] * (len(stations) - 1) + ["OK"], replies
            assert stations[replies.index("OK")].ask(f"CONFIRM {permission}") == "OK"

        server.crash_and_restart()
        balance = Client("locksmith", "lou").ask("BALANCE ada")
        assert balance == "OK allowance=3 finished=3 unresolved=0 unused=0 available=0"


def hang_up(client, way):
    if way == "half-close":
        client.socket.shutdown(socket.SHUT_WR)
        return
    if way == "reset":
        client.socket.setsockopt(socket.SOL_SOCKET, socket.SO_LINGER, struct.pack("ii", 1, 0))
    client.replies.close()
    client.socket.close()


def check_hang_ups():
    """Ends one of a station's two connections, in each way that a real socket can end."""
    with Server():
        lou = Client("locksmith", "lou")
        assert lou.ask("ALLOW bo 2") == "OK"
        for way in ["close", "half-close", "reset"]:
            leaving, staying = Client("station", STATIONS[0]), Client("station", STATIONS[0])
            lost, kept = (client.ask("REQUEST bo door")[3:] for client in [leaving, staying])
            assert together([leaving, staying], [f"START {lost}", f"START {kept}"]) == ["OK", "OK"]
            assert lou.ask(f"DESTROY {lost}") == "ERR still_cutting"

            # Half of a line must not run, though all its words have arrived.
            leaving.socket.sendall(f"CONFIRM {lost}".encode())
            hang_up(leaving, way)

            deadline = time.monotonic() + 20  # which is too soon for any of the server's timeouts
            while (reply := lou.ask(f"DESTROY {lost}")) == "ERR still_cutting":
                assert time.monotonic() < deadline, way
                time.sleep(0.01)
            assert reply == "OK", (way, reply)

            assert lou.ask(f"DESTROY {kept}") == "ERR still_cutting", way
            assert staying.ask(f"ABORT {kept}") == "OK" and lou.ask(f"DESTROY {kept}") == "OK"


def check_crowds():
    """Fills a small server with strangers, and then with stations, while a cut is under way."""
    files = 128
    with Server(lambda: resource.setrlimit(resource.RLIMIT_NOFILE, (files, files))):
        lou, station = Client("locksmith", "lou"), Client("station", STATIONS[0])
        assert lou.ask("ALLOW cy 1") == "OK"
        cut = station.ask("REQUEST cy door")[3:]
        assert station.ask(f"START {cut}") == "OK"

        # Strangers who say nothing give up their places to staff.
        crowd = [connect() for _ in range(files)]
        Client("station", STATIONS[1])
        for stranger in crowd:
            stranger.close()

        # Staff keep their places, so the newcomer is turned away.
        crowd, reply = [], f"OK {STATIONS[1]}"
        while reply == f"OK {STATIONS[1]}":
            assert len(crowd) < files
            crowd.append(connect())
            crowd[-1].sendall(f"LOGIN station test-token-for-{STATIONS[1]}\n".encode())
            reply = crowd[-1].makefile().readline().rstrip("\n")
        assert reply == "BYE full", reply

        assert lou.ask(f"DESTROY {cut}") == "ERR still_cutting"
        assert station.ask(f"CONFIRM {cut}") == "OK"


# Older records and backups


@contextlib.contextmanager
def old_records(name, query):
    """Runs the server on an older build's records, which the query has to show as that build did.
    Yields Lou, the station front and those records."""
    zipfile.ZipFile(os.path.join(HERE, f"{name}.zip")).extractall(name)
    with open(f"{name}/history.txt") as file:
        history = [line.split() for line in file]

    with Server(DATA=f"{name}/data", STATION_TOKENS="front:test-token-for-front"):
        lou = Client("locksmith", "lou")
        assert list_all(lou, query) == history
        yield lou, Client("station", "front"), history


def check_records_before_disputes():
    """Opens what the server saved before there were disputes, with a permission at each stage."""
    with old_records("before-disputes", "HISTORY ada") as (lou, front, history):
        _, _, started, aborted, _, destroyed = (row[0] for row in history)
        assert lou.ask("BALANCE ada") == "OK allowance=5 finished=1 unresolved=2 unused=1 available=1"

        assert front.ask(f"CONFIRM {destroyed}") == "ERR destroyed"
        assert [row[0] for row in list_all(lou, "REVIEW")] == [started, aborted, destroyed]
        assert lou_sends("CONFIRM", [started, aborted, destroyed]) == ["OK"] * 3
        assert lou.ask("BALANCE ada") == "OK allowance=5 finished=4 unresolved=0 unused=1 available=0"


def check_records_before_keys():
    """Opens what the server saved before keys were registered, when Acme and Eve both had master."""
    with old_records("before-keys", "COPIES master") as (lou, front, history):
        eves_unused, *_, disputed = (row[0] for row in history)
        assert lou.ask("KEY master") == "ERR unknown_key" and lou.ask("KEYS acme") == "OK 0 end"

        assert lou.ask("REGISTER master acme 3") == "ERR below_usage"
        assert lou.ask("REGISTER master acme 4") == "OK"
        line = "OK master acme limit=4 finished=1 unresolved=2 unused=1 available=0 registered=lou"
        assert lou.ask("KEY master").split("@")[0] == line
        assert front.ask(f"START {eves_unused}") == "ERR other_customer"
        assert lou.ask(f"CONFIRM {disputed}") == "ERR key_full"
        assert lou.ask(f"CANCEL {eves_unused}") == "OK" and lou.ask("ALLOW acme 99") == "OK"
        assert front.ask("REQUEST acme master") == "ERR disputed"
        assert lou.ask(f"CONFIRM {disputed}") == "OK"


def check_records_before_corrections():
    """Opens what the server saved before corrections, with a misspelled permission at each stage."""
    with old_records("before-corrections", "COPIES mastr") as (lou, _, history):
        assert set(lou_sends("CORRECT", [f"{row[0]} master" for row in history])) == {"OK"}
        expect_corrected(history, was="mastr", key="master")
        line = "OK master acme limit=4 finished=1 unresolved=2 unused=1 available=0 registered=lou"
        assert lou.ask("KEY master").split("@")[0] == line


def check_backup():
    """Takes a backup and restores it as README.md says, after its unused permission has made a key."""
    with Server() as server:
        assert Client("locksmith", "lou").ask("ALLOW di 1") == "OK"
        permission = Client("station", STATIONS[0]).ask("REQUEST di door")[3:]
        server.stop()
        shutil.copytree("data", "backup")

        server.start()
        station = Client("station", STATIONS[0])
        assert [station.ask(f"{verb} {permission}") for verb in ["START", "CONFIRM"]] == ["OK", "OK"]
        server.kill()

        os.rename("data", "aside")
        shutil.copytree("backup", "data")
        server.start(DATA_THERE="1", STATION_TOKENS="{}")
        lou = Client("locksmith", "lou")
        assert [(row[0], row[4]) for row in list_all(lou, "CUSTOMERS")] == [("di", "unused=1")]
        assert [row[:2] for row in list_all(lou, "HISTORY di")] == [[permission, "unused"]]
        assert lou.ask(f"CANCEL {permission}") == "OK" and lou.ask("ALLOW di 0") == "OK"


# Refusing to start


def run_on(port, **settings):
    """Runs a server that should refuse to start, and returns how it ended."""
    command = [PROGRAM, "--listen", f"127.0.0.1:{port}"]
    environment = {**ENVIRONMENT, **settings}
    return subprocess.run(command, env=environment, capture_output=True, text=True, timeout=60)


def check_second_server():
    """A second server on the same records could start each permission again."""
    with Server() as server:
        lou = Client("locksmith", "lou")
        assert lou.ask("ALLOW ada 1") == "OK"
        second = run_on(PORT + 1)
        assert second.returncode == 3, second

        server.crash_and_restart()
        assert Client("locksmith", "lou").ask("BALANCE ada").startswith("OK allowance=1 ")


def check_missing_records():
    """A server mustn't start afresh if it's told that its records exist."""
    refused = run_on(PORT, DATA_THERE="1")
    assert refused.returncode == 2, refused


def check_short_tokens():
    """The port is taken, so a server that tried to listen would exit with another code."""
    with Server():
        for setting in ["STATION_TOKENS", "LOCKSMITH_TOKENS"]:
            refused = run_on(PORT, DATA="untouched", **{setting: "eve:guessable"})
            assert (refused.returncode, refused.stdout) == (2, ""), refused
            assert setting in refused.stderr and "guessable" not in refused.stderr, refused
            assert not os.path.exists("untouched")


run_checks(globals())
