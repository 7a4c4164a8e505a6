#!/usr/bin/env python3
"""Fills every console's quota on the built server, in several ways that are costly to it.

Each console sends its first event last, so that all of its events apply in one change.
The test runner sets PROGRAM and PORT.
"""
import os
import socket
import subprocess
import time

QUOTA = 5000
NAMES = ["referee", "ann", "bo", "cy", "di"]
PORT = int(os.environ["PORT"])


def connect(name):
    connection = socket.create_connection(("127.0.0.1", PORT), timeout=120)
    connection.sendall(f"HELLO {name}-0123456789abcdef\n".encode())
    return connection, connection.makefile()


def read_until(lines, prefix):
    read = []
    for line in lines:
        read.append(line)
        if line.startswith(prefix):
            return read
    raise AssertionError(f"the connection closed before {prefix}: {read[-1:]}")


def fill_quota(name, events):
    connection, lines = connect(name)
    numbered = [f"{number} {event}\n" for number, event in enumerate(events, 1)]
    assert len(numbered) == QUOTA
    for start in range(1, QUOTA, 500):
        connection.sendall("".join(numbered[start:start + 500]).encode())
        read_until(lines, f"WAIT {min(start + 500, QUOTA)}")

    began = time.monotonic()
    connection.sendall(numbered[0].encode())
    read_until(lines, f"ACK {QUOTA} ")
    print(f"{name}'s events applied in {time.monotonic() - began:.1f} s")
    return read_until(lines, "STATE")[-1]


def play():
    _never_reads = connect("ann")
    listeners = [connect("bo") for _ in range(100)]

    rewinds = [f"p1 1:00 v1 {action}" for action in ["START", "REWIND 2:00"]] * (QUOTA // 2 - 1)
    fill_quota("referee", ["p0 0:00 v0 PERIOD 10:00", "p1 9:00 v1 STARTERS home 1,2,3,4,5"] + rewinds)

    # Every report could be any of the other scorer's, and has all of the rewinds in between.
    fill_quota("ann", ["p1 5:00 v1 BASKET home 4 1"] * QUOTA)
    state = fill_quota("bo", [f"p1 5:00 v{QUOTA} BASKET home 4 1"] * QUOTA)
    assert f"score {QUOTA}-0" in state, state

    # Every substitution is made, and then disputed.
    fill_quota("cy", ["p1 4:00 v1 SUB home 4 12", "p1 4:00 v1 SUB home 12 4"] * (QUOTA // 2))
    state = fill_quota("di", ["p1 4:00 v1 SUB home 5 12", "p1 4:00 v1 SUB home 5 4"] * (QUOTA // 2))
    assert state.endswith(f"home 1,2,3,4,5 away - held {QUOTA}\n"), state

    for _, lines in listeners:
        read_until(lines, state)

    connection, lines = listeners[0]
    connection.sendall(b"RECORD\n")
    assert sum(line.startswith("PLAY") for line in read_until(lines, "END")) == 2 * QUOTA


def with_server(play):
    tokens = ",".join(f"{name}:{name}-0123456789abcdef" for name in NAMES)
    server = subprocess.Popen(
        [os.environ["PROGRAM"], "--listen", f"127.0.0.1:{PORT}"],
        env={**os.environ, "TOKENS": tokens, "DATA": "data"},
        stdout=subprocess.PIPE,
    )
    try:
        server.stdout.readline()
        play()
        server.terminate()
        assert server.wait(30) == 0
    finally:
        server.kill()


if __name__ == "__main__":
    with_server(play)
