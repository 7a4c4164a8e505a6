#!/usr/bin/env python3
"""Fills every console's quota on the built server, in several ways that are costly to it."""
import sys

sys.dont_write_bytecode = True
from harness import QUOTA, connect, fill_quota, open_with_rewinds, read_until, server


def play():
    _never_reads = connect("ann")
    listeners = [connect("bo") for _ in range(100)]

    open_with_rewinds("2:00")

    # Every report could be any of the other scorer's, and has all of the rewinds in between.
    fill_quota("ann", ["p1 5:00 v1 BASKET home 4 1"] * QUOTA)
    state = fill_quota("bo", [f"p1 5:00 v{QUOTA} BASKET home 4 1"] * QUOTA)
    assert f"score {QUOTA}-0" in state, state

    # Every substitution is made, and then disputed.
    fill_quota("cy", ["p1 4:00 v1 SUB home 4 12", "p1 4:00 v1 SUB home 12 4"] * (QUOTA // 2))
    state = fill_quota("di", ["p1 4:00 v1 SUB home 5 12", "p1 4:00 v1 SUB home 5 4"] * (QUOTA // 2))
    assert state.endswith(f"home 1,2,3,4,5 away - held {QUOTA}\n"), state

    for _, lines in listeners:
        read_until(lines, state)

    connection, lines = listeners[0]
    connection.sendall(b"RECORD\n")
    assert sum(line.startswith("PLAY") for line in read_until(lines, "END")) == 2 * QUOTA


with server():
    play()
