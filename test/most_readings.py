#!/usr/bin/env python3
"""Sends full quotas of reports whose stamps each stand for two times, on the built server."""
import sys

sys.dont_write_bytecode = True
from harness import QUOTA, fill_quota, open_with_rewinds, server


def play():
    open_with_rewinds("1:01")

    # Both readings of each report are near both readings of every play.
    last_rewind = f"p1 1:01 v{QUOTA - 1}"
    for name in ["ann", "bo"]:
        state = fill_quota(name, [f"{last_rewind} BASKET home 4 1"] * QUOTA)
        assert state.startswith(f"STATE p1 1:01.0 v{QUOTA - 1} stopped score {QUOTA}-0 "), state


with server():
    play()
