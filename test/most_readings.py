#!/usr/bin/env python3
"""Sends full quotas of reports whose stamps each stand for two times, on the built server."""
import sys

sys.dont_write_bytecode = True
from largest_game import QUOTA, fill_quota, with_server


def play():
    rewinds = [f"p1 1:00 v1 {action}" for action in ["START", "REWIND 1:01"]] * (QUOTA // 2 - 1)
    fill_quota("referee", ["p0 0:00 v0 PERIOD 10:00", "p1 9:00 v1 STARTERS home 1,2,3,4,5"] + rewinds)

    # Both readings of each report are near both readings of every play.
    last_rewind = f"p1 1:01 v{QUOTA - 1}"
    for name in ["ann", "bo"]:
        state = fill_quota(name, [f"{last_rewind} BASKET home 4 1"] * QUOTA)
        assert state.startswith(f"STATE p1 1:01.0 v{QUOTA - 1} stopped score {QUOTA}-0 "), state


with_server(play)
