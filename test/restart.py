#!/usr/bin/env python3
"""Checks on the built server that an acknowledged event survives a kill, and that SIGTERM stops it."""
import sys

sys.dont_write_bytecode = True
from harness import Console, server


def state(fouls):
    return f"STATE p0 0:00.0 v0 stopped score 0-0 fouls {fouls} home - away - held 0"


with server(then_kill=True):
    ann = Console("ann", "WELCOME ann next 1", state("0-0"))
    ann.exchange("1 p1 9:00 v0 FOUL home 4", "ACK 1 recorded 1", state("1-0"))

with server():
    ann = Console("ann", "WELCOME ann next 2", state("1-0"))
    ann.exchange("1 p1 9:00 v0 FOUL home 4", "ACK 1 recorded 1")
