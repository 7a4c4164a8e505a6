#!/usr/bin/env python3
"""Plays README.md's short game on the built server, and expects just the answers that it shows."""
import pathlib
import sys

sys.dont_write_bytecode = True
from harness import Console, server, token


def read_turns():
    """Returns each line that's typed, with its console's name and the answer."""
    readme = (pathlib.Path(__file__).parent.parent / "README.md").read_text()
    section = readme.split("\n## A short game\n")[1].split("\n## ")[0]
    turns = []
    for line in section.splitlines():
        if not line.startswith("    "):
            continue
        name, _, typed = line.strip().partition("> ")
        if typed:
            turns.append((name, typed, []))
        else:
            turns[-1][2].append(line.strip())
    return turns


with server():
    consoles = {}
    for name, typed, answer in read_turns():
        if typed == f"HELLO {token(name)}":
            consoles[name] = Console(name, *answer)
            continue

        consoles[name].exchange(typed, *answer)
        scoreboard = [line for line in answer if line.startswith(("STATE", "HELD"))]
        for other in consoles.keys() - {name}:
            consoles[other].expect(typed, scoreboard)

    assert consoles.keys() == {"ann", "bo", "referee"}
