#!/usr/bin/env python3
"""Has a full quota of plays queried and then corrected on the built server, and reads the longest sheet."""
import sys
import time

sys.dont_write_bytecode = True
from harness import QUOTA, SHIRTS, connect, fill_quota, read_until, server


def baskets(team):
    return [f"p{i % 100} {i // 100}:00 v0 BASKET {team} {SHIRTS[i % len(SHIRTS)]} 2" for i in range(QUOTA)]


def ask(request):
    """Returns the greeting, the scoreboard and the answer, as lists of words."""
    connection, lines = connect("cy")
    began = time.monotonic()
    connection.sendall(f"{request}\n".encode())
    answer = [line.split() for line in read_until(lines, "END")]
    print(f"{request} took {time.monotonic() - began:.2f} s")
    return answer


def only(word, lines):
    return [line for line in lines if line[0] == word]


def play():
    fill_quota("ann", baskets("home"))
    fill_quota("bo", baskets("away"))
    assert [int(line[1]) for line in only("QUERY", ask("SHEET"))] == list(range(QUOTA + 1, QUOTA + 21))

    corrections = [
        f"p0 0:00 v0 CORRECT {QUOTA + 1 + i} BASKET away {SHIRTS[i % len(SHIRTS)]} 3" for i in range(QUOTA)
    ]
    state = fill_quota("referee", corrections)
    assert f"score {2 * QUOTA}-{3 * QUOTA} " in state, state

    sheet = ask("SHEET")
    assert only("QUERY", sheet) == []
    assert len(only("PLAYER", sheet)) == 2 * len(SHIRTS)
    assert sum(int(line[4]) for line in only("PLAYER", sheet)) == 5 * QUOTA
    assert only("PERIOD", sheet) == [f"PERIOD p{n} score 100-150 fouls 0-0".split() for n in range(100)]
    assert len(only("CORRECTION", ask("RECORD"))) == QUOTA


with server():
    play()
