#!/usr/bin/env python3
"""Has every shirt foul out on the built server, and then tries a full quota of returns and of rulings."""
import sys

sys.dont_write_bytecode = True
from harness import QUOTA, SHIRTS, connect, fill_quota, read_until, server


def spaced(actions):
    """Stamps the actions so that none of one console's are near each other."""
    return [f"p{i % 100} {i // 100}:00 v0 {action}" for i, action in enumerate(actions)]


def play():
    listeners = [connect("bo") for _ in range(100)]
    for name, team in [("ann", "home"), ("bo", "away")]:
        fill_quota(name, spaced(f"FOUL {team} {SHIRTS[i % len(SHIRTS)]}" for i in range(QUOTA)))

    fill_quota("cy", spaced(["STARTERS home 1,2,3,4,5"] + ["SUB home 4 12"] * (QUOTA - 1)))
    state = fill_quota("referee", spaced([f"RULE {2 * QUOTA + 1} 4 13"] * QUOTA))
    assert state.endswith(f"fouls {QUOTA}-{QUOTA} home 1,2,3,4,5 away - held {QUOTA - 1}\n"), state

    connection, lines = connect("referee")
    connection.sendall(f"{QUOTA} p99 49:00 v0 RULE {2 * QUOTA + 1} 4 13\nSHEET\n".encode())
    answer = read_until(lines, "END")
    assert answer[2].startswith(f"HELD {2 * QUOTA + 1} home held fouled_out "), answer[2]
    assert f"ACK {QUOTA} refused fouled_out\n" in answer

    players = [line.split() for line in answer if line.startswith("PLAYER")]
    assert len(players) == 2 * len(SHIRTS)
    expected = [
        f"OUT {team} {shirt} fouls {fouls} {'on' if team == 'home' and shirt in list('12345') else 'off'}_court\n"
        for _, team, shirt, _, _, _, fouls in players
    ]
    assert [line for line in answer if line.startswith("OUT")] == expected

    for _, lines in listeners:
        read_until(lines, state)
        assert read_until(lines, expected[-1])[-len(expected):] == expected


with server():
    play()
