"""What the scripts in this folder share. The test runner sets PROGRAM and PORT."""
import contextlib
import os
import socket
import subprocess
import time

QUOTA = 5000
NAMES = ["referee", "ann", "bo", "cy", "di"]
SHIRTS = [f"{n}" for n in range(100)] + [f"0{n}" for n in range(10)]
PORT = int(os.environ["PORT"])


def token(name):
    return f"{name}-0123456789abcdef"


@contextlib.contextmanager
def server(data="data", then_kill=False):
    """Runs the built server during a block. Unless it's to be killed, SIGTERM has to stop it cleanly."""
    process = subprocess.Popen(
        [os.environ["PROGRAM"], "--listen", f"127.0.0.1:{PORT}"],
        env={**os.environ, "TOKENS": ",".join(f"{name}:{token(name)}" for name in NAMES), "DATA": data},
        stdout=subprocess.PIPE,
    )
    try:
        process.stdout.readline()
        yield
        if not then_kill:
            process.terminate()
            assert process.wait(30) == 0
    finally:
        process.kill()
        process.wait()


def connect(name):
    connection = socket.create_connection(("127.0.0.1", PORT), timeout=120)
    connection.sendall(f"HELLO {token(name)}\n".encode())
    return connection, connection.makefile()


class Console:
    """A connection on which every line that arrives has to be the one that's expected."""

    def __init__(self, name, *greeting):
        self.connection, self.lines = connect(name)
        self.expect("HELLO", greeting)

    def exchange(self, sent, *answer):
        self.connection.sendall(f"{sent}\n".encode())
        self.expect(sent, answer)

    def expect(self, sent, answer):
        for expected in answer:
            line = self.lines.readline()
            assert line == f"{expected}\n", f"{sent}: got {line!r}, and not {expected!r}"


def read_until(lines, prefix):
    read = []
    for line in lines:
        read.append(line)
        if line.startswith(prefix):
            return read
    raise AssertionError(f"the connection closed before {prefix}: {read[-1:]}")


def fill_quota(name, events):
    """Sends the first event last, so that all of them apply in one change. Returns the STATE line."""
    connection, lines = connect(name)
    numbered = [f"{number} {event}\n" for number, event in enumerate(events, 1)]
    assert len(numbered) == QUOTA
    for start in range(1, QUOTA, 500):
        connection.sendall("".join(numbered[start:start + 500]).encode())
        read_until(lines, f"WAIT {min(start + 500, QUOTA)}")

    began = time.monotonic()
    connection.sendall(numbered[0].encode())
    read_until(lines, f"ACK {QUOTA} ")
    print(f"{name}'s events applied in {time.monotonic() - began:.1f} s")
    return read_until(lines, "STATE")[-1]


def open_with_rewinds(to):
    """Has the referee begin the game, and spend the rest of its quota on rewinds from 1:00 to that time."""
    rewinds = ["p1 1:00 v1 START", f"p1 1:00 v1 REWIND {to}"] * (QUOTA // 2 - 1)
    fill_quota("referee", ["p0 0:00 v0 PERIOD 10:00", "p1 9:00 v1 STARTERS home 1,2,3,4,5"] + rewinds)
