#!/usr/bin/env python3
"""Opens games that older builds saved, and plays on. Each is a DATA folder, zipped in saved_games/."""
import pathlib
import sys
import zipfile

sys.dont_write_bytecode = True
from harness import Console, server


def before_rewinds_named_periods(data):
    """The referee has made one rewind, and its event 3 is another that waits. The latest change is a
    scorer's stop at 4:50, which a rewind couldn't yet cross."""
    rest = "stopped score 0-0 fouls 1-0 home - away - held 0"
    with server(data):
        referee = Console("referee", "WELCOME referee next 2", "RESEND 2", f"STATE p1 4:50.0 v5 {rest}")
        referee.exchange("1 p1 8:50 v2 REWIND 9:00", "ACK 1 done")
        referee.exchange("2 p1 4:51 v4 REWIND p1 5:00", "ACK 2 done", "ACK 3 done", f"STATE p1 5:10.0 v7 {rest}")
        referee.exchange(
            "RECORD",
            "PLAY 1 home counted | ann p1 8:55.0 v2 FOUL 4",
            "REWIND p1 9:00.0 v3 from 8:50.0",
            "REWIND p1 5:00.0 v6 from 4:50.0",
            "REWIND p1 5:10.0 v7 from 5:00.0",
            "END",
        )


def before_corrections(data):
    """It has a basket that two consoles differ on, and a foul."""

    def state(score, fouls):
        return f"STATE p0 0:00.0 v0 stopped score {score} fouls {fouls} home - away - held 0"

    with server(data, then_kill=True):
        referee = Console("referee", "WELCOME referee next 2", state("2-0", "1-0"))
        referee.exchange("SHEET", "PLAYER home 4 points 2 fouls 1", "PERIOD p1 score 2-0 fouls 1-0", "END")
        referee.exchange("2 p1 7:00 v0 CORRECT 1 BASKET away 5 3", "ACK 2 done", state("0-3", "1-0"))
        referee.exchange("3 p1 7:00 v0 STRIKE 2", "ACK 3 done", state("0-3", "0-0"))

    with server(data):
        referee = Console("referee", "WELCOME referee next 4", state("0-3", "0-0"))
        referee.exchange("SHEET", "PLAYER away 5 points 3 fouls 0", "PERIOD p1 score 0-3 fouls 0-0", "END")
        referee.exchange(
            "RECORD",
            "PLAY 1 home corrected away BASKET 5 3 | ann p1 9:00.0 v0 BASKET 4 2 | referee p1 9:00.0 v0 BASKET 5 3",
            "PLAY 2 home struck | ann p1 8:00.0 v0 FOUL 4",
            "CORRECTION 1 p1 7:00.0 v0 corrected away BASKET 5 3",
            "CORRECTION 2 p1 7:00.0 v0 struck",
            "END",
        )


def before_fouling_out(data):
    """12 was sent on for 4 with five fouls, and 4 then got five too, the last by a correction of play 11."""

    def state(fouls, lineup, held):
        return f"STATE p0 0:00.0 v0 stopped score 0-0 fouls {fouls} home {lineup} away - held {held}"

    out_4 = "OUT home 4 fouls 5 off_court"
    out_12 = "OUT home 12 fouls 5 on_court"
    held = "HELD 12 home held fouled_out | referee p1 3:00.0 v0 SUB 5 4"
    with server(data, then_kill=True):
        referee = Console("referee", "WELCOME referee next 2", state("10-0", "12,5,6,7,8", 0), out_4, out_12)
        referee.exchange(
            "2 p1 3:00 v0 SUB home 5 4", "ACK 2 held 12", state("10-0", "12,5,6,7,8", 1), held, out_4, out_12
        )
        referee.exchange("3 p1 3:00 v0 RULE 12 5 4", "ACK 3 refused fouled_out")

    with server(data):
        referee = Console("referee", "WELCOME referee next 4", state("10-0", "12,5,6,7,8", 1), held, out_4, out_12)
        referee.exchange("4 p1 3:00 v0 STRIKE 11", "ACK 4 done", state("9-0", "12,5,6,7,8", 1), held, out_12)
        referee.exchange("3 p1 3:00 v0 RULE 12 5 4", "ACK 3 refused fouled_out")
        referee.exchange("5 p1 3:00 v0 RULE 12 5 4", "ACK 5 done", state("9-0", "12,4,6,7,8", 0), out_12)


def before_second_readings(data):
    """A stamp couldn't yet stand for two times, so plays 3 and 4 are one foul that counts twice. The latest
    change is a scorer's stop at 3:00."""
    rest = "stopped score 0-0 fouls 3-0 home 4,5,6,7,8 away - held 0"
    with server(data, then_kill=True):
        referee = Console("referee", "WELCOME referee next 4", f"STATE p1 3:00.0 v5 {rest}")
        referee.exchange(
            "RECORD",
            "PLAY 1 home ruled 5 13 | ann p1 9:00.0 v2 SUB 5 6",
            "PLAY 2 home counted | ann p1 7:00.0 v2 SUB 13 5",
            "PLAY 3 home counted | ann p1 4:00.0 v2 FOUL 4",
            "PLAY 4 home counted | referee p1 4:10.0 v3 FOUL 4",
            "PLAY 5 home counted | ann p1 3:00.0 v5 FOUL 5",
            "REWIND p1 4:10.0 v3 from 4:00.0",
            "END",
        )
        referee.exchange("4 p1 9:00 v2 SUB home 5 13", "ACK 4 merged 1", f"STATE p1 3:00.0 v5 {rest}")
        referee.exchange("5 p1 3:00 v5 REWIND 3:10", "ACK 5 done", f"STATE p1 3:10.0 v6 {rest}")

    with server(data):
        referee = Console("referee", "WELCOME referee next 6", f"STATE p1 3:10.0 v6 {rest}")
        referee.exchange("6 p1 3:10 v6 FOUL home 5", "ACK 6 merged 5", f"STATE p1 3:10.0 v6 {rest}")


def before_report_version_2(data):
    """The referee rewound from 4:00 to 4:10 without naming the period, and later from 3:00 to 3:10, naming
    it. Its event 9 is another rewind that waits. Play 1 has two readings, and play 2 is in restored time."""

    def state(clock, score, fouls):
        return f"STATE p1 {clock} stopped score {score} fouls {fouls} home - away - held 0"

    with server(data, then_kill=True):
        referee = Console("referee", "WELCOME referee next 8", "RESEND 8", state("3:10.0 v6", "0-0", "1-1"))
        for event, answer in [
            ("1 p0 0:00 v0 PERIOD 10:00", "ACK 1 done"),
            ("2 p1 10:00 v1 START", "ACK 2 done"),
            ("3 p1 4:00 v2 STOP", "ACK 3 done"),
            ("4 p1 4:00 v3 REWIND 4:10", "ACK 4 done"),
            ("4 p1 4:00 v3 REWIND p1 4:10", "CONFLICT 4"),
            ("6 p1 3:00 v5 REWIND p1 3:10", "ACK 6 done"),
            ("6 p1 3:00 v5 REWIND 3:10", "CONFLICT 6"),
            ("9 p1 3:20 v7 REWIND p1 3:30", "WAIT 9"),
        ]:
            referee.exchange(event, answer)
        referee.exchange("8 p1 3:10 v6 REWIND 3:20", "ACK 8 done", "ACK 9 done", state("3:30.0 v8", "0-0", "1-1"))

        cy = Console("cy", "WELCOME cy next 1", state("3:30.0 v8", "0-0", "1-1"))
        cy.exchange("1 p1 4:00 v2 FOUL home 4", "ACK 1 merged 1", state("3:30.0 v8", "0-0", "1-1"))
        cy.exchange("2 p1 4:05 v2 FOUL home 5", "ACK 2 recorded 3", state("3:30.0 v8", "0-0", "2-1"))
        cy.exchange("3 p1 3:00 v5 BASKET home 4 2", "ACK 3 recorded 4", state("3:30.0 v8", "2-0", "2-1"))

    with server(data):
        bo = Console("bo", "WELCOME bo next 2", state("3:30.0 v8", "2-0", "2-1"))
        bo.exchange("2 p1 3:30 v8 BASKET home 4 2", "ACK 2 merged 4", state("3:30.0 v8", "2-0", "2-1"))
        bo.exchange(
            "RECORD",
            "PLAY 1 home counted | ann p1 4:10.0 v4 FOUL 4 | cy p1 4:00.0 v2 FOUL 4",
            "PLAY 2 home corrected away FOUL 5 | ann p1 4:05.0 v5 FOUL 5 | bo p1 4:05.0 v5 away FOUL 5",
            "PLAY 3 home counted | cy p1 4:05.0 v2 FOUL 5",
            "PLAY 4 home counted | cy p1 3:00.0 v5 BASKET 4 2 | bo p1 3:30.0 v8 BASKET 4 2",
            "REWIND p1 4:10.0 v4 from 4:00.0",
            "REWIND p1 3:10.0 v6 from 3:00.0",
            "REWIND p1 3:20.0 v7 from 3:10.0",
            "REWIND p1 3:30.0 v8 from 3:20.0",
            "CORRECTION 2 p1 3:10.0 v6 corrected away FOUL 5",
            "END",
        )


# Each check is given the game that has its name.
for check in [
    before_rewinds_named_periods,
    before_corrections,
    before_fouling_out,
    before_second_readings,
    before_report_version_2,
]:
    name = check.__name__
    zipfile.ZipFile(pathlib.Path(__file__).parent / "saved_games" / f"{name}.zip").extractall(name)
    check(name)
