#!/usr/bin/env python3
"""Changes the order files while a named pipe holds up the built program, $PROGRAM."""
import os
from pathlib import Path

from faulty_model import Replay, finish, in_own_folder, start_replay

HEADER = "symbol,side,price,quantity\n"


def replay_while(change):
    """The orders are o.csv, which has been read when the change comes, the pipe, and o.1.csv."""
    Path("symbols").write_text("symbol,tick,collar_low,collar_high,previous_close\nA,0.01,9,11,10\n")
    Path("model").write_text('{"A": {"intercept": 0.03, "close": 1, "pressure": 0}}')
    os.mkfifo("pipe")
    with start_replay("o.1.csv", options=["o.csv", "pipe"]) as replay:
        with open("pipe", "w") as pipe:
            change()
            pipe.write(HEADER)
        return finish(replay, 60)


def opened(cells):
    return Replay(exit_code=0, rows=[f"A,opened,{cells}"], warnings=[], crashes=0)


def refused(reason):
    return Replay(exit_code=2, rows=[], warnings=[f"uncross: o.1.csv: {reason}"], crashes=0)


REPLACED = refused("the order file was moved or replaced during the replay")


def rotate():
    os.rename("o.1.csv", "o.2.csv")
    os.rename("o.csv", "o.1.csv")
    Path("o.csv").write_text(HEADER)


def expect_day(change, expected):
    Path("o.csv").write_text(HEADER + "A,buy,10.10,100\nA,sell,9.90,50\n")
    Path("o.1.csv").write_text(HEADER + "A,sell,10.08,50\n")
    actual = replay_while(change)
    assert actual == expected, actual


in_own_folder((expect_day, lambda: None, opened("10.08,100,0,reference")))
in_own_folder((expect_day, rotate, REPLACED))
