#!/usr/bin/env python3
"""Freezes the real Python at every call, with several ties still to come. This takes 90 seconds.

Three symbols get three tries of 10 seconds each.

    stet build && PROGRAM="$PWD/tmp/main" slow/give_up.py
"""
import sys
from pathlib import Path

sys.path.append(str(Path(__file__).resolve().parent.parent / "test"))

from faulty_model import expect_replay
from harness import FALLBACK, side_by_side

LATE = "the model didn't answer in time"
GIVEN_UP = "the model has stopped answering"


def give_up(options):
    expect_replay(
        ["A", "B", "C", "D", "E", "F", "G"],
        "if symbol >= 'C': signal.raise_signal(signal.SIGSTOP)",
        undecided={"C": LATE, "D": LATE, "E": LATE, "F": GIVEN_UP, "G": GIVEN_UP},
        crashes=9,
        seconds=120,
        options=options,
    )


side_by_side((give_up, []), (give_up, FALLBACK))
