#!/usr/bin/env python3
"""Freezes the real Python for good, in the middle of a call. This takes 50 seconds.

Three answers are waited for, 10 seconds each. The runtime then allows the process 20 more to close.
"""
from faulty_model import expect_replay

LATE = "the model didn't answer in time"
GIVEN_UP = "the model has stopped answering"

expect_replay(
    ["A", "B", "C", "D", "E", "F", "G"],
    "if symbol == 'C': signal.raise_signal(signal.SIGSTOP)",
    undecided={"C": LATE, "D": LATE, "E": LATE, "F": GIVEN_UP, "G": GIVEN_UP},
)
