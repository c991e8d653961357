#!/usr/bin/env python3
"""Freezes the real Python for good, in the middle of the day's last call. This takes 50 seconds.

Three tries are waited for, 10 seconds each. The runtime then allows the process 20 more to close.
slow/give_up.py freezes it earlier in the day.
"""
from faulty_model import expect_replay

expect_replay(
    ["A", "B", "C"],
    "if symbol == 'C': signal.raise_signal(signal.SIGSTOP)",
    undecided={"C": "the model didn't answer in time"},
)
