#!/usr/bin/env python3
"""Freezes the real Python for good. slow/give_up.py freezes it at every call."""
from faulty_model import expect_replay

# One freeze changes no row.
expect_replay(["A", "B", "C", "D"], "if call_number == 3: signal.raise_signal(signal.SIGSTOP)", crashes=1)

# A symbol that freezes it every time gets three tries, and costs no other symbol its price.
expect_replay(
    ["A", "B", "C", "D"],
    "if symbol == 'C': signal.raise_signal(signal.SIGSTOP)",
    undecided={"C": "the model didn't answer in time"},
    crashes=3,
)
