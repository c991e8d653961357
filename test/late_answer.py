#!/usr/bin/env python3
"""Has the real Python miss each try at one symbol, and be slow but in time at the next."""
from faulty_model import expect_replay

expect_replay(
    ["A", "LATE", "SLOW", "B"],
    "time.sleep({'LATE': 12, 'SLOW': 4}.get(symbol, 0))",
    undecided={"LATE": "the model didn't answer in time"},
    crashes=3,
)
