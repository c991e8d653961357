#!/usr/bin/env python3
"""Kills the model's process halfway through a replay by the built program, $PROGRAM.

The model is reloaded, and each symbol is decided once, as if nothing had happened.
"""
from harness import kill_model, run_held_on_warnings
from tied_day import LONG_DAY, UNFITTED, expected_replay, write_day

write_day(LONG_DAY, UNFITTED)
actual = run_held_on_warnings(kill_model)
assert actual == expected_replay(LONG_DAY, undecided=UNFITTED, crashes=1), actual

# The kill came after the early ties had been answered.
assert actual.stderr.startswith("uncross: UNFITTED0 is undecided"), actual.stderr[:200]
