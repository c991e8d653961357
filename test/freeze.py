#!/usr/bin/env python3
"""Freezes the real Python for good, in each way and at each stage. slow/give_up.py freezes it at every call."""
import os
import signal
import time
from pathlib import Path

from faulty_model import build_with, expect_replay
from harness import FALLBACK, model_pid, run_held_on_pipe, run_replay, side_by_side
from tied_day import expected_replay, write_day

TIED = ["A", "B", "C", "D"]
STOP = "signal.raise_signal(signal.SIGSTOP)"

FREEZES = [
    STOP,
    "sum(itertools.repeat(0))",  # This keeps the interpreter's lock.
    "time.sleep(1000)",  # This holds up one call.
    "Model.reference_price = lambda *_: time.sleep(1000); time.sleep(1000)",  # This holds up later ones too.
]


def during_a_call(freeze, call_number):
    expect_replay(TIED, f"if call_number == {call_number}: {freeze}", crashes=1)


def after_the_last_call():
    expect_replay(TIED, f"if symbol == 'D': import atexit; atexit.register(lambda: {STOP})")


def stop_model(process):
    """Waits for every thread, since on a busy machine one can go on answering after the signal."""
    pid = model_pid(process)
    os.kill(pid, signal.SIGSTOP)
    while not all("\nState:\tT" in status.read_text() for status in Path(f"/proc/{pid}/task").glob("*/status")):
        time.sleep(0.01)


def between_calls(tied, crashes):
    write_day(tied)
    assert run_held_on_pipe(stop_model) == expected_replay(tied, crashes=crashes)


def at_every_try(options):
    """The symbol gets three tries, doesn't fall back on its close, and costs no other symbol its price."""
    undecided = {"C": "the model didn't answer in time"}
    expect_replay(TIED, f"if symbol == 'C': {STOP}", undecided, crashes=3, options=options)


def beside_other_processes():
    """A shell can leave the program with children that aren't its own, here a filter of its output."""
    write_day(TIED)
    program = build_with(f"if call_number == 3: {STOP}")
    Path("filtered").write_text(f'#!/bin/bash\nexec {program} "$@" > >(cat | cat)\n')
    Path("filtered").chmod(0o755)
    assert run_replay(program="./filtered") == expected_replay(TIED, crashes=1)


side_by_side(
    *[(during_a_call, freeze, call_number) for freeze in FREEZES for call_number in [3, 4]],
    (after_the_last_call,),
    (between_calls, TIED, 1),
    (between_calls, [], 0),
    (at_every_try, []),
    (at_every_try, FALLBACK),
    (beside_other_processes,),
)
