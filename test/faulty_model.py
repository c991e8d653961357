"""Replays a day with a copy of the built program, $PROGRAM, whose Python has a fault planted in it.

The fault runs in the model's real process, in the middle of a call. So it comes at a known symbol,
which a signal from outside wouldn't.
"""
import os
import shutil
import textwrap
from pathlib import Path

from harness import run_replay
from tied_day import expected_replay, write_day

PLANTED = """

import itertools, os, signal, time

real_load, real_reference_price = Model.load, Model.reference_price
call_numbers = itertools.count(1)
{at_start}

def faulty_reference_price(self, symbol, features):
    call_number = next(call_numbers)
{fault}
    return real_reference_price(self, symbol, features)

def faulty_load(*arguments):
{at_load}
    return real_load(*arguments)

Model.reference_price = faulty_reference_price
Model.load = staticmethod(faulty_load)
"""


def build_with(fault="pass", at_load="pass", at_start="pass"):
    program = Path(os.environ["PROGRAM"])
    shutil.rmtree("build", ignore_errors=True)
    original, copy = Path(f"{program}.foreign"), Path(f"build/{program.name}.foreign")
    shutil.copytree(original, copy, symlinks=True, ignore=shutil.ignore_patterns("stet-python.*"))
    [interpreter] = original.glob("stet-python.*")  # It's large, so the copies share it.
    (copy / interpreter.name).symlink_to(interpreter)
    [glue] = Path("build").glob("**/fair_value.py")
    planted = PLANTED.format(
        fault=textwrap.indent(fault, "    "), at_load=textwrap.indent(at_load, "    "), at_start=at_start
    )
    glue.write_text(glue.read_text() + planted)
    shutil.rmtree(glue.parent / "__pycache__", ignore_errors=True)  # Or its compiled copy would run.
    return shutil.copy(program, "build")


def expect_replay(tied, fault, undecided={}, crashes=0, seconds=60, options=(), at_close={}):
    """`fault` is Python that can read `symbol`, and `call_number`, which is 1 again in each new process."""
    write_day(tied)
    actual = run_replay(seconds, program=build_with(fault), options=options)
    expected = expected_replay(tied, undecided, crashes, at_close)
    assert actual == expected, f"with the fault {fault!r}\nexpected {expected}\nbut got {actual}"
