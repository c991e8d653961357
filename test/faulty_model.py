"""Replays a day with a copy of the built program, $PROGRAM, whose Python has a fault planted in it.

The fault runs in the model's real process, in the middle of a call. So it comes at a known symbol,
which a signal from outside wouldn't.
"""
import json
import os
import shutil
import subprocess
import textwrap
from dataclasses import dataclass
from pathlib import Path

PLANTED = """

import itertools, os, signal, time

real_reference_price = Model.reference_price
call_numbers = itertools.count(1)

def reference_price(self, symbol, features):
    call_number = next(call_numbers)
{fault}
    return real_reference_price(self, symbol, features)

Model.reference_price = reference_price
"""

SOLE = "SOLE,opened,10.00,5,0,volume"


@dataclass
class Replay:
    exit_code: int
    rows: list[str]
    warnings: list[str]
    crashes: int


def build_with(fault):
    program = Path(os.environ["PROGRAM"])
    shutil.rmtree("build", ignore_errors=True)
    shutil.copytree(f"{program}.foreign", f"build/{program.name}.foreign", symlinks=True)
    [glue] = Path("build").glob("**/fair_value.py")
    glue.write_text(glue.read_text() + PLANTED.format(fault=textwrap.indent(fault, "    ")))
    shutil.rmtree(glue.parent / "__pycache__", ignore_errors=True)  # Or its compiled copy would run.
    return shutil.copy(program, "build")


def write_day(tied):
    """The nth tied symbol opens at 10 plus n cents, so another symbol's answer would show."""
    fits = {symbol: {"intercept": n / 100, "close": 1, "pressure": 0} for n, symbol in enumerate(tied)}
    Path("model").write_text(json.dumps(fits))
    Path("symbols").write_text(
        "symbol,tick,collar_low,collar_high,previous_close\n"
        + "".join(f"{symbol},0.01,9,11,10\n" for symbol in tied + ["SOLE"])
    )
    Path("orders").write_text(
        "symbol,side,price,quantity\n"
        + "".join(f"{symbol},buy,11,100\n{symbol},sell,9,100\n" for symbol in tied)
        + "SOLE,buy,10,5\nSOLE,sell,10,5\n"
    )


def replay(tied, fault):
    """The day has the symbols in `tied`, and then one that needs no model.

    `fault` is Python that can read `symbol`, and `call_number`, which is 1 again in each new process.
    """
    write_day(tied)
    command = [build_with(fault), "--symbols", "symbols", "--model", "model", "orders"]
    done = subprocess.run(command, capture_output=True, text=True, timeout=120)
    return Replay(
        exit_code=done.returncode,
        rows=done.stdout.splitlines()[1:],
        warnings=[line for line in done.stderr.splitlines() if line.startswith("uncross:")],
        crashes=done.stderr.count("starts a new one"),
    )


def expect_replay(tied, fault, undecided={}, crashes=0):
    """`undecided` gives the reason for each symbol that's lost. All others open as on a good day."""
    expected = Replay(
        exit_code=1 if undecided else 0,
        rows=[
            f"{symbol},undecided,,,,no_reference" if symbol in undecided else f"{symbol},opened,10.{n:02},100,0,reference"
            for n, symbol in enumerate(tied)
        ]
        + [SOLE],
        warnings=[f"uncross: {symbol} is undecided: {reason}" for symbol, reason in undecided.items()],
        crashes=crashes,
    )
    actual = replay(tied, fault)
    assert actual == expected, f"with the fault {fault!r}\nexpected {expected}\nbut got {actual}"
