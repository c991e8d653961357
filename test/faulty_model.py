"""Replays a day with a copy of the built program, $PROGRAM, whose Python has a fault planted in it.

The fault runs in the model's real process, in the middle of a call. So it comes at a known symbol,
which a signal from outside wouldn't.
"""
import contextlib
import json
import os
import shutil
import signal
import subprocess
import tempfile
import textwrap
from concurrent.futures import ProcessPoolExecutor
from dataclasses import dataclass
from pathlib import Path

PLANTED = """

import itertools, os, signal, time

real_load, real_reference_price = Model.load, Model.reference_price
call_numbers = itertools.count(1)
{at_start}

def faulty_reference_price(self, symbol, features):
    call_number = next(call_numbers)
{fault}
    return real_reference_price(self, symbol, features)

def faulty_load(*arguments):
{at_load}
    return real_load(*arguments)

Model.reference_price = faulty_reference_price
Model.load = staticmethod(faulty_load)
"""

SOLE = "SOLE,opened,10.00,5,0,volume"
FALLBACK = ["--fallback", "close"]


@dataclass
class Replay:
    exit_code: int
    rows: list[str]
    warnings: list[str]
    crashes: int


def build_with(fault="pass", at_load="pass", at_start="pass"):
    program = Path(os.environ["PROGRAM"])
    shutil.rmtree("build", ignore_errors=True)
    original, copy = Path(f"{program}.foreign"), Path(f"build/{program.name}.foreign")
    shutil.copytree(original, copy, symlinks=True, ignore=shutil.ignore_patterns("stet-python.*"))
    [interpreter] = original.glob("stet-python.*")  # It's large, so the copies share it.
    (copy / interpreter.name).symlink_to(interpreter)
    [glue] = Path("build").glob("**/fair_value.py")
    planted = PLANTED.format(
        fault=textwrap.indent(fault, "    "), at_load=textwrap.indent(at_load, "    "), at_start=at_start
    )
    glue.write_text(glue.read_text() + planted)
    shutil.rmtree(glue.parent / "__pycache__", ignore_errors=True)  # Or its compiled copy would run.
    return shutil.copy(program, "build")


def write_day(tied):
    """The nth tied symbol opens at 10 plus n cents, so another symbol's answer would show."""
    fits = {symbol: {"intercept": n / 100, "close": 1, "pressure": 0} for n, symbol in enumerate(tied)}
    Path("model").write_text(json.dumps(fits))
    Path("symbols").write_text(
        "symbol,tick,collar_low,collar_high,previous_close\n"
        + "".join(f"{symbol},0.01,9,11,10\n" for symbol in tied + ["SOLE"])
    )
    Path("orders").write_text(
        "symbol,side,price,quantity\n"
        + "".join(f"{symbol},buy,11,100\n{symbol},sell,9,100\n" for symbol in tied)
        + "SOLE,buy,10,5\nSOLE,sell,10,5\n"
    )


@contextlib.contextmanager
def start_replay(orders="orders", program=None, options=()):
    """Nothing that the replay started outlives the block, even if it's frozen."""
    command = [program or os.environ["PROGRAM"], "--symbols", "symbols", "--model", "model", *options, orders]
    replay = subprocess.Popen(command, stdout=subprocess.PIPE, stderr=subprocess.PIPE, bufsize=0, process_group=0)
    try:
        yield replay
    finally:
        with contextlib.suppress(ProcessLookupError):
            os.killpg(replay.pid, signal.SIGKILL)


def children(pid):
    lists = Path(f"/proc/{pid}/task").glob("*/children")
    return [int(child) for file in lists for child in file.read_text().split()]


def model_process(replay):
    [launcher] = children(replay.pid)  # The program forks a copy of itself to start Python.
    [model] = children(launcher)
    return model


def finish(replay, seconds):
    output, errors = (stream.decode() for stream in replay.communicate(timeout=seconds))
    return Replay(
        exit_code=replay.returncode,
        rows=output.splitlines()[1:],
        warnings=[line for line in errors.splitlines() if line.startswith("uncross:")],
        crashes=errors.count("starts a new one"),
    )


def expected_replay(tied, undecided, crashes, at_close={}):
    """`undecided` and `at_close` give the reason for each such symbol. All others open as on a good day."""
    rows, warnings = [], []
    for n, symbol in enumerate(tied):
        if symbol in undecided:
            rows.append(f"{symbol},undecided,,,,no_reference")
            warnings.append(f"uncross: {symbol} is undecided: {undecided[symbol]}")
        elif symbol in at_close:
            rows.append(f"{symbol},opened,10.00,100,0,close")
            warnings.append(f"uncross: {symbol} falls back on its previous close: {at_close[symbol]}")
        else:
            rows.append(f"{symbol},opened,10.{n:02},100,0,reference")
    return Replay(exit_code=1 if undecided else 0, rows=rows + [SOLE], warnings=warnings, crashes=crashes)


def expect_replay(tied, fault, undecided={}, crashes=0, seconds=60, options=(), at_close={}):
    """The day has the symbols in `tied`, and then one that needs no model.

    `fault` is Python that can read `symbol`, and `call_number`, which is 1 again in each new process.
    """
    write_day(tied)
    with start_replay(program=build_with(fault), options=options) as replay:
        actual, expected = finish(replay, seconds), expected_replay(tied, undecided, crashes, at_close)
    assert actual == expected, f"with the fault {fault!r}\nexpected {expected}\nbut got {actual}"


def in_own_folder(case):
    test, *arguments = case
    with tempfile.TemporaryDirectory() as folder, contextlib.chdir(folder):
        test(*arguments)


def side_by_side(*cases):
    """Each case is a function and its arguments. They mostly wait, so they all run at once."""
    with ProcessPoolExecutor(len(cases)) as pool:
        list(pool.map(in_own_folder, cases))
