#!/usr/bin/env python3
"""Kills the model's process halfway through a replay by the built program, $PROGRAM.

In the middle of the day is a run of tied symbols that have no coefficients. The warnings about them
overfill a pipe, so the replay can't get past them until this script has killed the model.
"""
import json
import os
import signal
import subprocess
from pathlib import Path

from harness import model_pid

EARLY = [f"EARLY{n}" for n in range(50)]
UNFITTED = [f"UNFITTED{n}" for n in range(1000)]
LATE = [f"LATE{n}" for n in range(50)]
TIED = EARLY + UNFITTED + LATE


def write_model(intercept):
    fit = {"intercept": intercept, "close": 1, "pressure": 0}
    Path("model").write_text(json.dumps({symbol: fit for symbol in EARLY + LATE}))


def write_day():
    write_model(0.03)
    Path("symbols").write_text(
        "symbol,tick,collar_low,collar_high,previous_close\n"
        + "".join(f"{symbol},0.01,9,11,10\n" for symbol in TIED + ["SOLE"])
    )
    Path("orders").write_text(
        "symbol,side,price,quantity\n"
        + "".join(f"{symbol},buy,10.10,100\n{symbol},sell,9.90,100\n" for symbol in TIED)
        + "SOLE,buy,10,5\nSOLE,sell,10,5\n"
    )


def replay_with_crash(before_crash):
    """Returns the rows of results, and the lines of standard error."""
    write_day()
    command = [os.environ["PROGRAM"], "--symbols", "symbols", "--model", "model", "orders"]
    with open("out", "w") as out:
        replay = subprocess.Popen(command, stdout=out, stderr=subprocess.PIPE, bufsize=0, pipesize=4096)
    try:
        first_warning = replay.stderr.readline()
        assert b"UNFITTED0 is undecided" in first_warning, first_warning
        before_crash()
        os.kill(model_pid(replay), signal.SIGKILL)
        warnings = first_warning + replay.communicate(timeout=120)[1]
    finally:
        replay.kill()

    assert replay.returncode == 1, replay.returncode
    return Path("out").read_text().splitlines()[1:], warnings.decode().splitlines()


def opened(symbols):
    return [f"{symbol},opened,10.03,100,0,reference" for symbol in symbols]


def undecided(symbols):
    return [f"{symbol},undecided,,,,no_reference" for symbol in symbols]


SOLE = ["SOLE,opened,10.00,5,0,volume"]
UNFITTED_WARNINGS = [
    f"uncross: {symbol} is undecided: LookupError: the model file has no coefficients for this symbol"
    for symbol in UNFITTED
]

# The model is reloaded, and each symbol is decided once, as if nothing had happened.
rows, warnings = replay_with_crash(lambda: None)
assert rows == opened(EARLY) + undecided(UNFITTED) + opened(LATE) + SOLE
assert any("starts a new one" in line for line in warnings), "the crash went unnoticed"
assert [line for line in warnings if line.startswith("uncross:")] == UNFITTED_WARNINGS

# If the file has changed or gone, the model that the day began with still decides.
for damage in [lambda: write_model(0.07), lambda: os.remove("model")]:
    rows, warnings = replay_with_crash(damage)
    assert rows == opened(EARLY) + undecided(UNFITTED) + opened(LATE) + SOLE
    assert [line for line in warnings if line.startswith("uncross:")] == UNFITTED_WARNINGS
