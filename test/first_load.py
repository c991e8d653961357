#!/usr/bin/env python3
"""Crashes and freezes the real Python while it first loads the model, in every order."""
import itertools
import os
import select
import signal
import time
from pathlib import Path

from faulty_model import build_with
from harness import finish, model_pid, side_by_side, start_replay
from tied_day import expected_replay, write_day

TIED = ["A", "B"]
FAULTS = [signal.SIGKILL, signal.SIGSTOP]

# Each load says that it has begun, and then gives this script time to send its signal.
ANNOUNCE = "os.write(2, b'loading\\n'); time.sleep(3)"


def wait_for_load(process):
    while select.select([process.stderr], [], [], 30)[0] and (line := process.stderr.readline()):
        if line.endswith(b"loading\n"):
            return
    raise AssertionError("the model wasn't loaded again")


def with_faults(*faults):
    write_day(TIED)
    with start_replay(program=build_with(at_load=ANNOUNCE)) as process:
        for fault in faults:
            wait_for_load(process)
            os.kill(model_pid(process), fault)
        actual = finish(process, 30)

    if len(faults) < 3:
        assert actual == expected_replay(TIED, crashes=1), (faults, actual)
    else:
        assert (actual.exit_code, actual.rows) == (2, []), (faults, actual)
        assert actual.warnings == ["uncross: model: the model crashed or froze while loading, in each of 3 tries"]


def frozen_while_restarting():
    """The second Python freezes before it can be called, which costs no more than its own try."""
    write_day(TIED)
    with start_replay(program=build_with(at_start=ANNOUNCE, at_load=ANNOUNCE)) as process:
        wait_for_load(process)  # This is the first Python's start, which comes before the tries.
        for _ in range(2):
            wait_for_load(process)
            os.kill(model_pid(process), signal.SIGSTOP)
        assert finish(process, 30) == expected_replay(TIED, crashes=1)


def suspended():
    write_day(TIED)
    with start_replay(program=build_with(at_load=ANNOUNCE)) as process:
        wait_for_load(process)
        os.killpg(process.pid, signal.SIGSTOP)
        time.sleep(11)
        os.killpg(process.pid, signal.SIGCONT)
        assert finish(process, 30) == expected_replay(TIED, crashes=0)


def malformed():
    """It's refused after one load."""
    write_day(TIED)
    Path("model").write_text("[]")
    with start_replay(program=build_with(at_load=ANNOUNCE)) as process:
        wait_for_load(process)
        assert process.communicate(timeout=30) == (
            b"",
            b"uncross: model: ValueError: the model must be a JSON object with a member for each symbol\n",
        )
        assert process.returncode == 2


side_by_side(
    *[(with_faults, *faults) for count in [1, 2, 3] for faults in itertools.product(FAULTS, repeat=count)],
    (frozen_while_restarting,),
    (suspended,),
    (malformed,),
)
