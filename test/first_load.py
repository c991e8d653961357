#!/usr/bin/env python3
"""Crashes and freezes the real Python while it first loads the model, in every order."""
import itertools
import os
import select
import signal
import time
from pathlib import Path

from faulty_model import build_with, expected_replay, finish, model_process, side_by_side, start_replay, write_day

TIED = ["A", "B"]
FAULTS = [signal.SIGKILL, signal.SIGSTOP]

# Each load says that it has begun, and then gives this script time to send its signal.
ANNOUNCE = "os.write(2, b'loading\\n'); time.sleep(3)"


def wait_for_load(replay):
    while select.select([replay.stderr], [], [], 30)[0] and (line := replay.stderr.readline()):
        if line.endswith(b"loading\n"):
            return
    raise AssertionError("the model wasn't loaded again")


def with_faults(*faults):
    write_day(TIED)
    with start_replay(program=build_with(at_load=ANNOUNCE)) as replay:
        for fault in faults:
            wait_for_load(replay)
            os.kill(model_process(replay), fault)
        actual = finish(replay, 30)

    if len(faults) < 3:
        assert actual == expected_replay(TIED, {}, crashes=1), (faults, actual)
    else:
        assert (actual.exit_code, actual.rows) == (2, []), (faults, actual)
        assert actual.warnings == ["uncross: model: the model crashed or froze while loading, in each of 3 tries"]


def frozen_while_restarting():
    """The second Python freezes before it can be called, which costs no more than its own try."""
    write_day(TIED)
    with start_replay(program=build_with(at_start=ANNOUNCE, at_load=ANNOUNCE)) as replay:
        wait_for_load(replay)  # This is the first Python's start, which comes before the tries.
        for _ in range(2):
            wait_for_load(replay)
            os.kill(model_process(replay), signal.SIGSTOP)
        assert finish(replay, 30) == expected_replay(TIED, {}, crashes=1)


def suspended():
    write_day(TIED)
    with start_replay(program=build_with(at_load=ANNOUNCE)) as replay:
        wait_for_load(replay)
        os.killpg(replay.pid, signal.SIGSTOP)
        time.sleep(11)
        os.killpg(replay.pid, signal.SIGCONT)
        assert finish(replay, 30) == expected_replay(TIED, {}, crashes=0)


def malformed():
    """It's refused after one load."""
    write_day(TIED)
    Path("model").write_text("[]")
    with start_replay(program=build_with(at_load=ANNOUNCE)) as replay:
        wait_for_load(replay)
        assert replay.communicate(timeout=30) == (
            b"",
            b"uncross: model: ValueError: the model must be a JSON object with a member for each symbol\n",
        )
        assert replay.returncode == 2


side_by_side(
    *[(with_faults, *faults) for count in [1, 2, 3] for faults in itertools.product(FAULTS, repeat=count)],
    (frozen_while_restarting,),
    (suspended,),
    (malformed,),
)
