#!/usr/bin/env python3
"""Breaks a copy of the built program, $PROGRAM, during a long day, and then kills the model's process."""
import os
import signal
from pathlib import Path

from faulty_model import SOLE, build_with, model_process, side_by_side, start_replay, write_day

TIED = [f"S{n}" for n in range(5000)]


def expect_quick_loss(damage):
    """The orders come through a pipe, so the replay waits between its load and its first tie."""
    write_day(TIED)
    os.mkfifo("pipe")
    with start_replay("pipe", program=build_with()) as replay:
        with open("pipe", "w") as pipe:
            damage()
            os.kill(model_process(replay), signal.SIGKILL)
            pipe.write(Path("orders").read_text())
        output, errors = (stream.decode().splitlines() for stream in replay.communicate(timeout=20))

    assert replay.returncode == 1, replay.returncode
    assert output[1:] == [f"{symbol},undecided,,,,no_reference" for symbol in TIED] + [SOLE]
    assert [line.split()[1] for line in errors if " is undecided: " in line] == TIED
    assert len(errors) < len(TIED) + 100, len(errors)


def move_the_program():
    os.rename("build", "moved")


side_by_side((expect_quick_loss, move_the_program))
