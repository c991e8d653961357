#!/usr/bin/env python3
"""Breaks a copy of the built program, $PROGRAM, during a long day, and then kills the model's process."""
import os
import shutil
import signal
from pathlib import Path

from faulty_model import FALLBACK, SOLE, build_with, model_process, side_by_side, start_replay, write_day

TIED = [f"S{n}" for n in range(5000)]


def expect_quick_loss(options, damage, *arguments):
    """The orders come through a pipe, so the replay waits between its load and its first tie."""
    write_day(TIED)
    os.mkfifo("pipe")
    with start_replay("pipe", program=build_with(), options=options) as replay:
        with open("pipe", "w") as pipe:
            damage(*arguments)
            os.kill(model_process(replay), signal.SIGKILL)
            pipe.write(Path("orders").read_text())
        output, errors = (stream.decode().splitlines() for stream in replay.communicate(timeout=20))

    assert replay.returncode == 1, replay.returncode
    assert output[1:] == [f"{symbol},undecided,,,,no_reference" for symbol in TIED] + [SOLE]
    assert [line.split()[1] for line in errors if " is undecided: " in line] == TIED

    # After the kill, the first symbol has three tries, and then the model has three. The runtime
    # prints about 24 lines for each.
    crashes = sum("starts a new one" in line for line in errors)
    assert crashes <= 1 + 6, crashes
    assert len(errors) < len(TIED) + 200, len(errors)


def add_to_python(code):
    [glue] = Path("build").glob("**/fair_value.py")
    glue.write_text(f"{glue.read_text()}\n{code}\n")


DAMAGE = [
    (os.rename, "build", "moved"),
    (shutil.rmtree, "build"),
    (add_to_python, "os._exit(1)"),
    (add_to_python, "Model.load = lambda _: os._exit(1)"),
    (add_to_python, "Model.load = lambda _: bytes(1 << 60)"),  # Python survives this MemoryError.
]

side_by_side(*[(expect_quick_loss, options, *damage) for damage in DAMAGE for options in [[], FALLBACK]])
