#!/usr/bin/env python3
"""Breaks a copy of the built program, $PROGRAM, during a long day, and then kills the model's process."""
import os
import shutil
from pathlib import Path

from faulty_model import build_with
from harness import FALLBACK, kill_model, run_held_on_pipe, side_by_side
from tied_day import SOLE, write_day

TIED = [f"S{n}" for n in range(5000)]


def expect_quick_loss(options, damage, *arguments):
    def meanwhile(process):
        damage(*arguments)
        kill_model(process)

    write_day(TIED)
    actual = run_held_on_pipe(meanwhile, seconds=20, program=build_with(), options=options)
    errors = actual.stderr.splitlines()

    assert actual.exit_code == 1, actual.exit_code
    assert actual.rows == [f"{symbol},undecided,,,,no_reference" for symbol in TIED] + [SOLE]
    assert [line.split()[1] for line in errors if " is undecided: " in line] == TIED

    # After the kill, the first symbol has three tries, and then the model has three. The runtime
    # prints about 24 lines for each.
    assert actual.crashes <= 1 + 6, actual.crashes
    assert len(errors) < len(TIED) + 200, len(errors)


def add_to_python(code):
    [glue] = Path("build").glob("**/fair_value.py")
    glue.write_text(f"{glue.read_text()}\n{code}\n")


DAMAGE = [
    (os.rename, "build", "moved"),
    (shutil.rmtree, "build"),
    (add_to_python, "os._exit(1)"),
    (add_to_python, "Model.load = lambda _: os._exit(1)"),
    (add_to_python, "Model.load = lambda _: bytes(1 << 60)"),  # Python survives this MemoryError.
]

side_by_side(*[(expect_quick_loss, options, *damage) for damage in DAMAGE for options in [[], FALLBACK]])
