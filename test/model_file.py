#!/usr/bin/env python3
"""Changes where the model's name leads during a replay by $PROGRAM, and then kills the model's process."""
import os
import shutil
import signal
from pathlib import Path

from faulty_model import expected_replay, finish, in_own_folder, model_process, start_replay, write_day

TIED = ["A", "B", "C"]


def expect_good_day(change, is_link=False):
    """The orders come through a pipe, so the replay waits between its load and its first tie."""
    os.mkdir("day")
    os.chdir("day")
    write_day(TIED)
    if is_link:
        os.rename("model", "linked")
        os.symlink("linked", "model")
    os.mkfifo("pipe")
    with start_replay("pipe") as replay:
        with open("pipe", "w") as pipe:
            change()
            os.kill(model_process(replay), signal.SIGKILL)
            pipe.write(Path("orders").read_text())
        actual = finish(replay, 60)
    assert actual == expected_replay(TIED, {}, crashes=1), (change.__name__, is_link, actual)


def rename_folder():
    os.rename("../day", "../done")


def link_to_a_copy():
    shutil.copy("model", "copy")
    os.remove("model")
    os.symlink("copy", "model")


in_own_folder((expect_good_day, rename_folder))
in_own_folder((expect_good_day, link_to_a_copy, True))
