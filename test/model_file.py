#!/usr/bin/env python3
"""Changes the model's file during a replay by $PROGRAM, and then kills the model's process.

Whatever has become of the file, the model that the day began with decides every tie.
"""
import itertools
import os
import shutil
from pathlib import Path

from harness import FALLBACK, in_own_folder, kill_model, run_held_on_pipe
from tied_day import expected_replay, write_day

TIED = ["A", "B", "C"]


def expect_good_day(change, is_link, options):
    def meanwhile(process):
        change()
        kill_model(process)

    os.mkdir("day")
    os.chdir("day")
    write_day(TIED)
    if is_link:
        os.rename("model", "linked")
        os.symlink("linked", "model")
    actual = run_held_on_pipe(meanwhile, options=options)
    assert actual == expected_replay(TIED, crashes=1), (change.__name__, is_link, options, actual)


def rename_folder():
    os.rename("../day", "../done")


def link_to_a_copy():
    shutil.copy("model", "copy")
    os.remove("model")
    os.symlink("copy", "model")


def replace_folder():
    rename_folder()
    os.mkdir("../day")
    Path("../day/model").write_text("{}")


def replace_with_a_copy():
    shutil.copy("model", "copy")
    os.rename("copy", "model")


def replace_with_a_pipe():
    remove()
    os.mkfifo("model")


def remove():
    os.remove("model")


def add_a_newline():
    with open("model", "a") as model:
        model.write("\n")


def refit():
    Path("model").write_text(Path("model").read_text().replace("0.01", "0.07"))


def drop_the_fits():
    Path("model").write_text("{}")


MOVES = [rename_folder, replace_folder, link_to_a_copy, replace_with_a_copy, replace_with_a_pipe, remove]
EDITS = [add_a_newline, refit, drop_the_fits]

for change, is_link, options in itertools.product(MOVES + EDITS, [False, True], [[], FALLBACK]):
    in_own_folder((expect_good_day, change, is_link, options))
