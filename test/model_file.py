#!/usr/bin/env python3
"""Changes the model's file during a replay by $PROGRAM, and then kills the model's process.

Whatever has become of the file, the model that the day began with decides every tie.
"""
import itertools
import os
import shutil
from pathlib import Path

from harness import FALLBACK, in_own_folder, kill_model, run_held_on_pipe, run_held_on_warnings
from tied_day import LONG_DAY, UNFITTED, expected_replay, write_day

TIED = ["A", "B", "C"]


def then_kill_model(change):
    def meanwhile(process):
        change()
        kill_model(process)

    return meanwhile


def enter_folder():
    os.mkdir("day")
    os.chdir("day")


def before_the_first_tie(change, is_link, options):
    enter_folder()
    write_day(TIED)
    if is_link:
        os.rename("model", "linked")
        os.symlink("linked", "model")
    actual = run_held_on_pipe(then_kill_model(change), options=options)
    assert actual == expected_replay(TIED, crashes=1), (change.__name__, is_link, options, actual)


def halfway_through(change):
    enter_folder()
    write_day(LONG_DAY, UNFITTED)
    actual = run_held_on_warnings(then_kill_model(change))
    assert actual == expected_replay(LONG_DAY, undecided=UNFITTED, crashes=1), (change.__name__, actual)


def rename_folder():
    os.rename("../day", "../done")


def link_to_a_copy():
    shutil.copy("model", "copy")
    os.remove("model")
    os.symlink("copy", "model")


def replace_folder():
    rename_folder()
    os.mkdir("../day")
    Path("../day/model").write_text("{}")


def replace_with_a_copy():
    shutil.copy("model", "copy")
    os.rename("copy", "model")


def replace_with_a_pipe():
    remove()
    os.mkfifo("model")


def remove():
    os.remove("model")


def add_a_newline():
    with open("model", "a") as model:
        model.write("\n")


def refit():
    Path("model").write_text(Path("model").read_text().replace('"close": 1', '"close": 2'))


def drop_the_fits():
    Path("model").write_text("{}")


MOVES = [rename_folder, replace_folder, link_to_a_copy, replace_with_a_copy, replace_with_a_pipe, remove]
EDITS = [add_a_newline, refit, drop_the_fits]

for change in MOVES + EDITS:
    in_own_folder((halfway_through, change))
    for is_link, options in itertools.product([False, True], [[], FALLBACK]):
        in_own_folder((before_the_first_tie, change, is_link, options))
