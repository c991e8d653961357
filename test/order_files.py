#!/usr/bin/env python3
"""Changes the order files while a named pipe holds up the built program, $PROGRAM."""
import os
import random
import resource
from dataclasses import dataclass
from pathlib import Path

from harness import ORDERS_HEADER, PIPE, SYMBOLS_HEADER, Replay, in_own_folder, run_held_on_pipe


def replay_while(change, first=["o.csv"]):
    """The order files are `first`, which have been read when the change comes, the pipe, and o.1.csv."""
    Path("symbols").write_text(SYMBOLS_HEADER + "A,0.01,9,11,10\n")
    Path("model").write_text('{"A": {"intercept": 0.03, "close": 1, "pressure": 0}}')
    Path("no_orders").write_text(ORDERS_HEADER)
    return run_held_on_pipe(lambda _: change(), orders=[*first, PIPE, "o.1.csv"], piped="no_orders")


def opened(cells):
    return Replay(exit_code=0, rows=[f"A,opened,{cells}"], warnings=[], crashes=0)


def refused(reason):
    return Replay(exit_code=2, rows=[], warnings=[f"uncross: o.1.csv: {reason}"], crashes=0)


REPLACED = refused("the order file was moved or replaced during the replay")


def rotate():
    os.rename("o.1.csv", "o.2.csv")
    os.rename("o.csv", "o.1.csv")
    Path("o.csv").write_text(ORDERS_HEADER)


def expect_day(change, expected):
    Path("o.csv").write_text(ORDERS_HEADER + "A,buy,10.10,100\nA,sell,9.90,50\n")
    Path("o.1.csv").write_text(ORDERS_HEADER + "A,sell,10.08,50\n")
    actual = replay_while(change)
    assert actual == expected, actual


in_own_folder((expect_day, lambda: None, opened("10.08,100,0,reference")))
in_own_folder((expect_day, rotate, REPLACED))


def with_last_replaced(make_first, make_second):
    def change():
        os.remove("o.1.csv")
        make_second("o.1.csv")

    Path("o.csv").write_text(ORDERS_HEADER)
    make_first("o.1.csv")
    actual = replay_while(change)
    assert actual == REPLACED, (make_first, make_second, actual)


def make_file(name):
    Path(name).write_text(ORDERS_HEADER)


def make_link(name):
    Path(f"{name}.target").write_text(ORDERS_HEADER)
    os.symlink(f"{name}.target", name)


# A new pipe has no writer, so it has to be refused before it's waited for.
for first in [make_file, os.mkfifo, make_link]:
    for second in [make_file, os.mkfifo, lambda name: os.symlink("o.csv", name)]:
        in_own_folder((with_last_replaced, first, second))


NAMES = ["o.csv", "o.1.csv", "spare.csv"]


@dataclass(eq=False)
class File:
    sells: list[int]  # Each row has a bit of its own, so the volume shows which were counted.

    def text(self):
        return ORDERS_HEADER + "".join(f"A,sell,10,{quantity}\n" for quantity in self.sells)


def apply(step, source, target, quantity, files):
    """Makes a change on the disk, and in `files`, which says what file each name means."""
    if source not in files:
        return
    file = files[source]
    if step == "move":
        if files.get(target) is not file:
            os.rename(source, target)
            files[target] = files.pop(source)
    elif step == "remove":
        os.remove(source)
        del files[source]
    elif step == "link":
        Path(target).unlink(missing_ok=True)
        os.link(source, target)
        files[target] = file
    elif step in ["copy", "overwrite"]:  # As `cp -p` does. A new file often gets the old one's inode.
        if step == "copy":
            Path(target).unlink(missing_ok=True)
            files.pop(target, None)
        files.setdefault(target, File([])).sells = list(file.sells)
        Path(target).write_text(file.text())
        os.utime(target, (0, 0))
    elif step == "truncate":
        file.sells = []
        os.truncate(source, len(ORDERS_HEADER))
    elif step == "append":
        file.sells.append(quantity)
        with open(source, "a") as log:
            log.write(f"A,sell,10,{quantity}\n")


def each_counts_once(last_sells, steps):
    """The day is refused unless o.1.csv is the same file by its turn, with all the rows that it had."""
    last = File(list(last_sells))
    files = {"o.csv": File([1]), "o.1.csv": last, "spare.csv": File([2, 4])}
    for name, file in files.items():
        Path(name).write_text(file.text())
        os.utime(name, (0, 0))
    Path("buys").write_text(ORDERS_HEADER + "A,buy,10,1000\n")

    def change():
        for n, step in enumerate(steps):
            apply(*step, 8 << n, files)

    actual = replay_while(change, first=["buys", "o.csv"])
    if "o.1.csv" not in files:
        expected = refused("no such file or folder")
    elif files["o.1.csv"] is last and last.sells[: len(last_sells)] == last_sells:
        volume = 1 + sum(last.sells)
        expected = opened(f"10.00,{volume},{1000 - volume},volume")
    else:
        expected = REPLACED
    assert actual == expected, f"after {steps} on {last_sells}\nexpected {expected}\nbut got {actual}"


STEPS = [
    (step, source, target)
    for step in ["move", "remove", "link", "copy", "overwrite", "truncate", "append"]
    for source in NAMES
    for target in NAMES
    if source != target
]

rng = random.Random(2027)
for steps in [[step] for step in STEPS] + [rng.choices(STEPS, k=rng.randint(2, 4)) for _ in range(60)]:
    for last_sells in [[], [2]]:
        in_own_folder((each_counts_once, last_sells, steps))


def more_files_than_can_be_open():
    names = [f"{n}.csv" for n in range(5000)]
    for name in names:
        Path(name).write_text(ORDERS_HEADER + "A,sell,10,1\n")
    Path("o.1.csv").write_text(ORDERS_HEADER + "A,buy,10,5000\n")
    resource.setrlimit(resource.RLIMIT_NOFILE, (256, 256))
    actual = replay_while(lambda: None, first=names)
    assert actual == opened("10.00,5000,0,volume"), actual


in_own_folder((more_files_than_can_be_open,))
