#!/usr/bin/env python3
"""Gives the built program, $PROGRAM, a model under odd names. It's loaded, or its name is blamed."""
import os

from harness import run_replay
from tied_day import expected_replay, write_day

TIED = ["A", "B"]

LOADED = [b"m" + bytes([byte]) + b"x" for byte in range(1, 128) if byte != ord("\n")] + [
    name.encode() for name in ["modèle", "模型/📈", "\ufffd", "m\\x{ff}"]
]
REFUSED = [b"m" + bytes([byte]) for byte in [0x80, 0xBF, 0xC2, 0xFF]] + [
    b"two\nlines",
    b"cut\xe2\x82",
    b"overlong\xc0\xaf",
    b"surrogate\xed\xa0\x80",
    b"folder\xff/model",
    "\U0010feff".encode(),  # Stet keeps this private character for its escapes.
]


def replay_with(name):
    write_day(TIED)
    os.renames(b"model", name)
    return run_replay(seconds=120, model=name)


for name in LOADED:
    actual = replay_with(name)
    assert (actual, actual.stderr) == (expected_replay(TIED), ""), (name, actual, actual.stderr)

for name in REFUSED:
    actual = replay_with(name)
    assert (actual.exit_code, actual.stdout) == (2, ""), (name, actual)
    [warning] = actual.stderr.splitlines()
    assert warning.endswith(": the model file's name must be plain UTF-8, on one line"), (name, warning)
