#!/usr/bin/env python3
"""Suspends a replay for 11 seconds while the model is being asked, as Ctrl-Z would."""
import os
import signal
import time

from faulty_model import build_with
from harness import finish, start_replay
from tied_day import expected_replay, write_day

TIED = ["A", "B", "C"]

write_day(TIED)
program = build_with("if call_number == 2: os.write(2, b'asked\\n'); time.sleep(3)")
with start_replay(program=program) as process:
    assert process.stderr.readline().endswith(b"asked\n")
    os.killpg(process.pid, signal.SIGSTOP)
    time.sleep(11)
    os.killpg(process.pid, signal.SIGCONT)
    actual = finish(process, 120)

assert (actual, actual.stderr) == (expected_replay(TIED), ""), (actual, actual.stderr)
