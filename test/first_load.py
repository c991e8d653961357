#!/usr/bin/env python3
"""Crashes or freezes the real Python while it first loads the model."""
import os
import signal

from faulty_model import build_with, expect_good_day, model_process, side_by_side, start_replay, write_day

TIED = ["A", "B"]

# Each load says that it has begun, and then gives this script time to send its signal.
ANNOUNCE = "os.write(2, b'loading\\n'); time.sleep(3)"


def once(fault):
    write_day(TIED)
    with start_replay(program=build_with(at_load=ANNOUNCE)) as replay:
        assert replay.stderr.readline().endswith("loading\n")
        os.kill(model_process(replay), fault)
        expect_good_day(replay, TIED)


side_by_side((once, signal.SIGKILL), (once, signal.SIGSTOP))
