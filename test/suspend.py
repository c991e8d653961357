#!/usr/bin/env python3
"""Suspends a replay for 11 seconds while the model is being asked, as Ctrl-Z would."""
import os
import signal
import subprocess
import time

from faulty_model import SOLE, build_with, write_day

write_day(["A", "B", "C"])
program = build_with("if call_number == 2: os.write(2, b'asked\\n'); time.sleep(3)")
command = [program, "--symbols", "symbols", "--model", "model", "orders"]
replay = subprocess.Popen(command, stdout=subprocess.PIPE, stderr=subprocess.PIPE, bufsize=0, process_group=0)
try:
    assert replay.stderr.readline().endswith(b"asked\n")
    os.killpg(replay.pid, signal.SIGSTOP)
    time.sleep(11)
    os.killpg(replay.pid, signal.SIGCONT)
    output, warnings = replay.communicate(timeout=120)
finally:
    replay.kill()

assert (replay.returncode, warnings) == (0, b""), (replay.returncode, warnings)
assert output.decode().splitlines()[1:] == [
    "A,opened,10.00,100,0,reference",
    "B,opened,10.01,100,0,reference",
    "C,opened,10.02,100,0,reference",
    SOLE,
], output
