"""Runs the built program, $PROGRAM, on files in the current folder. Every Python script uses this."""
import contextlib
import os
import select
import signal
import subprocess
import tempfile
from concurrent.futures import ProcessPoolExecutor
from dataclasses import dataclass, field
from pathlib import Path

SYMBOLS_HEADER = "symbol,tick,collar_low,collar_high,previous_close\n"
ORDERS_HEADER = "symbol,side,price,quantity\n"
FALLBACK = ["--fallback", "close"]
PIPE = "pipe"


@dataclass
class Replay:
    """How a replay ended. `==` leaves out the whole streams, where the runtime reports crashes too."""

    exit_code: int
    rows: list[str]
    warnings: list[str]
    crashes: int
    stdout: str = field(default="", compare=False, repr=False)
    stderr: str = field(default="", compare=False, repr=False)


@contextlib.contextmanager
def start_replay(orders=("orders",), options=(), model="model", program=None, pipe_size=-1):
    """Yields the process. Nothing that it started outlives the block, even if it's frozen."""
    command = [program or os.environ["PROGRAM"], "--symbols", "symbols", "--model", model, *options, *orders]
    process = subprocess.Popen(
        command, stdout=subprocess.PIPE, stderr=subprocess.PIPE, bufsize=0, pipesize=pipe_size, process_group=0
    )
    try:
        yield process
    finally:
        with contextlib.suppress(ProcessLookupError):
            os.killpg(process.pid, signal.SIGKILL)


def finish(process, seconds=60):
    stdout, stderr = (stream.decode() for stream in process.communicate(timeout=seconds))
    return Replay(
        exit_code=process.returncode,
        rows=stdout.splitlines()[1:],
        warnings=[line for line in stderr.splitlines() if line.startswith("uncross:")],
        crashes=stderr.count("starts a new one"),
        stdout=stdout,
        stderr=stderr,
    )


def run_replay(seconds=60, **arguments):
    """The other arguments are those of `start_replay`."""
    with start_replay(**arguments) as process:
        return finish(process, seconds)


def run_held_on_pipe(meanwhile, orders=(PIPE,), piped="orders", seconds=60, **arguments):
    """Calls `meanwhile(process)` while the replay waits for PIPE, which is one of its order files.

    By then it has loaded the model and read the earlier order files, but has decided no symbol. The
    pipe is then given the contents of the file `piped`.
    """
    os.mkfifo(PIPE)
    with start_replay(orders, **arguments) as process:
        with open(PIPE, "w") as pipe:
            meanwhile(process)
            pipe.write(Path(piped).read_text())
        return finish(process, seconds)


def run_held_on_warnings(meanwhile, **arguments):
    """Calls `meanwhile(process)` after the first warning, for a day whose warnings overfill a pipe.

    Nothing reads them until then, so the replay can't get past the symbols that they're about.
    """
    with start_replay(pipe_size=4096, **arguments) as process:
        assert select.select([process.stderr], [], [], 60)[0], "there was no warning"
        meanwhile(process)
        return finish(process, 120)


def children(pid):
    lists = Path(f"/proc/{pid}/task").glob("*/children")
    return [int(child) for file in lists for child in file.read_text().split()]


def model_pid(process):
    [launcher] = children(process.pid)  # The program forks a copy of itself to start Python.
    [model] = children(launcher)
    return model


def kill_model(process):
    os.kill(model_pid(process), signal.SIGKILL)


def in_own_folder(case):
    """A case is a function and its arguments."""
    test, *arguments = case
    with tempfile.TemporaryDirectory() as folder, contextlib.chdir(folder):
        test(*arguments)


def side_by_side(*cases):
    """The cases mostly wait, so they all run at once, each in its own folder."""
    with ProcessPoolExecutor(len(cases)) as pool:
        list(pool.map(in_own_folder, cases))
