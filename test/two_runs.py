#!/usr/bin/env python3
"""Stages two runs for one output, as if on nodes that don't share their locks. The second starts
while the first is held up in naming its file, and puts its own hidden file in that one's place."""
import os, pathlib, re, signal, subprocess, time
from conversions import PROGRAM, checksum_line, skip_without_strace

skip_without_strace()
OPTIONS = "--shape t=2,x=3 --value-size 1 --from t,x --to x,t --memory 1M --checksum".split()


def start_until(call, *strace_options):
    """Starts a run, and returns once strace is holding it up at the start of that system call."""
    log = pathlib.Path(f"{call}.log")
    log.touch()
    child = subprocess.Popen(
        ["strace", "-D", "-o", log, "-e", f"inject={call}:delay_enter=60s", *strace_options,
         PROGRAM, "run", "in", "new/out", *OPTIONS], stdout=subprocess.PIPE, stderr=subprocess.PIPE, text=True)
    while f"{call}(" not in log.read_text():
        assert child.poll() is None, child.communicate()
        time.sleep(0.01)
    return child


def finish(child):
    """Lets the run go on, by ending its strace. Returns its exit code, its two streams and the output."""
    tracer = int(re.search(r"TracerPid:\s+(\d+)", pathlib.Path(f"/proc/{child.pid}/status").read_text())[1])
    assert tracer > 0
    os.kill(tracer, signal.SIGKILL)
    printed, error = child.communicate(timeout=60)
    return child.returncode, printed, error, pathlib.Path("new/out").read_bytes()


os.mkdir("new")
pathlib.Path("in").write_text("abcABC")
runs = [start_until("renameat2"), start_until("pwrite64", "-e", "inject=fcntl:retval=0")]  # That grants any lock.
first, second = map(finish, runs)

# The first has named a file that nothing had been written to.
code, printed, error, output = first
assert (code, output) == (1, bytes(6)) and '"new/out"' in error, first
assert printed == subprocess.check_output([PROGRAM, "plan", *OPTIONS], text=True), first

# That file is the second's own, so it may succeed.
code, printed, _, output = second
assert (code, output) == (0, b"aAbBcC") and printed.endswith(checksum_line(output)), second
assert os.listdir("new") == ["out"]
