#!/usr/bin/env python3
"""Runs the built program with a log that can't take all of its report."""
import os, pathlib, resource, subprocess
from conversions import PROGRAM, checksum_line

OPTIONS = "--shape t=2,x=3 --value-size 1 --from t,x --to x,t --memory 1M".split()
OUTPUT = b"aAbBcC"
PREVIEW = subprocess.check_output([PROGRAM, "plan", *OPTIONS], text=True)


def run_with_room(room, *flags):
    """Returns the exit code, the log, standard error and any output."""
    with open("log", "w") as log:
        result = subprocess.run(
            [PROGRAM, "run", "in", "out", *OPTIONS, *flags], stdout=log, stderr=subprocess.PIPE, text=True,
            preexec_fn=lambda: resource.setrlimit(resource.RLIMIT_FSIZE, (room, room)))
    out = pathlib.Path("out")
    output = out.read_bytes() if out.exists() else None
    out.unlink(missing_ok=True)
    return result.returncode, pathlib.Path("log").read_text(), result.stderr, output


pathlib.Path("in").write_text("abcABC")
code, log, error, output = run_with_room(len(PREVIEW), "--checksum")
assert (code, log, output) == (101, PREVIEW, OUTPUT), error
assert "complete" in error and checksum_line(OUTPUT) in error.splitlines(keepends=True), error
