#!/usr/bin/env python3
"""Runs the built program with a log that can't take all of its report."""
import fcntl, os, pathlib, resource, signal, subprocess, time
from conversions import PROGRAM, checksum_line

OPTIONS = "--shape t=2,x=3 --value-size 1 --from t,x --to x,t --memory 1M".split()
OUTPUT = b"aAbBcC"
PREVIEW = subprocess.check_output([PROGRAM, "plan", *OPTIONS], text=True)


def run_with_room(room, *flags):
    """Returns the exit code, the log, standard error and any output."""
    with open("log", "w") as log:
        result = subprocess.run(
            [PROGRAM, "run", "in", "out", *OPTIONS, *flags], stdout=log, stderr=subprocess.PIPE, text=True,
            preexec_fn=lambda: resource.setrlimit(resource.RLIMIT_FSIZE, (room, room)))
    out = pathlib.Path("out")
    output = out.read_bytes() if out.exists() else None
    out.unlink(missing_ok=True)
    return result.returncode, pathlib.Path("log").read_text(), result.stderr, output


pathlib.Path("in").write_text("abcABC")

# Wherever the log ends, an output that has been made is reported, with its checksum.
for flags, checksums in [([], []), (["--checksum"], [checksum_line(OUTPUT)])]:
    report = "".join([PREVIEW, "Read: 6 bytes\nWrote: 6 bytes\n", *checksums])
    assert run_with_room(len(report), *flags) == (0, report, "", OUTPUT)
    for room in range(len(PREVIEW), len(report)):
        code, log, error, output = run_with_room(room, *flags)
        assert (code, log, output) == (101, report[:room], OUTPUT), (room, code, log, error)
        assert "complete" in error, (room, error)
        assert [line for line in error.splitlines(keepends=True) if "CRC" in line] == checksums, (room, error)

    code, _, error, output = run_with_room(len(PREVIEW) - 1, *flags)
    assert (code, output) == (1, None) and "complete" not in error and "CRC" not in error, (code, error)

# So it is if the log is a pipe whose reader goes away. This one is full once it has the preview.
reader, writer = os.pipe()
os.write(writer, bytes(fcntl.fcntl(writer, fcntl.F_GETPIPE_SZ) - len(PREVIEW)))
child = subprocess.Popen([PROGRAM, "run", "in", "out", *OPTIONS, "--checksum"], stdout=writer,
                         stderr=subprocess.PIPE, text=True)
while not os.path.exists("out"):
    assert child.poll() is None
    time.sleep(0.01)
os.close(reader)
_, error = child.communicate(timeout=60)
assert child.returncode == -signal.SIGPIPE and "complete" in error and checksum_line(OUTPUT) in error, error
