#!/usr/bin/env python3
"""Runs the built program on series of real files, with only 256 open at once."""
import os, pathlib, resource, shutil, signal, subprocess, time
from conversions import FOLLOWED, PROGRAM, SERIES

resource.setrlimit(resource.RLIMIT_NOFILE, (256, 256))

# The second of these has 2,003 files.
for conversion, split in SERIES + FOLLOWED:
    conversion.check_output([1, 4], split)

os.mkdir("new")


def write_snapshots(size):
    shutil.rmtree("steps", ignore_errors=True)
    os.mkdir("steps")
    for index, letter in enumerate("abc"):
        pathlib.Path(f"steps/{index}").write_text(letter * size)


def start(size):
    """Starts a copy that moves one byte at a time."""
    return subprocess.Popen(
        [PROGRAM, "run", "steps/#", "new/out", "--shape", f"t=3,x={size}", "--value-size", "1", "--from", "t,x",
         "--to", "x,t", "--memory", "2", "--split", "t=1"], stdout=subprocess.PIPE, stderr=subprocess.PIPE, text=True)


def expect_failure(child, message):
    """Returns what the run printed."""
    printed, error = child.communicate(timeout=60)
    assert child.returncode == 1 and '"steps/2"' in error and message in error, (child.returncode, error)
    assert os.listdir("new") == []
    return printed


# A link may lead out of the series' folder.
write_snapshots(2)
os.rename("steps/2", "elsewhere")
os.symlink(os.path.abspath("elsewhere"), "steps/2")
assert start(2).wait() == 0 and pathlib.Path("new/out").read_text() == "abcabc"
os.remove("new/out")


def replace_with_pipe(path):
    os.remove(path)
    os.mkfifo(path)


def replace_with_twin(path):
    """The new file has the old one's size and time, and on many file systems its inode too."""
    old = os.stat(path)
    os.remove(path)
    pathlib.Path(path).write_text("z" * old.st_size)
    os.utime(path, ns=(old.st_atime_ns, old.st_mtime_ns))


replace_with_pipe("steps/2")
assert expect_failure(start(2), "a pipe") == ""

for change, message in [(os.utime, "changed"), (replace_with_twin, "changed"), (replace_with_pipe, "changed"),
                        (os.remove, "no such file")]:
    write_snapshots(100_000)
    time.sleep(0.02)  # The file system's clock has to move on.
    child = start(100_000)
    child.stdout.readline()  # The preview comes after the check.
    child.send_signal(signal.SIGSTOP)
    change("steps/2")
    child.send_signal(signal.SIGCONT)
    expect_failure(child, message)
