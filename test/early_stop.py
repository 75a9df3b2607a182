#!/usr/bin/env python3
"""Presses Ctrl-C twice while a run reserves its temporary space in a memory file system, which takes
seconds there."""
import os, pathlib, shutil, signal, subprocess, sys, time
from conversions import PROGRAM

MEMORY_FOLDER, ARRAY_BYTES = "/dev/shm", 2000 * 720 * 1440 * 4

if not all(os.access(folder, os.W_OK) and shutil.disk_usage(folder).free > 1.5 * ARRAY_BYTES
           for folder in [MEMORY_FOLDER, "."]):
    pathlib.Path(os.environ["SKIP_FILE"]).write_text(f"there's too little room here or in {MEMORY_FOLDER}")
    sys.exit()

with open("in", "wb") as file:
    file.truncate(ARRAY_BYTES)

child = subprocess.Popen(
    [PROGRAM, "run", "in", "out", "--shape", "time=2000,lat=720,lon=1440", "--value-size", "4", "--from",
     "time=1,lat,lon", "--to", "lat=10,lon=10,time", "--memory", "8M", "--temp", MEMORY_FOLDER],
    stdout=subprocess.DEVNULL, preexec_fn=lambda: signal.signal(signal.SIGINT, signal.SIG_DFL))

# The output's space is reserved first.
while not any(hidden.stat().st_size == ARRAY_BYTES for hidden in pathlib.Path().glob(".out.*.saving~")):
    assert child.poll() is None
    time.sleep(0.01)

time.sleep(0.5)
child.send_signal(signal.SIGINT)
time.sleep(0.3)
child.send_signal(signal.SIGINT)
assert child.wait() == -signal.SIGINT
assert os.listdir() == ["in"], os.listdir()
