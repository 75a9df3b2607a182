#!/usr/bin/env python3
"""Times series whose files no even block lines up with, counts their requests with strace, and
compares some of their values. Run it in an empty folder that has 31 GB free, with the built
program's path in PROGRAM."""
import calendar, os, pathlib, re, shutil
from jobs import Job, rng

MONTHS = [calendar.monthrange(year, month)[1] for year in range(1850, 2015) for month in range(1, 13)]
STRACE = ["strace", "-f", "--seccomp-bpf", "-s0", "-o", "calls", "-e", "trace=/^p(read|write)"]

for lengths, lats, lons, size, layout, budgets, most in [
    ([365] * 20, 721, 1440, 2, "lon,lat,time=7", ["16M", "64M", "256M"], 100_000),
    ([1000] * 10, 361, 720, 4, "lon,lat,time=7", ["8M"], 100_000),
    (MONTHS, 96, 144, 4, "lat,lon,time=31", ["32M"], 20_000),
]:
    job = Job(f"time={sum(lengths)},lat={lats},lon={lons}", size, layout, "time=1,lat,lon", lengths)
    os.mkdir("steps")
    for index, length in enumerate(lengths):
        with open(f"steps/{index}", "wb") as file:
            file.writelines(rng.randbytes(lats * lons * size) for _ in range(length))

    for memory in budgets:
        seconds = job.run(memory, wrapper=STRACE).seconds
        calls = re.findall(r"p(read|write)\w*\(", pathlib.Path("calls").read_text())
        reads, writes = calls.count("read"), calls.count("write")
        print(f"{len(lengths)} files, --memory {memory}: {reads} reads, {writes} writes, {seconds:.1f} s", flush=True)
        assert 0 < reads <= most and 0 < writes <= most
        job.check_values(job.random_points())
        os.remove("out")

    shutil.rmtree("steps")
    os.remove("calls")
