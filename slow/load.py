#!/usr/bin/env python3
"""Times conversions of a 4 GB weather simulation, and checks a sample of each output's values.

Run it in a folder that has 13 GB free, with the built program's path in PROGRAM. To compare builds,
list several there with commas between them. Its arguments are the number of rounds, and a pattern
that picks the cases. It prints each build's best and median times, and its peak memory."""
import os, re, statistics, sys
from jobs import PROGRAM, Job, rng

BYTES = 1000 * 721 * 1440 * 4
GRID = "lat=721,lon=1440"
SNAPSHOTS = "time=1,lat,lon"
HISTORIES = {"1x1": "lat=1,lon=1,time", "10x10": "lat=10,lon=10,time"}

CASES = {}
for name, layout in HISTORIES.items():
    for memory in ["1G", "256M", "32M"]:
        CASES[f"to {name} {memory}"] = f"time=1000,{GRID}", 4, SNAPSHOTS, layout, memory
        CASES[f"from {name} {memory}"] = f"time=1000,{GRID}", 4, layout, SNAPSHOTS, memory
    CASES[f"2-byte to {name} 256M"] = f"time=2000,{GRID}", 2, SNAPSHOTS, layout, "256M"
    CASES[f"8-byte to {name} 256M"] = (f"time=100,level=5,{GRID}", 8, SNAPSHOTS.replace("lat", "level,lat"),
                                       layout.replace("time", "level,time"), "256M")
CASES["tiles to 7x7 64M"] = f"time=1000,{GRID}", 4, "time=1,lat=100,lon=100", "lat=7,lon=7,time", "64M"


def convert(program, shape, size, old, new, memory):
    job = Job(shape, size, old, new)
    run = job.run(memory, program=program)
    job.check_values(job.random_points())
    os.remove("out")
    return run


programs = PROGRAM.split(",")
rounds = int(sys.argv[1]) if len(sys.argv) > 1 else 1
pattern = sys.argv[2] if len(sys.argv) > 2 else ""

# The input is kept for the next run.
if not os.path.exists("in"):
    with open("in", "wb") as file:
        for _ in range(10_000):
            file.write(rng.randbytes(BYTES // 10_000))

totals = [[0, 0] for _ in programs]
for name, case in CASES.items():
    if not re.search(pattern, name):
        continue
    results = [[convert(program, *case) for program in programs] for _ in range(rounds)]
    columns = []
    for total, runs in zip(totals, zip(*results)):
        times, peaks, _ = zip(*runs)
        total[0] += min(times)
        total[1] += statistics.median(times)
        columns.append(f"{min(times):6.2f} s {statistics.median(times):6.2f} s {max(peaks):5.0f} MiB")
    print(f"{name:21}", " | ".join(columns), flush=True)
print(f"{'total':21}", " | ".join(f"{best:6.2f} s {median:6.2f} s{'':10}" for best, median in totals))
