#!/usr/bin/env python3
"""Converts an 8.3 GB array in one pass and in two, so that offsets pass 2^32, and compares its
checksum with zlib's. Run it in an empty folder that has 25 GB free, with the built program's path in
PROGRAM."""
import os, zlib
from jobs import Job, rng

TIME, LAT, LON = 2000, 721, 1440
job = Job(f"time={TIME},lat={LAT},lon={LON}", 4, "time=1,lat,lon", "lat=1,lon=1,time")

with open("in", "wb") as file:
    for _ in range(TIME):
        file.write(rng.randbytes(LAT * LON * job.value_size))

for memory, passes in [("1G", 1), ("64M", 2)]:
    seconds, _, report = job.run(memory, "--request-cost", "256K", "--checksum")
    print(f"--memory {memory}: {seconds:.1f} s")
    assert report.count("Pass ") == passes, report

    places = [0, LAT * LON - 1] + rng.sample(range(LAT * LON), 200)
    job.check_values({"time": t, "lat": place // LON, "lon": place % LON} for place in places for t in range(TIME))

    checksum = 0
    with open("out", "rb") as new:
        while piece := new.read(1 << 24):
            checksum = zlib.crc32(piece, checksum)
    assert report.endswith(f"CRC-32: {checksum:08x}\n"), report
    os.remove("out")

os.remove("in")
