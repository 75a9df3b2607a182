#!/usr/bin/env python3
"""Converts an 8.3 GB array in one pass and in two, so that offsets pass 2^32, and compares its
checksum with zlib's. Run it in an empty folder that has 25 GB free, with the built program's path in
PROGRAM."""
import os, random, subprocess, time, zlib

TIME, LAT, LON = 2000, 721, 1440
SNAPSHOT = LAT * LON * 4
rng = random.Random(1)

with open("in", "wb") as file:
    for _ in range(TIME):
        file.write(rng.randbytes(SNAPSHOT))

for memory, passes in [("1G", 1), ("64M", 2)]:
    start = time.monotonic()
    report = subprocess.run(
        [os.environ["PROGRAM"], "run", "in", "out", "--shape", f"time={TIME},lat={LAT},lon={LON}",
         "--value-size", "4", "--from", "time=1,lat,lon", "--to", "lat=1,lon=1,time", "--memory", memory,
         "--request-cost", "256K", "--checksum"],
        check=True, capture_output=True, text=True).stdout
    print(f"--memory {memory}: {time.monotonic() - start:.1f} s")
    assert report.count("Pass ") == passes, report

    with open("in", "rb") as old, open("out", "rb") as new:
        for place in [0, LAT * LON - 1] + rng.sample(range(LAT * LON), 200):
            history = b"".join(os.pread(old.fileno(), 4, t * SNAPSHOT + place * 4) for t in range(TIME))
            assert os.pread(new.fileno(), TIME * 4, place * TIME * 4) == history, place

        checksum = 0
        while piece := new.read(1 << 24):
            checksum = zlib.crc32(piece, checksum)
        assert report.endswith(f"CRC-32: {checksum:08x}\n"), report
    os.remove("out")

os.remove("in")
