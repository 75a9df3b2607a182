#!/usr/bin/env python3
"""Times series whose files no even block lines up with, counts their requests with strace, and
compares some of their values. Run it in an empty folder that has 31 GB free, with the built
program's path in PROGRAM."""
import calendar, os, pathlib, random, re, subprocess, time

rng = random.Random(1)
MONTHS = [calendar.monthrange(year, month)[1] for year in range(1850, 2015) for month in range(1, 13)]


def read(name, at, size):
    with open(name, "rb") as file:
        return os.pread(file.fileno(), size, at * size)


for lengths, lats, lons, size, order, chunk, budgets, most in [
    ([365] * 20, 721, 1440, 2, "lon,lat", 7, ["16M", "64M", "256M"], 100_000),
    ([1000] * 10, 361, 720, 4, "lon,lat", 7, ["8M"], 100_000),
    (MONTHS, 96, 144, 4, "lat,lon", 31, ["32M"], 20_000),
]:
    for index, length in enumerate(lengths):
        with open(f"s{index}", "wb") as file:
            file.writelines(rng.randbytes(lats * lons * size) for _ in range(length))

    for memory in budgets:
        start = time.monotonic()
        subprocess.run(
            ["strace", "-f", "--seccomp-bpf", "-s0", "-o", "calls", "-e", "trace=/^p(read|write)",
             os.environ["PROGRAM"], "run", "s#", "out", "--shape", f"time={sum(lengths)},lat={lats},lon={lons}",
             "--value-size", str(size), "--from", f"{order},time={chunk}", "--to", "time=1,lat,lon",
             "--memory", memory, "--split", "time=" + "+".join(map(str, lengths))],
            check=True, stdout=subprocess.DEVNULL)
        seconds = time.monotonic() - start
        calls = re.findall(r"p(read|write)\w*\(", pathlib.Path("calls").read_text())
        reads, writes = calls.count("read"), calls.count("write")
        print(f"{len(lengths)} files, --memory {memory}: {reads} reads, {writes} writes, {seconds:.1f} s", flush=True)
        assert 0 < reads <= most and 0 < writes <= most

        for _ in range(2000):
            index, lat, lon = rng.randrange(len(lengths)), rng.randrange(lats), rng.randrange(lons)
            day = rng.randrange(lengths[index])
            first = day - day % chunk
            place = lon * lats + lat if order == "lon,lat" else lat * lons + lon
            old = first * lats * lons + place * min(chunk, lengths[index] - first) + day - first
            new = ((sum(lengths[:index]) + day) * lats + lat) * lons + lon
            assert read("out", new, size) == read(f"s{index}", old, size), (index, day, lat, lon)
        os.remove("out")

    for name in ["calls", *(f"s{index}" for index in range(len(lengths)))]:
        os.remove(name)
