#!/usr/bin/env python3
"""Times a thousand 4 MB snapshots beside their joined file, and converts a series of a million
files, with only 256 open at once. Run it in an empty folder that has 13 GB free, with the built
program's path in PROGRAM."""
import os, pathlib, resource, shutil, subprocess
from jobs import Job, rng

resource.setrlimit(resource.RLIMIT_NOFILE, (256, 256))


def convert(job, memory):
    """Returns the seconds that it took, its peak memory in MiB and the output's checksum."""
    run = job.run(memory)
    checksum = subprocess.check_output(["cksum", "out"])
    os.remove("out")
    return run.seconds, run.peak_mib, checksum


for count, lat, lon, budgets in [(1000, 721, 1440, ["1G", "256M", "32M"]), (1_000_000, 2, 3, ["1M"])]:
    os.mkdir("steps")
    with open("in", "wb") as joined:
        for index in range(count):
            snapshot = rng.randbytes(lat * lon * 4)
            joined.write(snapshot)
            pathlib.Path(f"steps/{index}").write_bytes(snapshot)

    job = Job(f"time={count},lat={lat},lon={lon}", 4, "time=1,lat,lon", "lat=1,lon=1,time")
    for memory in budgets:
        rounds = [(convert(job, memory), convert(job._replace(lengths=[1]), memory)) for _ in range(3)]
        assert len({checksum for runs in rounds for _, _, checksum in runs}) == 1
        one, series = ("{:.1f} s, {:.0f} MiB".format(*min(runs)) for runs in zip(*rounds))
        print(f"{count} files, --memory {memory}: joined {one}; series {series}", flush=True)

    shutil.rmtree("steps")
    os.remove("in")
