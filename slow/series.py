#!/usr/bin/env python3
"""Times a thousand 4 MB snapshots beside their joined file, and converts a series of a million
files, with only 256 open at once. Run it in an empty folder that has 17 GB free, with the built
program's path in PROGRAM."""
import os, pathlib, random, resource, shutil, subprocess, time

resource.setrlimit(resource.RLIMIT_NOFILE, (256, 256))
rng = random.Random(1)


def convert(source, target, *options):
    """Returns the seconds that it took, and its peak memory in MiB."""
    os.sync()
    start = time.monotonic()
    child = subprocess.Popen([os.environ["PROGRAM"], "run", source, target, *options], stdout=subprocess.DEVNULL)
    _, child.returncode, usage = os.wait4(child.pid, 0)
    assert child.returncode == 0
    return f"{time.monotonic() - start:.1f} s, {usage.ru_maxrss / 1024:.0f} MiB"


for count, lat, lon, budgets in [(1000, 721, 1440, ["1G", "256M", "32M"]), (1_000_000, 2, 3, ["8M"])]:
    os.mkdir("steps")
    with open("in", "wb") as joined:
        for index in range(count):
            snapshot = rng.randbytes(lat * lon * 4)
            joined.write(snapshot)
            pathlib.Path(f"steps/{index}").write_bytes(snapshot)

    for memory in budgets:
        options = ["--shape", f"time={count},lat={lat},lon={lon}", "--value-size", "4", "--from", "time=1,lat,lon",
                   "--to", "lat=1,lon=1,time", "--memory", memory]
        print(f"{count} files, --memory {memory}: joined {convert('in', 'expected', *options)};",
              f"series {convert('steps/#', 'out', *options, '--split', 'time=1')}", flush=True)
        subprocess.run(["cmp", "expected", "out"], check=True)
        os.remove("expected")
        os.remove("out")

    shutil.rmtree("steps")
    os.remove("in")
