#!/usr/bin/env python3
"""Watches the built program's system calls with strace, which can make one fail, and can tell the
array's bytes from those with which one thread wakes another."""
import collections, os, pathlib, re, tempfile
from typing import NamedTuple
from conversions import FOLLOWED, HEADER, SERIES, SHARED, THREE_PASSES, Conversion, figure, skip_without_strace

# Every call that could move a file's bytes.
TRANSFERS = "/^(p?(read|write)v?(2|64)?|copy_file_range|sendfile|splice|mmap|io_uring_enter)$"
POSITIONED = re.compile(r"(?:(pread64|pwrite64)\(\d+<(.*)>.*, (\d+)|(preadv2)\(\d+<(.*)>.*, (\d+), \w+)\) += (-?\d+)")

skip_without_strace()


def traced(conversion, cores, *options, split=None, checksum=False):
    """Returns the run's result, and for each thread its calls that name a file in this folder."""
    with tempfile.TemporaryDirectory(dir=".") as logs:
        result = conversion.run(cores, ["strace", "-ff", "-y", "-s0", "-o", f"{logs}/log", *options], split, checksum)
        threads = [log.read_text().splitlines() for log in pathlib.Path(logs).iterdir()]
    return result, [[call for call in calls if f"<{os.getcwd()}/" in call] for calls in threads]


def role(path):
    name = os.path.basename(path)
    if name.startswith("in"):
        return "input" if name == "in" else name
    return "output" if name.startswith(".out") else "temporary"


def times_covered(ranges, size):
    """The number of ranges that hold each byte of a file, which has to be the same for them all."""
    changes = collections.Counter()
    for start, count in ranges:
        changes[start] += 1
        changes[start + count] -= 1
    assert {at for at, change in changes.items() if change} == {0, size}
    return changes[0]


# How many times a plan of so many passes reads and writes each file.
EXPECTED = {
    1: {("read", "input"): 1, ("write", "output"): 1},
    2: {("read", "input"): 1, ("write", "temporary"): 1, ("read", "temporary"): 1, ("write", "output"): 1},
    3: {("read", "input"): 1, ("write", "temporary"): 1, ("read", "temporary"): 1, ("write", "output"): 2,
        ("read", "output"): 1},
}


def write_input(conversion):
    pathlib.Path("in").write_bytes(conversion.random_values())


class Moved(NamedTuple):
    threads: int  # how many of them read or wrote the array
    mean_request_bytes: float


def check_bytes_moved(conversion, cores, split=None, checksum=False):
    """Writes an input, and checks that each pass moves each byte once, as the preview says."""
    if split:
        file_sizes = conversion.write_series(conversion.random_values(), split)
    else:
        file_sizes = []
        write_input(conversion)

    result, threads = traced(conversion, cores, "-e", f"trace={TRANSFERS}", split=split, checksum=checksum)
    assert result.returncode == 0, result
    os.remove("out")

    ranges, totals = collections.defaultdict(list), collections.Counter()
    for call in (call for calls in threads for call in calls):
        match = POSITIONED.match(call)
        assert match, call
        name, path, at, count = filter(None, match.groups())
        direction = "read" if "read" in name else "write"
        if int(count) > 0:
            ranges[direction, role(path)].append((int(at), int(count)))
            totals[direction] += int(count)
    requests = sum(map(len, ranges.values()))

    # Each file of a series is read from its header's end to its trailer's start, once.
    for index, size in enumerate(file_sizes):
        reads = [(at - len(HEADER), count) for at, count in ranges.pop(("read", f"in{index}"))]
        assert times_covered(reads, size) == 1
        ranges["read", "input"].append((sum(file_sizes[:index]), size))

    assert totals == {"read": figure(result.stdout, "To read"), "write": figure(result.stdout, "To write")}, totals
    covered = {use: times_covered(each, conversion.array_bytes()) for use, each in ranges.items()}
    assert covered == EXPECTED[conversion.passes], (conversion, covered)
    return Moved(sum(1 for calls in threads if calls), sum(totals.values()) / requests)


for conversion in SHARED:
    assert check_bytes_moved(conversion, 1).threads == 1
    assert check_bytes_moved(conversion, 4).threads > 1, conversion

check_bytes_moved(THREE_PASSES, 4)

# A checksum takes no reading of its own.
for conversion in [SHARED[0], SHARED[1], THREE_PASSES]:
    check_bytes_moved(conversion, 4, checksum=True)

# The syncs beside the writes are the only calls of fdatasync. The last sync, an fsync, would succeed.
synced_early = Conversion("y=1000,x=1000", 100, "y,x", "x,y", "32M", "32K", 1)
write_input(synced_early)
for cores in [1, 4]:
    result, threads = traced(synced_early, cores, "-e", "trace=fdatasync", "-e", "inject=fdatasync:error=EIO:when=1")
    assert any("INJECTED" in call for calls in threads for call in calls), result
    assert result.returncode == 1 and '"out"' in result.stderr, result
    assert os.listdir() == ["in"], os.listdir()

# The last sync fails when every byte has been written and summed.
result, threads = traced(synced_early, 4, "-e", "trace=fsync", "-e", "inject=fsync:error=EIO", checksum=True)
assert result.returncode == 1 and "CRC-32" not in result.stdout, result
assert os.listdir() == ["in"], os.listdir()

for conversion, split in SERIES:
    assert check_bytes_moved(conversion, 4, split).threads > 1, conversion

# Blocks that follow the files keep these requests large.
for conversion, split in FOLLOWED:
    moved = check_bytes_moved(conversion, 4, split)
    assert moved.threads > 1 and moved.mean_request_bytes > 64 << 10, (conversion, moved)
