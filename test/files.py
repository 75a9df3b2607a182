#!/usr/bin/env python3
"""Runs the built program on real files, and checks it against what the system reports."""
import array, ctypes, os, random, resource, signal, subprocess, time
from conversions import PROGRAM, figure

TIME, LAT, LON = 1003, 181, 367  # 254 MiB of 4-byte values, which no chunk divides
SNAPSHOTS, HISTORIES = "time=1,lat,lon", "lat=10,lon=16,time=400"
MIB = 1 << 20
SYNC_BYTES = 32 * MIB  # the least that's written between two syncs
REQUESTS_TO_STOP = [signal.SIGTERM, signal.SIGINT, signal.SIGHUP, signal.SIGXCPU, signal.SIGQUIT]

# Adopt orphaned children, and keep huge pages from rounding their memory up.
PR_SET_CHILD_SUBREAPER, PR_SET_THP_DISABLE = 36, 41
for option in [PR_SET_CHILD_SUBREAPER, PR_SET_THP_DISABLE]:
    assert ctypes.CDLL(None).prctl(option, 1, 0, 0, 0) == 0


def command(source, target, old, new, memory, request_cost="256K"):
    return [PROGRAM, "run", source, target, "--shape", f"time={TIME},lat={LAT},lon={LON}",
            "--value-size", "4", "--from", old, "--to", new, "--memory", str(memory), "--request-cost", request_cost]


def convert(source, target, old, new, memory, request_cost, cores):
    """Returns the number of passes, after checking the bytes moved and the memory used."""
    # A child's peak memory starts at its parent's, so a small shell starts it, and leaves it to us.
    pid = int(subprocess.check_output(
        ["sh", "-c", '"$@" > report & echo $!', "sh", *command(source, target, old, new, memory, request_cost)],
        env={**os.environ, "STET_CORES": str(cores)}))
    os.waitid(os.P_PID, pid, os.WEXITED | os.WNOWAIT)
    with open(f"/proc/{pid}/io") as counters:
        moved = {name: int(count) for name, count in (line.split(": ") for line in counters)}
    _, status, usage = os.wait4(pid, 0)
    with open("report") as report:
        text = report.read()
    assert status == 0, text

    assert figure(text, "To read") == figure(text, "Read"), text
    assert figure(text, "To write") == figure(text, "Wrote"), text
    # The system also counts the report, and the little that the program reads as it starts.
    assert 0 <= moved["rchar"] - figure(text, "To read") < 16384, (moved, text)
    # One thread wakes another by writing 8 bytes. On one core, that's only done around a sync.
    # system_calls.py tells those from the array's bytes, and counts the array's exactly.
    wakes, rest = divmod(moved["wchar"] - figure(text, "To write") - len(text), 8)
    most_wakes = 8 + 2 * (os.path.getsize(target) // SYNC_BYTES) if cores == 1 else moved["syscw"]
    assert rest == 0 and 0 <= wakes < most_wakes, (moved, text)
    assert figure(text, "Memory") <= memory, text
    # The program itself takes about 2.5 MiB. With small slabs for several cores, the allocator may
    # also hold on to one pass's, after they're freed for the next.
    allowance = 7 * MIB if cores > 1 and text.count("Pass ") > 1 else 4 * MIB
    assert usage.ru_maxrss * 1024 < figure(text, "Memory") + allowance, (usage.ru_maxrss, text)
    return text.count("Pass ")


def check_histories(name):
    """Compares the first chunks, the last ones and some others with the values' coordinates."""
    chunks, offset = [], 0
    for y in range(0, LAT, 10):
        for x in range(0, LON, 16):
            for t in range(0, TIME, 400):
                box = range(y, min(y + 10, LAT)), range(x, min(x + 16, LON)), range(t, min(t + 400, TIME))
                chunks.append((offset, box))
                offset += 4 * len(box[0]) * len(box[1]) * len(box[2])
    assert os.path.getsize(name) == offset
    with open(name, "rb") as file:
        for offset, (ys, xs, ts) in chunks[:3] + chunks[-6:] + random.Random(1).sample(chunks, 30):
            expected = array.array("I", ((t * LAT + y) * LON + x for y in ys for x in xs for t in ts))
            file.seek(offset)
            assert file.read(4 * len(expected)) == expected.tobytes(), (ys, xs, ts)


def stop_partway(signal_number):
    def prepare():
        resource.setrlimit(resource.RLIMIT_CORE, (0, 0))
        # A shell ignores some of these in a job that it runs in the background.
        for each in REQUESTS_TO_STOP:
            signal.signal(each, signal.SIG_DFL)

    child = subprocess.Popen(command("in", "out", SNAPSHOTS, HISTORIES, 512), stdout=subprocess.DEVNULL,
                             preexec_fn=prepare)
    deadline = time.monotonic() + 30
    while not any(name.startswith(".out") for name in os.listdir()) and time.monotonic() < deadline:
        time.sleep(0.01)
    child.send_signal(signal_number)
    assert child.wait() == -signal_number


# Each value is its own position in the snapshots.
with open("in", "wb") as file:
    for t in range(TIME):
        array.array("I", range(t * LAT * LON, (t + 1) * LAT * LON)).tofile(file)

for request in REQUESTS_TO_STOP:
    stop_partway(request)
    assert os.listdir() == ["in"], (request, os.listdir())

# An input that changes meanwhile would give a mixture of two arrays.
child = subprocess.Popen(command("in", "out", SNAPSHOTS, HISTORIES, 8 * MIB), stdout=subprocess.DEVNULL,
                         stderr=subprocess.PIPE, text=True)
while child.poll() is None:
    os.utime("in")
    time.sleep(0.005)
assert child.returncode == 1 and "changed" in child.stderr.read()
assert os.listdir() == ["in"], os.listdir()

# A kill leaves the unfinished output under a hidden name, and the next run removes it.
stop_partway(signal.SIGKILL)
assert not os.path.exists("out")

for memory, request_cost, cores, passes in [(128 * MIB, "256K", 1, 1), (8 * MIB, "256K", 1, 2), (MIB // 4, "256K", 1, 3),
                                            (128 * MIB, "256K", 4, 1), (4 * MIB, "32K", 4, 2)]:
    assert convert("in", "out", SNAPSHOTS, HISTORIES, memory, request_cost, cores) == passes
    check_histories("out")
    convert("out", "back", HISTORIES, SNAPSHOTS, memory, request_cost, cores)
    subprocess.run(["cmp", "in", "back"], check=True)
    assert sorted(os.listdir()) == ["back", "in", "out", "report"], os.listdir()
    os.remove("out")
    os.remove("back")
